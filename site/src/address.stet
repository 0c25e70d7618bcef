// The link in the page's address, which spells out a route.
import browser
import router
import widgets/toasts
import ./rules/code { decode_route, encode_route }
import ./rules/route { Route }

// The parameter is called "street" so that old links open.
fn query_for(route: Route) -> Href { "?street={encode_route(route)}" }
fn linked_code() -> Text? { router.query("street") }

pub fn link_to(route: Route) -> Text {
  "{window.origin}{window.location.pathname}{query_for(route)}"
}

pub fn linked_route() -> Route? { decode_route(try linked_code()) }
pub fn set_link(route: Route) { router.replace(query_for(route)) }
pub fn remove_link() { router.replace("/") }

// An address with no link, or a damaged one, is left alone.
pub fn update_link(route: Route) {
  if linked_route() is not none { set_link(route) }
}

task explain_damaged_link {
  if linked_code() is not none and linked_route() is none {
    toasts.show("That link is damaged, so this is your own street.", kind: :warning)
  }
}
