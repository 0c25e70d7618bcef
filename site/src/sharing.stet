// What the Share button does.
import widgets/toasts
import ./address
import ./rules/route { Route }

pub action share(route: Route) {
  skip if running

  if await Clipboard.write(address.link_to(route)) {
    toasts.show("Copied a link to this {route.noun()}.", kind: :success)
  } else {
    address.set_link(route)
    toasts.show("The link is in the address bar, ready to copy.")
  }
}
