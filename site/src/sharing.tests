import test_tabs { css, open_tab }
import ./helpers {
  leg_sign, open_route, route_shown, shared_address, shows_kicks, shows_street, street_with,
}
import ./rules/code { encode_route }
import ./rules/sample_routes { four_kicks, route_with_streets, seeded_route }

with test_tabs

test "Share says whether it copied a street or a route, and leaves the address alone" {
  (legs, noun) = each(("A", "street"), ("AA", "route"), ("AB", "route"))
  tab = open_route(seeded_route(legs))
  expect shared_address(tab) == "/?street={encode_route(seeded_route(legs))}"
  expect tab.is_visible("Copied a link to this {noun}.") and tab.count(css(".toast")) == 1
  expect tab.address() == "/"
}

test "a link opens in another browser with each street's own swing" {
  set_time_limit(120s)
  sharing = open_route(route_with_streets("AB", [four_kicks(:straight), four_kicks(:straight)]))
  sharing.type("Swing", "66%")
  tab = open_tab(shared_address(sharing), browser: "friend")
  tab.set_frame_rate(1)
  expect route_shown(tab) == "[A] B>" and shows_street(tab, four_kicks(:shuffle))
  tab.click(leg_sign(2))
  expect shows_street(tab, four_kicks(:straight))
}

test "the largest route is shared whole, and Make this mine is one step" {
  set_time_limit(120s)
  var route = seeded_route("ABCDEFFEDCBAABCD")
  route.set_tempo(99)
  sharing = open_route(route)
  sharing.click(leg_sign(3))
  tab = open_tab("/", browser: "friend")
  tab.set_frame_rate(1)
  tab.click("Kick, step 2")
  tab.visit(shared_address(sharing))
  expect tab.is_visible("This route came from a link, and isn't saved here.")
  expect route_shown(tab) == "[A] B> C D E F F E D C B A A B C D"
  for number in 1..=6 {
    tab.click(leg_sign(number))
    expect shows_street(tab, route.street_of(route.legs[number - 1]), tempo: 99)
  }

  expect tab.stored(:local, "street") == street_with(0x1113)
  tab.click("Make this mine")
  expect tab.stored(:local, "street") == encode_route(route)
  tab.click("Undo")
  expect route_shown(tab) == "[A]>" and shows_kicks(tab, 0x1113)
}
