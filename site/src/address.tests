import test_tabs
import ./helpers { has_walnut, open_street, shows_kicks }
import ./rules/sample_routes { seeded_route }

with test_tabs

const damaged = "That link is damaged, so this is your own street."

test "a damaged link says so, and damaged storage gives the opening street" {
  tab = open_street()
  tab.store(:local, "street", "walnuts")
  tab.visit("/?street=120.midnight")
  expect tab.is_visible("That link is damaged, so this is your own street.")
  expect has_walnut(tab, "Kick, step 1")
}

test "a route's link that's cut short says that it's damaged, even with nothing left of the route" {
  set_time_limit(120s)
  code = encode_route(seeded_route("ABCDEFABCDEFABCD"))
  tab = open_street(address: "/?street={code}")
  expect not tab.is_visible(damaged)
  for size in [code.size - 1, code.bytes.find_last('~') else 0, 33, 32, 2, 0] {
    tab.visit("/?street={code.first_bytes(size)}")
    expect tab.is_visible(damaged) and shows_kicks(tab, 0x1111)
  }
}
