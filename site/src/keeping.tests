import random
import test_tabs
import ./helpers {
  buses, has_walnut, link_notice_text, open_street, shared_address, stored_route, street_with,
}
import ./rules/code { decode_route }
import ./street_model { Edit, Model, edit_both }

with test_tabs

test "a link opens the street that was shared, and editing that leaves your own alone" {
  tab = open_street()
  tab.click("Kick, step 2")
  address = shared_address(tab)
  tab.click("Kick, step 2")
  tab.visit(address)
  tab.click("Kick, step 3")
  tab.reload()
  expect has_walnut(tab, "Kick, step 2") and has_walnut(tab, "Kick, step 3")
  tab.visit("/")
  expect not has_walnut(tab, "Kick, step 2") and not has_walnut(tab, "Kick, step 3")
}

test "a link to your own street goes on saving it" {
  tab = open_street()
  tab.click("Kick, step 2")
  tab.visit(shared_address(tab))
  tab.click("Kick, step 3")
  tab.click("Kick, step 4")
  tab.visit("/")
  expect has_walnut(tab, "Kick, step 3") and has_walnut(tab, "Kick, step 4")
}

test "a friend's remix leaves your street alone, even after an edit makes the two alike" {
  tab = open_street()
  tab.click("Kick, step 2")
  tab.visit("/?street={street_with(0x1117)}")
  tab.click("Kick, step 3")
  tab.click("Sweep up")
  expect tab.stored(:local, "street") == street_with(0x1113)
}

test "a link to your own street goes on saving it, once there's room again" {
  tab = open_street(address: "/?street={street_with(0x1111)}")
  tab.set_storage_full(true)
  tab.click("Kick, step 2")
  tab.set_storage_full(false)
  tab.click("Kick, step 3")
  expect tab.stored(:local, "street") == street_with(0x1117)
}

// There are only four streets here, so that yours and the link's are often alike. A page is too
// slow to load for generated inputs, so the edits are drawn from a seed.
test "whatever link is opened and however it's edited, only your own street's edits are saved" {
  set_time_limit(5m)
  tab = open_street()
  var dice = random.new(1), saved = 0x1113
  tab.click("Kick, step 2")
  for visit in 0..8 {
    var kicks = saved ^ (2 * (visit % 4))
    is_own = kicks == saved
    tab.visit("/?street={street_with(kicks)}")
    for _ in 0..6 {
      (dash, is_full) = (1 + dice.below(2), dice.below(4) == 0)
      tab.set_storage_full(is_full)
      tab.click("Kick, step {dash + 1}")
      kicks ^= 1 << dash
      if is_own and not is_full { saved = kicks }
      expect tab.stored(:local, "street") == street_with(saved)
      expect tab.address() == "/?street={street_with(kicks)}"
    }
  }
}

test "however a street is reached, either its edits are saved, or a notice shows and nothing is" {
  set_time_limit(5m)
  tab = open_street()
  tab.click("Kick, step 2")
  query = each(
    "",
    "?street=120.midnight",
    "?street={street_with(0x1113)}",
    "?street={buses}",
    "?street={street_with(0x1111)}",
  )
  tab.visit("/{query}")
  before = (tab.stored(:local, "street"), tab.stored(:local, "history"))
  var model = Model.of(decode_route(query.strip_prefix("?street=") else "") else stored_route(tab))
  for kind in Edit.all {
    edit_both(tab, edit model, kind)
    tab.click("Undo")
    tab.click("Redo")
    if tab.is_visible(link_notice_text) {
      expect (tab.stored(:local, "street"), tab.stored(:local, "history")) == before
    } else {
      expect stored_route(tab) == model.route()
    }
  }
}

test "New street on a linked street or route changes its address, and nothing that's saved" {
  set_time_limit(120s)
  (code, noun) = each((buses, "street"), ("A0B0~{buses}~{buses}", "route"))
  tab = open_street()
  tab.click("Kick, step 2")
  history = tab.stored(:local, "history")
  tab.visit("/?street={code}")
  for is_by_key in [true, false] {
    address = tab.address()
    if is_by_key { tab.press("n") } else { tab.click("New street") }
    expect tab.address() != address and tab.address().starts_with("/?street=")
    expect tab.is_visible("This {noun} came from a link, and isn't saved here.")
    expect tab.stored(:local, "street") == street_with(0x1113)
    expect tab.stored(:local, "history") == history
  }
}
