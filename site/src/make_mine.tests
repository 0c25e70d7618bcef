// Make this mine, which is `keeping.adopt`.
import test_tabs { css, wait }
import ./helpers {
  FakeSpeaker, buses, expect_ticks_booked, link_notice_text, open_street, shows_kicks, shows_street,
  street_with,
}
import ./rules/code { decode_route }
import ./rules/sample_routes { only_street }
import ./sound/speaker { Speaker }

with test_tabs

test "a linked street says that it isn't saved, and Make this mine saves it as one step"
    with Speaker = FakeSpeaker {} {
  set_time_limit(120s)
  tab = open_street()
  tab.click("Kick, step 2")
  tab.visit("/?street={buses}")
  expect tab.is_visible(link_notice_text) and tab.is_disabled("Undo")
  tab.click("Turn the light green")
  tab.click("Clap, step 2")
  wait(500ms)
  tab.click("Make this mine")
  wait(500ms)
  expect_ticks_booked(20)
  expect Speaker.hush.calls.is_empty()
  expect not tab.is_visible(link_notice_text) and tab.address() == "/"

  // A page that's unloading books sound as it's hidden, and by then it can't reach a fake speaker.
  tab.click("Stop the traffic")
  tab.reload()
  var street = only_street(decode_route(buses) else panic("that's a street"))
  street.toggle_walnut(1, 1)
  expect shows_street(tab, street)
  tab.click("Undo")
  expect shows_kicks(tab, 0x1113)
  tab.click("Undo")
  expect shows_kicks(tab, 0x1111) and tab.is_disabled("Undo")
}

test "if storage is full, Make this mine says so and changes nothing, and can be tried again" {
  set_time_limit(120s)
  tab = open_street()
  tab.click("Kick, step 2")
  history = tab.stored(:local, "history")
  tab.visit("/?street={buses}")
  expect tab.is_visible(link_notice_text)
  tab.set_storage_full(true)
  tab.click("Make this mine")
  expect tab.count(css(".toast"), showing: "couldn't save") == 1
  expect tab.is_visible(link_notice_text) and tab.address() == "/?street={buses}"
  expect tab.stored(:local, "street") == street_with(0x1113)
  expect tab.stored(:local, "history") == history and tab.is_disabled("Undo")
  tab.set_storage_full(false)
  tab.click("Make this mine")
  expect tab.stored(:local, "street") == buses
}

test "Make this mine follows what another tab has done meanwhile, and then both tabs are in step" {
  set_time_limit(120s)
  (linked, own) = (open_street(address: "/?street={street_with(0)}"), open_street())
  linked.click("Kick, step 1")
  linked.click("Kick, step 2")
  linked.click("Undo")
  own.click("Kick, step 2")
  linked.click("Make this mine")
  expect shows_kicks(own, 0x0001) and linked.is_disabled("Redo")
  own.click("Undo")
  expect shows_kicks(linked, 0x1113)
  linked.click("Undo")
  expect shows_kicks(own, 0x1111) and linked.address() == "/"
}
