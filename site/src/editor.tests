import test_tabs { BrowserTab, css, wait }
import ./helpers { open_street, shows_walnut, street_with }

with test_tabs

fn walnut_count(tab: BrowserTab) -> Int { tab.count(css(".dashes [aria-pressed=true]")) }

test "sweeping up bares the road, and can be undone and redone" {
  tab = open_street()
  expect tab.is_disabled("Undo") and tab.is_disabled("Redo")
  tab.click("Sweep up")
  wait(400ms)
  expect walnut_count(tab) == 0 and not shows_walnut(tab, 5, 4) and tab.is_disabled("Sweep up")
  expect tab.is_visible("The road is bare. Tap a dash to send for a walnut.")
  tab.click("Undo")
  expect walnut_count(tab) == 25
  tab.click("Redo")
  expect walnut_count(tab) == 0
}

test "a new street replaces the old one, until that's undone" {
  tab = open_street()
  signs_and_lanes = css(".shop, .lane-sign")
  opening = tab.texts(signs_and_lanes)
  tab.click("New street")
  expect tab.texts(signs_and_lanes) != opening
  tab.click("Undo")
  expect tab.texts(signs_and_lanes) == opening
}

test "each slide of the tempo is one step to undo" {
  tab = open_street()
  for end in [-50.0, 400.0] {
    tab.point_at("Tempo", 40.0, 8.0)
    tab.pointer_down()
    tab.point_at("Tempo", 60.0, 8.0)
    tab.point_at("Tempo", end, 8.0)
    tab.pointer_up()
  }

  expect tab.is_visible("160 bpm")
  tab.click("Undo")
  expect tab.is_visible("70 bpm")
  tab.click("Undo")
  expect tab.value("Tempo") == "120" and tab.is_disabled("Undo")
}

test "a slide of the tempo that's interrupted is still saved" {
  tab = open_street()
  tab.finger_down("Tempo", 85.0, 8.0)
  tab.finger_move("Tempo", 400.0, 8.0)
  tab.cancel_touch()
  expect tab.is_visible("160 bpm")
  tab.reload()
  expect tab.is_visible("160 bpm")
}

test "a slide of the tempo is saved as its tab is hidden, with the button still down" {
  tab = open_street()
  tab.point_at("Tempo", 40.0, 8.0)
  tab.pointer_down()
  tab.point_at("Tempo", 400.0, 8.0)
  expect tab.is_visible("160 bpm") and tab.stored_keys(:local).is_empty()
  tab.hide()
  before = street_with(0x1111)
  after = before.replace("120.", "160.")
  expect tab.stored(:local, "street") == after
  expect tab.stored(:local, "history") == "1 of 2\n{before}\n{after}"
}

type Ending = button_up | finger_up | interrupted

fn slide(tab: BrowserTab, stops: [F64], ending: Ending) {
  if ending == :button_up {
    tab.point_at("Tempo", 6.0, 8.0)
    tab.pointer_down()
    for x in stops { tab.point_at("Tempo", x, 8.0) }
    tab.pointer_up()
  } else {
    tab.finger_down("Tempo", 6.0, 8.0)
    for x in stops { tab.finger_move("Tempo", x, 8.0) }
    if ending == :finger_up { tab.finger_up() } else { tab.cancel_touch() }
  }
}

test "however a slide ends, it's saved, and it's a step to undo just if it changed the tempo" {
  set_time_limit(120s)
  tab = open_street()
  tab.type("Tempo", "70")
  for ending in Ending.all {
    slide(tab, [100.0, 400.0], ending)
    expect tab.stored(:local, "street")?.starts_with("160.") == true
    tab.click("Undo")
    expect tab.is_visible("70 bpm")

    slide(tab, [100.0, -50.0], ending)
    expect tab.is_visible("70 bpm") and tab.is_enabled("Redo")
  }

  tab.click("Undo")
  expect tab.is_visible("120 bpm") and tab.is_disabled("Undo")
}
