import test_tabs
import ./helpers {
  has_walnut, leg_sign, open_street, route_shown, shows_alone, shows_kicks, stored_route,
  street_with,
}

with test_tabs

test "edits outlast a reload, and so does an undo" {
  tab = open_street()
  tab.click("Kick, step 2")
  tab.type("Tempo", "99")
  tab.click("Kick, step 3")
  tab.click("Undo")
  tab.reload()
  expect has_walnut(tab, "Kick, step 2") and not has_walnut(tab, "Kick, step 3")
  expect tab.is_visible("99 bpm")
}

test "Undo brings my street back after N and a reload, and Redo outlasts a reload too" {
  set_time_limit(120s)
  tab = open_street()
  tab.click("Kick, step 2")
  tab.press("n")
  new_street = stored_route(tab)
  tab.reload()
  expect shows_alone(tab, new_street) and not shows_kicks(tab, 0x1113) and tab.is_enabled("Undo")
  tab.click("Undo")
  expect shows_kicks(tab, 0x1113)
  tab.click("Undo")
  expect shows_kicks(tab, 0x1111) and tab.is_disabled("Undo")
  tab.reload()
  tab.click("Redo")
  tab.click("Redo")
  expect shows_alone(tab, new_street) and tab.is_disabled("Redo")
}

test "a street whose history is missing or damaged opens with nothing to undo, and starts a new one" {
  set_time_limit(120s)
  is_damaged = each(false, true)
  tab = open_street()
  if is_damaged {
    tab.click("Kick, step 2")
    tab.store(:local, "history", "walnuts")
  } else {
    tab.store(:local, "street", street_with(0x1113))
  }

  tab.reload()
  expect shows_kicks(tab, 0x1113) and tab.is_disabled("Undo") and tab.is_disabled("Redo")
  tab.click("Kick, step 3")
  tab.reload()
  expect tab.is_enabled("Undo")
  tab.click("Undo")
  expect shows_kicks(tab, 0x1113) and tab.is_disabled("Undo")
}

test "a history that belongs to another street isn't offered" {
  tab = open_street()
  tab.click("Kick, step 2")
  tab.store(:local, "street", street_with(0x111f))
  tab.reload()
  expect shows_kicks(tab, 0x111f) and tab.is_disabled("Undo")
}

test "a browser that takes no writes keeps the history that it has, and gets the rest later" {
  set_time_limit(120s)
  tab = open_street()
  tab.click("Kick, step 2")
  history = tab.stored(:local, "history")
  tab.set_storage_full(true)
  tab.click("Kick, step 3")
  expect tab.stored(:local, "history") == history
  tab.set_storage_full(false)
  tab.click("Kick, step 4")
  tab.reload()
  for kicks in [0x1117, 0x1113, 0x1111] {
    tab.click("Undo")
    expect shows_kicks(tab, kicks)
  }
}

test "a street and a history from before there were routes open with every Undo and Redo" {
  set_time_limit(120s)
  tab = open_street()
  tab.store(:local, "street", street_with(2), is_heard: false)
  lines = [1, 2, 3].map(street_with).join("\n")
  tab.store(:local, "history", "1 of 3\n{lines}", is_heard: false)
  tab.reload()
  expect shows_kicks(tab, 2) and route_shown(tab) == "[A]>"
  tab.click("Undo")
  expect shows_kicks(tab, 1) and tab.is_disabled("Undo")
  for _ in 0..2 { tab.click("Redo") }
  expect shows_kicks(tab, 3) and tab.is_disabled("Redo")
}

test "a route, a history and a link from before there was swing open straight, with every step" {
  set_time_limit(120s)
  tab = open_street()
  codes = [1, 2, 3].map(kicks => "A0B0~{street_with(kicks)}~{street_with(0)}")
  tab.store(:local, "street", codes[1], is_heard: false)
  tab.store(:local, "history", "1 of 3\n{codes.join("\n")}", is_heard: false)
  tab.reload()
  for (button, kicks) in [("Undo", 1), ("Redo", 2), ("Redo", 3)] {
    tab.click(button)
    expect shows_kicks(tab, kicks) and tab.value("Swing") == "straight"
    expect tab.is_disabled(button) == (kicks != 2)
  }

  tab.visit("/?street={codes[0]}")
  for (number, kicks) in [(2, 0), (1, 1)] {
    tab.click(leg_sign(number))
    expect shows_kicks(tab, kicks) and tab.value("Swing") == "straight"
  }
}
