import test_tabs { BrowserTab, css, wait }
import ./helpers { FakeSpeaker, choose_vehicle, open_street }
import ./sound/speaker { Speaker }

with test_tabs, Speaker = FakeSpeaker {}

test "G turns the light green even if it's held, and R calls red" {
  tab = open_street()
  tab.key_down("g")
  tab.key_repeat("g")
  tab.key_up("g")
  wait(800ms)
  tab.press("r")
  expect tab.is_visible("Red is coming")
  tab.press("g")
  expect tab.is_visible("Turn the light green")
}

test "the keys make a new street, undo that and redo it" {
  tab = open_street()
  tab.press("n")
  tab.press("ctrl+z")
  expect tab.is_disabled("Undo") and tab.is_enabled("Redo")
  tab.press("ctrl+shift+z")
  expect tab.is_enabled("Undo") and tab.is_disabled("Redo")
}

test "N in a menu finds the noodle cart, and doesn't replace the street" {
  tab = open_street()
  tab.click("Kick lane: Van")
  tab.press("n")
  expect tab.is_disabled("Undo")
  tab.press("enter")
  expect tab.is_visible("Kick lane: Noodle cart")
}

test "help opens and closes" {
  tab = open_street()
  tab.click("Help")
  expect tab.is_visible("Back to the street")
  tab.press("escape")
  expect not tab.is_visible("Back to the street")
}

fn on_green() -> BrowserTab {
  tab = open_street()
  tab.click("Turn the light green")
  wait(800ms)
  tab
}

fn has_open_menu(tab: BrowserTab) -> Bool { tab.count(css("[aria-expanded=true]")) > 0 }

test "R calls red just after a vehicle is chosen, and opens no menu" {
  tab = on_green()
  choose_vehicle(tab, "Kick", "Bus")
  tab.press("r")
  expect tab.is_visible("Red is coming") and not has_open_menu(tab)
}

test "R calls red with the focus on Scale, and leaves the scale alone" {
  tab = on_green()
  tab.press_in("Scale", "r")
  expect tab.value("Scale") == "midnight" and tab.is_visible("Red is coming")
}

test "G stops the traffic just after a sign is chosen" {
  tab = on_green()
  tab.click("Sign 1: Lantern, A4")
  tab.click(css(".choice", showing: "Umbrella"))
  tab.press("g")
  expect tab.is_visible("Turn the light green") and not has_open_menu(tab)
}
