import test_tabs { wait }
import ./helpers { FakeSpeaker, open_street }
import ./sound/speaker { Speaker }

with test_tabs, Speaker = FakeSpeaker {}

test "G turns the light green even if it's held, and R calls red" {
  tab = open_street()
  tab.key_down("g")
  tab.key_repeat("g")
  tab.key_up("g")
  wait(800ms)
  tab.press("r")
  expect tab.is_visible("Red is coming")
  tab.press("g")
  expect tab.is_visible("Turn the light green")
}

test "the keys make a new street, undo that and redo it" {
  tab = open_street()
  tab.press("n")
  tab.press("ctrl+z")
  expect tab.is_disabled("Undo") and tab.is_enabled("Redo")
  tab.press("ctrl+shift+z")
  expect tab.is_enabled("Undo") and tab.is_disabled("Redo")
}

test "N in a menu finds the noodle cart, and doesn't replace the street" {
  tab = open_street()
  tab.click("Kick lane: Van")
  tab.press("n")
  expect tab.is_disabled("Undo")
  tab.press("enter")
  expect tab.is_visible("Kick lane: Noodle cart")
}

test "help opens and closes" {
  tab = open_street()
  tab.click("Help")
  expect tab.is_visible("Back to the street")
  tab.press("escape")
  expect not tab.is_visible("Back to the street")
}
