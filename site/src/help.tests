import test_tabs { css }
import ./helpers { open_street }

with test_tabs

test "help opens and closes" {
  tab = open_street()
  tab.click("Help")
  expect tab.is_visible("Back to the street")
  expect tab.has_text(css("dialog"), "Turn the light green, or stop")
  tab.press("escape")
  expect not tab.is_visible("Back to the street")
}

test "help explains the route and the swing, and opens at its top on a small screen" {
  tab = open_street()
  tab.resize(844, 390)
  tab.click("Help")
  expect tab.has_text(css("dialog"), "The route is the song.")
  expect tab.has_text(css("dialog"), "the share of each beat that its first half takes")
  expect tab.bounding_box(css("dialog h2")).y > 0.0
}
