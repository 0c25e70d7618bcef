import test_tabs { css, wait }
import ./helpers { open_street, shows_walnut }

with test_tabs

test "the page opens with its walnuts laid, and the picture agrees with the buttons" {
  tab = open_street()
  expect tab.count(css(".dashes [aria-pressed=true]")) == 25
  for dash in 0..16 {
    expect tab.attribute("Kick, step {dash + 1}", "aria-pressed") == "{dash % 4 == 0}"
    expect shows_walnut(tab, 5, dash) == (dash % 4 == 0)
  }
}

test "a tap brings a walnut, and another takes it away" {
  tab = open_street()
  tab.click("Taiko, step 4")
  wait(1200ms)
  expect shows_walnut(tab, 2, 3)
  tab.click("Taiko, step 4")
  wait(400ms)
  expect not shows_walnut(tab, 2, 3)
}

test "a tap that's taken back while the crow is on its way leaves nothing" {
  tab = open_street()
  tab.click("Taiko, step 4")
  wait(200ms)
  tab.click("Taiko, step 4")
  wait(1s)
  expect not shows_walnut(tab, 2, 3)
}

test "the arrows move round the road, and Enter lays a walnut" {
  tab = open_street()
  tab.press_in("Hi-hat, step 1", "up")
  tab.press("right")
  tab.press("enter")
  expect tab.attribute("Kick, step 2", "aria-pressed") == "true"
  expect tab.name_of(css(".dashes [tabindex='0']")) == "Kick, step 2"
}
