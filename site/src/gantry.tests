import test_tabs { css, wait }
import ./helpers { choose_vehicle, open_street, shows_wheel }

with test_tabs

test "choosing a vehicle changes that lane's sign, and the wheels that wait at the line" {
  tab = open_street()
  expect shows_wheel(tab, 0, -60.0) and shows_wheel(tab, 0, -90.0)
  choose_vehicle(tab, "Hi-hat", "Taxi")
  wait(400ms)
  expect shows_wheel(tab, 0, -150.0) and not shows_wheel(tab, 0, -90.0)
  expect tab.texts(css(".lane-sign small"))
    == ["Taxi", "Bus", "Long truck", "Taxi", "Bubble car", "Van"]
}

test "a closed lane has no wheels in it" {
  tab = open_street()
  choose_vehicle(tab, "Kick", "Lane closed")
  wait(400ms)
  expect shows_wheel(tab, 4, -60.0) and not shows_wheel(tab, 5, -60.0)
}
