import test_tabs { css, wait }
import ./helpers {
  FakeSpeaker, choose_vehicle, open_route, open_street, play_to_downbeat, shows_wheel,
}
import ./rules/route { Route }
import ./rules/sample_routes { two_kicks }
import ./sound/speaker { Speaker }

with test_tabs

test "choosing a vehicle changes that lane's sign, and the wheels that wait at the line" {
  tab = open_street()
  expect shows_wheel(tab, 0, -60.0) and shows_wheel(tab, 0, -90.0)
  choose_vehicle(tab, "Hi-hat", "Taxi")
  wait(400ms)
  expect shows_wheel(tab, 0, -150.0) and not shows_wheel(tab, 0, -90.0)
  expect tab.texts(css(".lane-sign small"))
    == ["Taxi", "Bus", "Long truck", "Taxi", "Bubble car", "Van"]
}

test "a closed lane has no wheels in it" {
  tab = open_street()
  choose_vehicle(tab, "Kick", "Lane closed")
  wait(400ms)
  expect shows_wheel(tab, 4, -60.0) and not shows_wheel(tab, 5, -60.0)
}

test "a lane is marked as on its way until the chosen bus comes into sight, on any screen"
    with Speaker = FakeSpeaker {} {
  set_time_limit(120s)
  tab = open_route(Route(two_kicks(), 120))
  choose_vehicle(tab, "Clap", "Van")
  expect not tab.is_visible("on its way")
  play_to_downbeat(tab)
  wait(1s)
  choose_vehicle(tab, "Kick", "Bus")
  expect tab.is_visible("Kick lane: Bus, on its way") and tab.count(css(".on-its-way")) == 1
  wait(2100ms)
  for (width, height) in [(390, 844), (844, 390), (1280, 800)] {
    tab.resize(width, height)
    expect tab.is_visible("on its way")
  }

  // The bus's nose is 30 units ahead of its first axle, which gets to x = -222 at 3.075 s.
  (canvas, gantry) = (tab.bounding_box(css("canvas")), tab.bounding_box(css(".gantry")))
  expect (gantry.width * 1320.0 / canvas.width - 360.0).is_near(-222.0 + 30.0, 1.0)
  wait(100ms)
  expect tab.is_visible("Kick lane: Bus") and not tab.is_visible("on its way")
}
