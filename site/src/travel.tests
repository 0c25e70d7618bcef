import test_tabs { BrowserTab, wait }
import ./helpers { FakeSpeaker, open_route, shows_street, shows_walnut, times_of }
import ./rules/code { encode_route }
import ./rules/sample_routes { case_a, case_b, case_c, route_through }
import ./sound/instruments { Sound }
import ./sound/speaker { Speaker }

with test_tabs, Speaker = FakeSpeaker {}

// Opens a route, and plays it up to its first downbeat.
fn start(legs: Str) -> BrowserTab {
  tab = open_route(route_through(legs, [case_a(), case_b(), case_c()]))
  tab.click("Turn the light green")
  wait(625ms)
  tab
}

// In milliseconds from the first downbeat.
fn heard(sound: Sound) -> List<Int> { times_of(sound).map(time => (time - 625_000) / 1000) }

test "the page turns to B as red's third bar is heard, plays it, and comes back to A" {
  set_time_limit(120s)
  tab = start("AB")
  wait(11_950ms)
  expect shows_street(tab, case_a()) and shows_walnut(tab, 5, 8)
  tab.set_frame_rate(10)
  wait(450ms)
  expect shows_street(tab, case_b()) and not shows_walnut(tab, 5, 8) and not shows_walnut(tab, 1, 4)
  wait(700ms)
  expect shows_walnut(tab, 1, 4)
  tab.set_frame_rate(1)
  wait(19s)
  expect heard(:kick) == [0, 2000, 4000, 6000, 32_000]
  expect heard(:peck) == [8000, 10_000, 12_500, 25_000, 28_000, 29_000]
  expect heard(:clap) == [17_000, 17_125, 21_000, 21_125]
}

test "stopping stays on the leg that's on show, and the music starts from there" {
  set_time_limit(120s)
  (time, street, kicks) = each((11_900ms, case_a(), 5), (12_100ms, case_b(), 4))
  tab = start("AB")
  wait(time)
  tab.click("Stop the traffic")
  wait(1s)
  tab.click("Turn the light green")
  wait(2s)
  expect shows_street(tab, street) and heard(:kick).size == kicks
  expect heard(:clap).size == 2 * (5 - kicks)
}

test "an edit goes to the street that's seen, though the next one's ticks are already booked" {
  set_time_limit(120s)
  tab = start("AB")
  var a = case_a(), b = case_b()
  a.toggle_walnut(0, 2)
  b.toggle_walnut(0, 6)
  wait(11_900ms)
  tab.click("Hi-hat, step 3")
  wait(1100ms)
  tab.click("Hi-hat, step 7")
  wait(4s)
  expect shows_street(tab, b)
  for _ in 0..2 { tab.click("Undo") }
  wait(5s)
  expect shows_street(tab, case_b()) and heard(:clap) == [17_000, 17_125, 21_000, 21_125]
  tab.click("Stop the traffic")
  tab.reload()
  expect shows_street(tab, case_a())
  for _ in 0..2 { tab.click("Redo") }
  expect shows_street(tab, a)
  expect tab.stored(:local, "street") == encode_route(route_through("AB", [a, b]))
}

test "a hidden tab takes its turns too" {
  set_time_limit(120s)
  tab = start("ABC")
  tab.hide()
  wait(31s)
  tab.show()
  expect shows_street(tab, case_c())
  expect heard(:peck) == [8000, 10_000, 12_500, 25_000, 28_250, 29_250]
}
