// The opening street is at 120 beats a minute, so a tick is 62.5 ms and the traffic covers 240
// units a second. The first downbeat comes 625 ms after the press.
import random
import test_tabs { wait }
import ./helpers {
  FakeSpeaker, choose_vehicle, expect_ticks_booked, first_downbeat, heard, open_street,
  play_to_downbeat, shared_address, shows_crow, shows_wheel, times_of,
}
import ./rules/code { encode_route }
import ./rules/history { History }
import ./rules/sample_routes { route_from_seed }
import ./rules/seeds { opening_route }
import ./sound/speaker { Reading }

with test_tabs, Speaker = FakeSpeaker {}

test "it's silent until the light turns green, and then the kick is on every beat" {
  tab = open_street()
  expect Speaker.play.calls.is_empty()
  tab.click("Turn the light green")
  wait(2s)
  expect times_of(:kick) == [625_000, 1_125_000, 1_625_000, 2_125_000]
  expect times_of(:clap) == [1_125_000, 2_125_000]
}

test "the first beat in README.md makes its link, and both sound as it says" {
  set_time_limit(120s)
  link = "/?street=120.midnight.short.2535453225657643"
    + ".scooter-0000.bus-0404.truck-0000.taxi-0000.bubble_car-0000.van-1111"
  is_by_link = each(true, false)
  tab = open_street(address: if is_by_link { link } else { "/" })
  tab.set_frame_rate(1)
  if not is_by_link {
    tab.click("Sweep up")
    for step in [1, 5, 9, 13] { tab.click("Kick, step {step}") }
    for step in [3, 11] { tab.click("Clap, step {step}") }
  }

  expect shared_address(tab) == link
  play_to_downbeat(tab)
  wait(24s)
  expect heard(:kick) == List.filled_by(32, i => 500 * i) + [24_000]
  expect heard(:clap) == List.filled_by(16, i => 500 + 1000 * i)
}

test "a wheel is on the walnut as its crack is heard, even through slow headphones"
    with Speaker = FakeSpeaker { latency: 175_000 } {
  tab = open_street()
  tab.click("Turn the light green")

  // The van's first axle has the walnut at x = 240 at 1,625 ms, which is heard 175 ms later.
  wait(1600ms)
  expect shows_wheel(tab, 5, 192.0) and not shows_wheel(tab, 5, 240.0)
  wait(200ms)
  expect times_of(:kick).has(1_625_000)
  expect shows_wheel(tab, 5, 240.0) and shows_wheel(tab, 5, 120.0)
  expect not shows_wheel(tab, 5, 110.0) and not shows_wheel(tab, 5, 130.0)
}

test "the picture falls back to match headphones that are put on partway through"
    with Speaker = FakeSpeaker { latency: 375_000, slow_from: 1_900_000 } {
  tab = open_street()
  tab.click("Turn the light green")
  wait(2s)
  expect shows_wheel(tab, 5, 120.0) and not shows_wheel(tab, 5, 210.0)
}

test "a small change in the device's delay is caught up with too"
    with Speaker = FakeSpeaker { latency: 75_000, slow_from: 200_000 } {
  tab = open_street()
  tab.click("Turn the light green")
  wait(1600ms)
  expect shows_wheel(tab, 5, 216.0) and not shows_wheel(tab, 5, 234.0)
}

test "edits are heard, and don't move the beat" {
  tab = open_street()
  tab.click("Turn the light green")
  wait(800ms)
  tab.click("Clap, step 8")
  choose_vehicle(tab, "Hi-hat", "Long truck")
  wait(600ms)
  tab.click("Clap, step 3")
  wait(1200ms)
  expect times_of(:clap) == [1_125_000, 2_375_000]
  expect times_of(:kick) == [625_000, 1_125_000, 1_625_000, 2_125_000, 2_625_000]
}

test "with a full history, no edit in this tab or another moves a tick" {
  set_time_limit(120s)
  (tab, other) = (open_street(), open_street())
  var history = History(opening_route())
  for seed in 0..1000 { history.step_to(route_from_seed(seed)) }
  history.step_to(opening_route())
  tab.store(:local, "street", encode_route(history.route()))
  tab.store(:local, "history", history.text())
  tab.click("Turn the light green")
  for button in ["Kick, step 2", "Undo", "Redo", "Kick, step 3"] {
    for either in [tab, other] {
      either.click(button)
      wait(125ms)
    }
  }

  expect_ticks_booked(20)
}

type Way = menu | undo | redo

test "a bus still answers at its own loudness, whichever way it's changed to a cart" {
  set_time_limit(120s)
  way = each(Way.menu, Way.undo, Way.redo)
  lanes = "closed-0000.closed-0000.cart-0100.closed-0000.closed-0000.cart-1111"
  tab = open_street(address: "/?street=120.midnight.held.2222222222222222.{lanes}")
  tab.set_frame_rate(1)
  choose_vehicle(tab, "Taiko", "Bus")
  if way == :redo {
    choose_vehicle(tab, "Taiko", "Noodle cart")
    tab.click("Undo")
  }

  play_to_downbeat(tab)
  wait(750ms)
  match way {
    :menu => choose_vehicle(tab, "Taiko", "Noodle cart")
    :undo => tab.click("Undo")
    :redo => tab.click("Redo")
  }

  wait(9500ms)
  expect times_of(:kick) == List.filled_by(11, i => first_downbeat + i * second)
  expect times_of(:taiko) == [2_625_000, 3_625_000, 6_625_000, 10_625_000]
  taikos = Speaker.play.calls.flat_map(call => call.args.cues.filter(cue => cue.sound == :taiko))
  expect taikos.map(cue => cue.force) == [1.0, 0.8, 1.0, 1.0]
}

test "stopping hushes the speaker, and a second start begins afresh" {
  tab = open_street()
  tab.click("Turn the light green")
  wait(1s)
  tab.click("Stop the traffic")
  wait(1s)
  expect Speaker.hush.calls.size == 1 and shows_wheel(tab, 5, -60.0)
  tab.click("Turn the light green")
  wait(600ms)
  expect times_of(:kick) == [625_000, 1_125_000, 625_000]
}

test "a hidden tab books far enough ahead for a slow timer" {
  tab = open_street()
  tab.click("Turn the light green")
  tab.hide()
  expect times_of(:kick) == [625_000, 1_125_000, 1_625_000]
}

test "every tick is booked once and in order, while the timer, the hiding and the edits overlap" {
  tab = open_street()
  tab.set_frame_rate(1)
  tab.click("Turn the light green")
  for button in ["Kick, step 2", "Sweep up", "Undo", "Call red", "Redo"] {
    wait(330ms)
    tab.click(button)
    tab.hide()
    wait(130ms)
    tab.show()
  }

  // That took 2.3 s, and a hidden tab books 2 s ahead.
  expect_ticks_booked(68)
}

test "after a freeze, the missed notes are dropped and the rest are still on the beat" {
  tab = open_street()
  tab.click("Turn the light green")
  Speaker.clock.answer_next(Reading { now: 2_000_000, offset: 1_760_000 })
  wait(50ms)
  expect times_of(:kick) == [2_125_000, 2_625_000]
}

// Lets the page's timer run a round of booking with the speaker's clock at each of these times.
fn run_rounds(times: [Int]) {
  for now in times { Speaker.clock.answer_next(Reading { now, offset: 0 }) }
  wait(40ms * times.size)
}

test "a page that takes 0.4 s over every frame still plays every kick" {
  tab = open_street()
  tab.click("Turn the light green")
  run_rounds(List.filled_by(8, i => (i + 1) * 400_000))
  expect times_of(:kick).filter(time => time < 3_200_000)
    == List.filled_by(6, i => first_downbeat + i * 500_000)
}

test "no tick is lost as the page slows down and speeds up, and then edits are prompt again" {
  set_time_limit(120s)
  tab = open_street()
  tab.set_frame_rate(1)
  tab.click("Turn the light green")

  // A round takes up to 0.2 s, or up to twice as long as the last, but never as much as a second.
  var dice = random.new(1), now = 0, length = 0, times = List<Int>()
  for _ in 0..100 {
    longest = (2 * length).clamp(200_000, 950_000)
    length = if dice.below(2) == 0 { longest } else { dice.below(longest) }
    now += length
    times.push(now)
  }

  // After four seconds of quick rounds, it's back to booking a quarter of a second ahead.
  run_rounds(times + List.filled_by(100, i => now + (i + 1) * 40_000))
  expect_ticks_booked((now + 4_250_000) / 62_500)
}

test "the page says so if the sound is refused, or is taken away" {
  tab = open_street()
  is_refused = each(true, false)
  if is_refused { Speaker.open.answer_next(:refused) }
  tab.click("Turn the light green")
  if not is_refused { Speaker.clock.answer_next(none) }
  wait(200ms)
  expect tab.is_visible("The browser isn't letting the page make sound, so the traffic is waiting.")
  expect tab.is_visible("Turn the light green")
}

test "the crows stand by their walnuts, and hop to the curb as the light turns green" {
  tab = open_street()
  expect shows_crow(tab, 261.0, 523.0) and not shows_crow(tab, 272.0, 589.0)
  tab.click("Turn the light green")
  wait(800ms)
  expect shows_crow(tab, 272.0, 589.0) and not shows_crow(tab, 261.0, 523.0)
}

test "nothing that someone might press at random breaks the page" {
  set_time_limit(120s)
  tab = open_street()
  tab.set_frame_rate(1)
  tab.click("Turn the light green")
  expect tab.run_random_steps(25) succeeds
}
