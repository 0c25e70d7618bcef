import test_tabs { css, wait }
import ./helpers {
  FakeSpeaker, add_leg, expect_ticks_booked, heard, leg_sign, open_route, open_street,
  play_to_downbeat, remove_leg, route_shown, shows_street, shows_walnut,
}
import ./rules/code { encode_route }
import ./rules/history { History }
import ./rules/sample_routes {
  double_clap, four_kicks, late_kicks, route_with_streets, sparse_route, two_kicks,
}
import ./rules/seeds { seeded_street }
import ./sound/speaker { Speaker }

with test_tabs, Speaker = FakeSpeaker {}

test "the page turns to B as red's third bar is heard, plays it, and comes back to A" {
  set_time_limit(120s)
  tab = open_route(sparse_route("AB"))
  play_to_downbeat(tab)
  wait(11_950ms)
  expect shows_street(tab, two_kicks()) and shows_walnut(tab, 5, 8)
  tab.set_frame_rate(10)
  wait(450ms)
  expect shows_street(tab, double_clap())
    and not shows_walnut(tab, 5, 8)
    and not shows_walnut(tab, 1, 4)
  wait(700ms)
  expect shows_walnut(tab, 1, 4)
  tab.set_frame_rate(1)
  wait(19s)
  expect heard(:kick) == [0, 2000, 4000, 6000, 32_000]
  expect heard(:peck) == [8000, 10_000, 12_500, 25_000, 28_000, 29_000]
  expect heard(:clap) == [17_000, 17_125, 21_000, 21_125]
}

test "the Swing menu and the music both go from A's swing to B's at the turn" {
  set_time_limit(120s)
  tab = open_route(route_with_streets("AB", [four_kicks(:shuffle), four_kicks(:hard)]))
  play_to_downbeat(tab)
  wait(11_950ms)
  expect tab.value("Swing") == "shuffle"
  wait(100ms)
  expect tab.value("Swing") == "hard"
  wait(5s)
  expect heard(:peck) == [8000, 8330, 8500, 8830, 12_000, 12_187, 12_375, 12_437]
  expect heard(:engine)[..4] == heard(:peck)[..4]
  expect heard(:wiper) == List.filled_by(15, i => 8000 + 500 * i)
  expect heard(:kick)[8..] == [16_000, 16_375, 16_500, 16_875]
}

test "stopping stays on the leg that's on show, and the music starts from there" {
  set_time_limit(120s)
  (time, street, kicks) = each((11_900ms, two_kicks(), 5), (12_100ms, double_clap(), 4))
  tab = open_route(sparse_route("AB"))
  play_to_downbeat(tab)
  wait(time)
  tab.click("Stop the traffic")
  wait(1s)
  tab.click("Turn the light green")
  wait(2s)
  expect shows_street(tab, street) and heard(:kick).size == kicks
  expect heard(:clap).size == 2 * (5 - kicks)
}

test "an edit goes to the street that's seen, though the next one's ticks are already booked" {
  set_time_limit(120s)
  tab = open_route(sparse_route("AB"))
  play_to_downbeat(tab)
  var a = two_kicks(), b = double_clap()
  a.toggle_walnut(0, 2)
  b.toggle_walnut(0, 6)
  wait(11_900ms)
  tab.click("Hi-hat, step 3")
  wait(1100ms)
  tab.click("Hi-hat, step 7")
  wait(4s)
  expect shows_street(tab, b)
  tab.click("Undo")
  expect tab.count(css(".toast")) == 0
  tab.click("Undo")
  expect tab.is_visible("Undo changed street A.")
  wait(5s)
  expect shows_street(tab, double_clap()) and heard(:clap) == [17_000, 17_125, 21_000, 21_125]
  tab.click("Stop the traffic")
  tab.reload()
  expect shows_street(tab, two_kicks())
  for _ in 0..2 { tab.click("Redo") }
  expect shows_street(tab, a) and tab.count(css(".toast")) == 1
  expect tab.is_visible("Redo changed street B.")
  expect tab.stored(:local, "street") == encode_route(route_with_streets("AB", [a, b]))
}

test "a hidden tab takes its turns too" {
  set_time_limit(120s)
  tab = open_route(sparse_route("ABC"))
  play_to_downbeat(tab)
  tab.hide()
  wait(31s)
  tab.show()
  expect shows_street(tab, late_kicks())
  expect heard(:peck) == [8000, 10_000, 12_500, 25_000, 28_250, 29_250]
}

test "a tapped leg is marked as next, or as the one after if it's too late, and is played then" {
  set_time_limit(120s)
  (time, marked, turned, later) = each(
    (9950ms, "[A] B A C>", "A> B A [C]", "[A] B> A C"),
    (10_010ms, "[A] B> A C~", "A [B] A C>", "A> B A [C]"),
  )
  tab = open_route(sparse_route("ABAC"))
  play_to_downbeat(tab)
  wait(time)
  tab.click(leg_sign(4))
  expect route_shown(tab) == marked
  wait(7s)
  expect route_shown(tab) == turned
  expect heard(:kick)[4..] + heard(:clap) == if time < 10s { [16_500] } else { [17_000, 17_125] }
  wait(12s)
  expect route_shown(tab) == later
}

test "a tapped leg stays next through an edit and its Undo" {
  set_time_limit(120s)
  tab = open_route(sparse_route("ABAC"))
  play_to_downbeat(tab)
  for control in [leg_sign(4), "Hi-hat, step 3", "Undo"] {
    wait(1s)
    tab.click(control)
    expect route_shown(tab) == "[A] B A C>"
  }

  wait(14s)
  expect route_shown(tab) == "A> B A [C]" and shows_street(tab, late_kicks())
  expect heard(:kick) == [0, 2000, 4000, 6000, 16_500] and heard(:clap).is_empty()
}

test "Stay here repeats the leg until it's switched off, and isn't saved or undone" {
  set_time_limit(120s)
  tab = open_route(sparse_route("AB"))
  play_to_downbeat(tab)
  tab.click("Stay here")
  expect tab.attribute("Stay here", "aria-pressed") == "true" and tab.is_disabled("Undo")
  wait(17s)
  expect route_shown(tab) == "[A]> B" and heard(:kick).last() == 16_000
  tab.click("Stay here")
  wait(12s)
  expect route_shown(tab) == "A> [B]"
  for button in ["Stay here", "Stop the traffic"] { tab.click(button) }
  tab.reload()
  expect route_shown(tab) == "[A] B>"
}

test "a called red leads to the next leg, and adding a leg as the music plays doesn't show it" {
  set_time_limit(120s)
  tab = open_route(sparse_route("A"))
  play_to_downbeat(tab)
  tab.type("Green lasts", "Until I call red")
  add_leg(tab, "Copy A")
  tab.click("Call red")
  wait(7900ms)
  expect route_shown(tab) == "[A] B>"
  wait(200ms)
  expect route_shown(tab) == "A> [B]"
}

test "I keep my leg while either tab changes the route, and its follower takes over if it goes" {
  set_time_limit(5m)
  tab = open_route(sparse_route("ABC"))
  play_to_downbeat(tab)
  other = open_street()
  other.set_frame_rate(1)
  editing = each(tab, other)
  wait(16_800ms)
  remove_leg(editing, 1)
  expect route_shown(tab) == "[B] C>"
  wait(2s)
  editing.click("Undo")
  expect route_shown(tab) == "A [B] C>" and route_shown(other) == "A [B] C>"
  wait(2500ms)
  remove_leg(editing, 2)
  expect route_shown(tab) == "A> [C]" and shows_street(tab, late_kicks())
  wait(10_500ms)
  expect heard(:clap) == [17_000, 17_125, 21_000, 21_125] and heard(:wiper)[15] == 24_000
  expect heard(:kick).last() == 32_000

  // The last frame came 32.625 s after the press, and booked a quarter of a second ahead.
  expect_ticks_booked(526)
}

test "with the largest route and a full history, no turn or edit in either tab moves a tick" {
  set_time_limit(5m)
  var route = route_with_streets("ABCDEFABCDEFABCD", List.filled(6, two_kicks()))
  var history = History(route)
  for seed in 0..1000 {
    route.set_street(:f, seeded_street(seed).0)
    history.step_to(route)
  }

  (tab, other) = (open_route(route), open_street())
  other.set_frame_rate(1)
  tab.store(:local, "history", history.text())
  tab.click("Turn the light green")
  wait(10s)
  for either in [tab, other] {
    remove_leg(either, 2)
    for button in ["Undo", "Kick, step 2", "Undo", "Redo"] {
      wait(500ms)
      either.click(button)
    }
  }

  expect route_shown(tab) == "A B [C] D> E F A B C D E F A B C D"
  expect_ticks_booked(228)
}
