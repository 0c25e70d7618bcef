import ../sound/cues { Cue, cues_of }
import ../sound/instruments { Sound }
import ./road { Road }
import ./sample_routes {
  Change, apply, double_clap, four_kicks, late_kicks, route_with_streets, sparse_route, two_kicks,
}
import ./street { GreenTime, Lane }
import ./timeline { Tick, Timeline }

// Plays a route as the page does. Times are in milliseconds from the first downbeat at 120 beats a
// minute, and ticks are decided `lead` before they're heard.
data Drive { journey: Journey, timeline: Timeline, lead: Int, now: Int = -625 }

fn Drive.new(route: Route, lead: Int = 250) -> Drive {
  journey = Journey(route)
  Drive {
    timeline: Timeline(Road.starting(journey.street()), route.tempo, -625_000),
    journey,
    lead,
  }
}

fn Drive.until(edit self, time: Int) {
  while @now < time { @skip_to(min(@now + 40, time)) }
}

fn Drive.skip_to(edit self, time: Int) {
  @now = time
  while @timeline.newest().end <= 1000 * (time + @lead) {
    plan = @journey.plan(@timeline.newest().road.next_phase(), @timeline.newest().end)
    @timeline.extend(plan.street, plan.tempo, false, coming: plan.coming)
  }

  @journey.hear(1000 * time)
}

fn Drive.tap(edit self, time: Int, place: Int) {
  @until(time)
  leg = @journey.route.legs[place]
  @journey.make_next(leg)
}

fn Drive.change(edit self, time: Int, change: Change) {
  @until(time)
  var route = @journey.route
  apply(edit route, change)
  @journey.reroute(route)
}

// When a sound is played, in seconds, with the note of the sign that hums with it.
fn Drive.heard(self, sound: Sound) -> Text {
  @timeline.ticks
    .filter_map(tick => {
      cues = cues_of(tick)
      if not cues.any(cue => cue.sound == sound) { return none }
      hums = cues.filter(cue => cue.sound == :hum).map(note_of)
      some("{F64(tick.start) / 1e6}{hums.join("")}")
    })
    .join(" ")
}

fn note_of(hum: Cue) -> Text {
  if hum.semitones == -8.0 { "E" } else if hum.semitones == -5.0 { "G" } else { "?" }
}

// Which street is on the road for each green, if those last four bars.
fn Drive.greens(edit self, count: Int) -> Text {
  @until(16_000 * (count - 1))
  List
    .filled_by(count, i => {
      street = @timeline.at(16_000_000 * i).road.street
      ["A", "B", "C"][
        [two_kicks(), double_clap(), late_kicks()].find(street) else panic("it's none of them")
      ]
    })
    .join("")
}

test "A is pecked out, B is laid and played, and then A is back" {
  var drive = Drive(sparse_route("AB"), lead: each(250, 1000, 2000))
  drive.until(11_999)
  expect drive.journey.street() == two_kicks()
  drive.until(12_000)
  expect drive.journey.street() == double_clap()
  drive.until(32_100 - drive.lead)
  expect drive.heard(:kick) == "0E 2E 4E 6E 32E"
  expect drive.heard(:peck) == "8E 10E 12.5G 25G 28E 29E"
  expect drive.heard(:clap) == "17G 17.125G 21G 21.125G"
}

test "a roll that runs into the red is the old street's, and the same dash is laid as the new's" {
  var a = two_kicks(), b = double_clap()
  a.lanes[2] = Lane.of(:truck, "...............o")
  b.lanes[2] = Lane.of(:cart, "...............o")
  var drive = Drive(route_with_streets("AB", [a, b]))
  drive.until(24_000)
  expect drive.heard(:taiko).split(' ').list()[12..].join(" ")
    == "7.75E 8EE 8.25E 8.5E 8.625E 8.75E 8.875E 9E 9.0625E 9.125E 9.1875E 9.25E 19.75G 23.75G"
  expect drive.heard(:peck) == "8EE 10E 11.75E 12.5G 13.875G"
}

test "red has the old street's swing until the turn, and the new street's from there" {
  var drive = Drive(
    route_with_streets("AB", [four_kicks(:shuffle), four_kicks(:hard)]),
    lead: each(250, 1000, 2000),
  )
  drive.until(17_000)
  expect drive.heard(:peck) == "8E 8.33E 8.5E 8.83E 12E 12.1875E 12.375E 12.4375E"
  expect drive.heard(:engine).starts_with("8E 8.33E 8.5E 8.83E 9 9.33 ")
  expect drive.heard(:engine).contains(" 11.5 11.83 12E 12.375E 12.5 12.875 ")
  expect drive.heard(:wiper) == "8E 8.5E 9 9.5 10 10.5 11 11.5 12E 12.5 13 13.5 14 14.5 15"
  expect drive.heard(:kick).ends_with("4.83E 16E 16.375E 16.5E 16.875E")
}

test "left alone, the legs come in their order and go round" {
  var drive = Drive(sparse_route("ABAC"))
  expect drive.greens(5) == "ABACA"
}

test "a tap counts for this red until its second bar is heard, and then for the red after" {
  (time, greens) =
    each((9000, "ACAB"), (9999, "ACAB"), (10_000, "ABCA"), (11_000, "ABCA"), (11_900, "ABCA"))
  var drive = Drive(sparse_route("ABAC"), lead: each(250, 1000))
  drive.tap(time, 3)
  expect drive.greens(4) == greens
}

test "Stay here repeats a leg until it's switched off" {
  (on, off, greens) = each((17_000, 33_000, "ABBA"), (11_000, 43_000, "ABBBA"), (1000, 9900, "AB"))
  var drive = Drive(sparse_route("ABAC"))
  drive.until(on)
  drive.journey.set_staying(true)
  drive.until(off)
  drive.journey.set_staying(false)
  expect drive.greens(greens.size) == greens
}

test "a tap gets past Stay here, which then repeats that leg" {
  var drive = Drive(sparse_route("ABAC"))
  drive.journey.set_staying(true)
  drive.tap(17_000, 3)
  expect drive.greens(4) == "AACC"
}

test "removing an earlier leg, and bringing it back, leaves the music alone" {
  var drive = Drive(sparse_route("ABC"))
  drive.change(17_000, :remove(0))
  drive.until(19_000)
  drive.journey.reroute(sparse_route("ABC"))
  drive.until(32_500)
  expect drive.heard(:clap) == "17G 17.125G 21G 21.125G"
  expect drive.heard(:kick).ends_with("6E 32.5E")
}

test "if the leg on show goes, its follower takes over the same green" {
  var drive = Drive(sparse_route("ABC"))
  drive.change(18_000, :remove(1))
  expect drive.journey.street() == late_kicks() and drive.greens(3) == "ABA"
  expect [23_999_999, 24_000_000].map(time => drive.timeline.at(time).road.phase.light())
    == [:amber, :red]
  expect drive.heard(:kick).ends_with("6E 20.5E 22.5E 32E")
}

test "if the settled leg goes, its follower is played in full, however late that is" {
  var drive = Drive(sparse_route("ABC"))
  drive.change(each(10_000, 11_000, 11_700, 11_990), :remove(1))
  expect drive.greens(3) == "ACA"
  expect drive.heard(:kick).ends_with("6E 16.5E 18.5E 20.5E 22.5E 32E")
}

test "moving or adding a leg counts for this red only until it's settled" {
  (time, greens) = each((9900, "ACB"), (10_100, "ABA"))
  var drive = Drive(sparse_route("ABC"))
  drive.change(time, :move(2, 1))
  expect drive.greens(3) == greens
}

test "the second leg of a street stays the second when the first is removed or moved" {
  var drive = Drive(sparse_route("ABAC"))
  drive.change(33_000, each(Change.remove(0), Change.move(0, 3)))
  expect drive.greens(4) == "ABAC"
}

test "a tap is forgotten if its leg goes, or the music stops" {
  var drive = Drive(sparse_route("ABAC"))
  drive.tap(1000, 3)
  if each(true, false) {
    drive.change(2000, :remove(3))
  } else {
    drive.journey.stop_at(Leg { letter: :a })
  }

  expect drive.greens(2) == "AB"
}

test "a long freeze misses no turn" {
  var drive = Drive(sparse_route("ABAC"))
  drive.skip_to(50_000)
  expect drive.journey.street() == late_kicks() and drive.greens(5) == "ABACA"
}

// Each tick's sounds, and how long it is until the next tick's.
fn timed_cues(ticks: [Tick]) -> List<(List<Cue>, Int)> {
  ticks.map(tick => (cues_of(tick), tick.end - tick.start))
}

// The sounds from the first turn to the second.
fn between_turns(drive: Drive) -> List<(List<Cue>, Int)> {
  var turns = List<Int>()
  for i, tick in drive.timeline.ticks {
    if tick.road.phase.red_clock() == 64 { turns.push(i) }
  }

  timed_cues(drive.timeline.ticks[turns[0]..turns[1]])
}

test "whichever street came before, a leg is laid, played and pecked as its street is alone" (
  first: Street,
  second: Street,
  is_long: Bool,
  lead: u8,
) {
  before = Street { ..first, green_time: :brief }
  street = Street { ..second, green_time: if is_long { :short } else { :brief } }
  var drive = Drive(route_with_streets("AB", [before, street]), lead: 250 + 7 * Int(lead))
  var alone = Drive(Route(street, 120))
  drive.until(if is_long { 36_000 } else { 28_000 })
  alone.until(if is_long { 44_000 } else { 28_000 })
  expect between_turns(drive) == between_turns(alone)

  green = if is_long { 256 } else { 128 }
  expect timed_cues(drive.timeline.ticks[266..266 + green])
    == timed_cues(alone.timeline.ticks[10..10 + green])
}

fn cues_through(streets: [Street]) -> List<List<Cue>> {
  var drive =
    Drive(route_with_streets("AB", streets.map(it => Street { ..it, green_time: :brief })))

  // With the lead, that ends on a beat.
  drive.until(19_750)
  drive.timeline.ticks.map(cues_of)
}

test "through a turn, two swung streets make just the sounds that they make when straight" (
  streets: [Street; 2],
) {
  expect cues_through(streets) == cues_through(streets.map(it => Street { ..it, swing: :straight }))
}

type Move = change(Change) | tap(u8) | stay(Bool)
type Moves = List<(Move, u8)> where it.size <= 12

test "whatever is done, the leg on show is the one on the road, but for the lead after a change" (
  moves: Moves,
) {
  var drive = Drive(sparse_route("ABAC"))
  for (move, pause) in moves {
    match move {
      :change(change) => drive.change(drive.now, change)
      :tap(place) => drive.tap(drive.now, place % drive.journey.route.legs.size)
      :stay(is_on) => drive.journey.set_staying(is_on)
    }

    drive.until(drive.now + 400)
    for _ in 0..pause {
      drive.until(drive.now + 40)
      tick = drive.timeline.at(1000 * drive.now)
      expect tick.road.street == drive.journey.street() and tick.tempo == drive.journey.route.tempo
      drive.timeline.forget_before(1000 * drive.now)
    }
  }
}
