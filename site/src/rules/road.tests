import ./street { GreenTime, Lane }
import ./vehicles { Vehicle }

fn street_of(vehicle: Vehicle, row: Str, green_time: GreenTime = :brief) -> Street {
  var street = Street { green_time }
  street.lanes[2] = Lane.of(vehicle, row)
  street
}

// The scene at each tick, starting from the first downbeat.
fn run(street: Street, ticks: Int) -> List<Road> {
  var road = Road.starting(street), roads = List<Road>()
  while road.phase.bar != :pulling_away { road = road.next(street, false) }
  for _ in 0..ticks {
    roads.push(road)
    road = road.next(street, false)
  }

  roads
}

fn times_of(roads: [Road], is_counted: fn(Touch) -> Bool) -> List<Int> {
  var times = List<Int>()
  for time, road in roads {
    for strike in road.strikes() {
      if is_counted(strike.touch) { times.push(time) }
    }
  }

  times
}

fn crack_times(roads: [Road]) -> List<Int> { times_of(roads, touch => touch is :crack(_)) }

test "a bus cracks a walnut twice on each lap, two beats apart" {
  expect crack_times(run(street_of(:bus, "..o"), 256)) == [8, 24, 72, 88]
}

test "a roll that starts late in the last lap plays on into the red" {
  times = crack_times(run(street_of(:truck, "...............o"), 256))
  expect times[12..] == [124, 128, 132, 136, 138, 140, 142, 144, 145, 146, 147, 148]
}

test "a closed lane is silent" {
  expect crack_times(run(street_of(:closed, "oooo"), 256)).is_empty()
}

test "on red the crows peck out the pattern, and then lay it again twice as fast" {
  roads = run(street_of(:cart, "o..o...........o"), 257)
  expect times_of(roads, touch => touch == :peck) == [128, 140, 188]
  expect times_of(roads, touch => touch == :lay) == [192, 198, 222]
  walnuts = [11, 12, 139, 140, 197, 198, 256].map(time => roads[time].spots[2][3].walnut)
  expect walnuts == [:whole, :cracked, :cracked, :eaten, :eaten, :whole, :whole]
}

test "any street sounds as its score says, without a thought for where the wheels are" (
  written: Street,
) {
  street = Street { ..written, green_time: :brief }
  var expected = List<Int>()
  for lane in street.lanes {
    for dash, has_walnut in lane.walnuts {
      if not has_walnut { continue }
      for lag in lane.vehicle.axles() { expected.extend([4 * dash + lag, 64 + 4 * dash + lag]) }
    }
  }

  expect crack_times(run(street, 256)) == expected.sorted()
}

test "green lasts for as many bars as it says" {
  green_time = each(GreenTime.brief, GreenTime.short, GreenTime.long)
  roads = run(street_of(:cart, "", green_time: green_time), 600)
  red = roads.find_where(road => road.phase.light() == :red)
  expect red == green_time.bars.map(bars => bars * 32)
}

test "a call for red ends a held green once, at the first lap that has room to brake" {
  (called_at, red_at) = each((10, 64), (40, 128))
  street = street_of(:cart, "", green_time: :held)
  var road = run(street, 1)[0], reds = List<Int>()
  for time in 1..700 {
    road = road.next(street, time == called_at)
    if road.phase.red_clock() == 0 { reds.push(time) }
  }

  expect reds == [red_at]
}

test "a crow holds its walnut until the truck has gone by" {
  var road = run(street_of(:truck, ""), 1)[0], ticks = 0
  while not road.spots[2][1].has_walnut() {
    road = road.next(street_of(:truck, ".o"), false)
    ticks += 1
    expect road.strikes().is_empty()
  }

  // The tail is 26 strides behind the first axle, so it's clear of the second dash at tick 31.
  expect ticks == 32
}

test "however it's been tapped, a wanted walnut lands within five beats" (
  vehicle: Vehicle,
  dash: Dash,
  delay: u8,
  taps: List<Bool>,
) {
  var street = street_of(vehicle, "")
  var road = Road.starting(street)
  for is_wanted in List.filled(delay, false) + taps + List.filled(40, true) {
    street.lanes[2].walnuts[dash] = is_wanted
    road = road.next(street, false)
  }

  expect road.spots[2][dash].has_walnut()
}

// Like `run`, but the street is edited to `after` for the tick `edited_at` and all that follow.
fn run_edited(before: Street, after: Street, edited_at: Int, ticks: Int) -> List<Road> {
  var roads = run(before, edited_at)
  for time in edited_at..ticks { roads.push(roads[time - 1].next(after, false)) }
  roads
}

test "a bus that's changed for a van in the middle of a lap still gives its answer" {
  roads = run_edited(street_of(:bus, "..o"), street_of(:van, "..o"), 20, 128)
  expect crack_times(roads) == [8, 24, 72, 80]
}

test "whenever a vehicle is changed, each lap plays one whole rhythm" {
  (before, after) = each((Vehicle.truck, Vehicle.taxi), (Vehicle.closed, Vehicle.truck))
  edited_at = each(1..290)
  roads = run_edited(street_of(before, "o"), street_of(after, "o"), edited_at, 384)

  // The second lap's traffic comes into sight at tick 38, and the next at 100. That stands at the
  // line from 127, where it can still be changed, until the light turns green at 252.
  laps = [(0, false), (64, edited_at < 38), (256, edited_at < 252), (320, true)]
  expect crack_times(roads) == laps.flat_map(((start, is_changed)) => {
    (if is_changed { after } else { before }).axles().map(lag => start + lag)
  })
}

test "a crow waits for the last truck in a lane that has just been closed" {
  roads = run_edited(street_of(:truck, ""), street_of(:closed, ".o"), 1, 64)
  expect roads.find_where(road => road.spots[2][1].has_walnut()) == 32
}

// The scene at each tick of a red that turns from one street to another, by the red clock. The
// crows hear of it at `told_at`.
fn turn(from: Street, to: Street, told_at: Int) -> List<Road> {
  var roads: List<Road> = run(Street { ..from, green_time: :brief }, 129)[128..]
  for clock in 1..128 {
    coming = if told_at <= clock < 64 { some(to) } else { none }
    roads.push(roads[clock - 1].next(if clock < 64 { from } else { to }, false, coming: coming))
  }

  roads
}

test "the crows peck out the old street, and lay the new one" {
  roads = turn(street_of(:cart, "o..o...........o"), street_of(:bus, ".o.o"), 36)
  expect times_of(roads, touch => touch == :peck) == [0, 12, 60]
  expect times_of(roads, touch => touch == :lay) == [66, 70]
  expect [63, 64, 69, 70].map(clock => roads[clock].spots[2][3].walnut)
    == [:eaten, :absent, :absent, :whole]
  expect [63, 64].map(clock => roads[clock].vehicle_in(:near, 2)) == [:cart, :bus]
}

test "from the turn on, the road has just the new street's walnuts whose time has come" (
  from: Street,
  to: Street,
  delay: u8,
) {
  for clock, road in turn(from, to, 32 + delay % 21) {
    for lane in 0..lane_count {
      for dash in 0..dash_count {
        (is_old, is_new) = (from.has_walnut(lane, dash), to.has_walnut(lane, dash))
        expect (road.spots[lane][dash].walnut != :absent)
          == if clock < 64 { is_old } else { is_new and clock >= 64 + 2 * dash }
        expect (road.touch_at(lane, dash) == :peck) == (is_old and clock == 4 * dash)
        expect (road.touch_at(lane, dash) == :lay) == (is_new and clock == 64 + 2 * dash)
      }
    }
  }
}

test "crows that hear of the turn too late still have every walnut down before the green" {
  roads = turn(street_of(:cart, "oo"), street_of(:cart, "o.o............o"), each(53..=64))
  expect roads[96].spots[2].map(spot => spot.has_walnut()) == roads[96].street.lanes[2].walnuts[..]
}

test "a choice is on its way until its first vehicle's nose is out from under the gantry" {
  (chosen_at, seen_at) = each((8, 50), (37, 50), (38, 109), (99, 109), (100, 127))
  roads = run_edited(street_of(:cart, ""), street_of(:bus, ""), chosen_at, 300)
  expect roads[chosen_at..].map(road => road.is_on_its_way(2, :bus))
    == List.filled_by(300 - chosen_at, i => chosen_at + i < seen_at)
  expect not roads.any(road => road.is_on_its_way(3, :cart))
}

test "a late tap on the old street is answered by the new street's crow, which still lays on time" {
  (dash, tapped_at, lands_at) = each((0, 40, 48), (0, 55, 55), (15, 40, 56))
  bare = street_of(:cart, "")
  var tapped = copy bare
  tapped.toggle_walnut(2, dash)
  next = Street { ..tapped, scale: :kumoi }
  var roads: List<Road> = copy turn(bare, next, 36)[..tapped_at]
  for clock in tapped_at..96 {
    coming = if clock < 64 { some(next) } else { none }
    roads.push(roads[clock - 1].next(if clock < 64 { tapped } else { next }, false, coming: coming))
  }

  expect roads.find_where(road => road.spots[2][dash].has_walnut()) == lands_at
  expect times_of(roads, touch => touch == :lay) == [64 + 2 * dash]
}
