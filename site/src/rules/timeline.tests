fn timeline_at(tempos: [Tempo]) -> Timeline {
  var timeline = Timeline(Road.starting(Street {}), 120, 1000)
  for tempo in tempos { timeline.extend(Street {}, tempo, false) }
  timeline
}

test "a new tempo begins where the last tick ended" {
  starts = timeline_at([120, 150, 75, 75]).ticks.map(tick => tick.start)
  expect starts == [1000, 63_500, 126_000, 176_000, 276_000]
}

test "no other edit moves a straight street's ticks" (streets: List<(Street, Bool)>) {
  var timeline = timeline_at([])
  for (street, calls_red) in streets {
    timeline.extend(Street { ..street, swing: :straight }, 120, calls_red)
  }

  for number, tick in timeline.ticks { expect tick.start == 1000 + number * 62_500 }
}

// Where README.md's rule for swing puts a tick, in microseconds into its beat.
fn swung_time(place: Int, percent: Int, beat_length: F64) -> F64 {
  (share, halves) = (F64(percent) / 100.0, F64(place) / 4.0)
  beat_length * if halves < 1.0 { halves * share } else { share + (halves - 1.0) * (1.0 - share) }
}

test "whatever is edited, the beats stay put, and each swings as its street did when it began" (
  tempo: Tempo,
  edits: List<(Street, Bool)>,
) {
  var timeline = Timeline(Road.starting(Street { swing: :hard }), tempo, 0)
  for (street, calls_red) in edits {
    for _ in 0..3 { timeline.extend(street, tempo, calls_red) }
  }

  // The music starts two ticks before a beat.
  even = 7_500_000 / tempo
  for number, tick in timeline.ticks {
    if number < 2 or (number - 2) % 8 == 0 {
      expect tick.start == number * even
      continue
    }

    place = (number - 2) % 8
    beat = timeline.ticks[number - place]
    due = swung_time(place, beat.road.street.swing.percent, 60e6 / F64(tempo))
    expect F64(tick.start - beat.start).is_near(due, 20.0)
  }
}

test "a time finds its tick, and how much of that has gone" {
  timeline = timeline_at([120, 120])
  starts = [0, 63_499, 63_500, 999_999].map(time => timeline.at(time).start)
  expect starts == [1000, 1000, 63_500, 126_000]
  expect timeline.at(94_750).progress(94_750) == 0.5
}

test "forgetting keeps the tick that's playing, or else the newest" {
  var timeline = timeline_at([120, 120])
  timeline.forget_before(70_000)
  expect timeline.ticks.map(tick => tick.start) == [63_500, 126_000]
  timeline.forget_before(999_999)
  expect timeline.ticks.map(tick => tick.start) == [126_000]
}

test "a tick goes by evenly, and waits at either end" {
  tick = timeline_at([75]).newest()
  times = [0, 63_500, 73_500, 138_500, 163_500, 999_999]
  expect times.map(time => tick.progress(time)) == [0.0, 0.0, 0.1, 0.75, 1.0, 1.0]
}
