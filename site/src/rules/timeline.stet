// The ticks that have been decided, from a moment ago to a moment ahead. Sound is booked from each
// tick as it's added, and the picture draws that same tick when its time comes. An edit only
// reaches the ticks that haven't been added yet, so the two can't disagree.
import ./road { Road, Strike }
import ./signal { BarTick }
import ./street { Street, Swing }
import ./units { Tempo, ticks_per_bar, ticks_per_beat, ticks_per_dash }

// Times are in microseconds, on the speaker's clock.
pub const second = 1_000_000

pub fn from_seconds(seconds: F64) -> Int { (seconds * F64(second)).to_int_clamped() }
pub fn from_milliseconds(milliseconds: F64) -> Int { (milliseconds * 1000.0).to_int_clamped() }

// The tempo is the one that it was booked with, and the swing is the one that its beat began with,
// whatever has been chosen since.
pub data Tick {
  start: Int,
  end: Int,
  tempo: Tempo,
  swing: Swing,
  road: Road,
  strikes: List<Strike>,
}

pub fn tick_length(tempo: Tempo) -> Int {
  // It's a thirty-second note, rounded down to a microsecond: eight make a beat, and `tempo` beats
  // make a minute. The numbers are written out, so that the constants are checked too.
  claim result * 8 * tempo <= 60_000_000 < (result + 1) * 8 * tempo

  60 * second / (tempo * ticks_per_beat)
}

// Each tick in a beat's first half gains just what one in its second half loses.
fn swung_length(tempo: Tempo, swing: Swing, tick: BarTick) -> Int {
  claim result > 0
  claim if swing == :straight { result == tick_length(tempo) }

  even = tick_length(tempo)
  gain = even * (swing.percent - 50) / 50
  if tick % ticks_per_beat < ticks_per_dash { even + gain } else { even - gain }
}

// A beat that changed its swing partway through would end early or late.
fn Tick.of(take road: Road, start: Int, tempo: Tempo, swing_so_far: Swing) -> Tick {
  swing = if road.phase.tick % ticks_per_beat == 0 { road.street.swing } else { swing_so_far }
  end = start + swung_length(tempo, swing, road.phase.tick)
  Tick { start, end, tempo, swing, strikes: road.strikes(), road }
}

// How much of the tick has gone by, from 0 to 1.
pub fn Tick.progress(self, time: Int) -> F64 {
  (F64(time - @start) / F64(@end - @start)).clamp(0.0, 1.0)
}

pub type Timeline { pub readonly ticks: List<Tick> }
  claim @ticks.size > 0
  // What is heard comes from the same scene as what is drawn.
  claim every tick in @ticks { tick.strikes == tick.road.strikes() }
  // The tempo never stumbles. Each tick is as long as its tempo and its swing say, and it follows
  // the one before with no gap and no overlap, as the next in the bar.
  claim every tick in @ticks {
    tick.end - tick.start == swung_length(tick.tempo, tick.swing, tick.road.phase.tick)
  }
  claim every i in 1..@ticks.size {
    @ticks[i].start == @ticks[i - 1].end
      and @ticks[i].road.phase.tick == (@ticks[i - 1].road.phase.tick + 1) % ticks_per_bar
  }
  // Each beat takes its street's swing as it begins, and keeps that to its end.
  claim every tick in @ticks {
    tick.road.phase.tick % 8 != 0 or tick.swing == tick.road.street.swing
  }
  claim every i in 1..@ticks.size {
    @ticks[i].road.phase.tick % 8 == 0 or @ticks[i].swing == @ticks[i - 1].swing
  }

// Swing moves no beat, however often it's changed. At a steady tempo, each tick of a beat starts
// the same part of the way through its half, and the first half takes the street's share of the
// beat.
pub proof fn swing_keeps_the_beat(timeline: Timeline, first: Size) {
  require first + 8 <= timeline.ticks.size and timeline.ticks[first].road.phase.tick % 8 == 0

  spec ticks = timeline.ticks
  spec street = ticks[first].road.street
  spec tempo = ticks[first].tempo
  spec is_steady = every i in first..first + 8 { ticks[i].tempo == tempo }
  spec beat = ticks[first + 7].end - ticks[first].start
  spec half = ticks[first + 4].start - ticks[first].start
  claim if is_steady { beat == 8 * tick_length(tempo) }

  // The share is rounded down, by less than four microseconds.
  claim if is_steady { 100 * half <= beat * street.swing.percent < 100 * (half + 4) }
  claim if is_steady {
    every i in first..first + 8 {
      4 * (ticks[i].end - ticks[i].start) == if i < first + 4 { half } else { beat - half }
    }
  }
}

// What's left of a beat that has already begun is straight, so the start is the same for any swing.
pub fn Timeline.new(take road: Road, tempo: Tempo, start: Int) -> Timeline {
  claim result.ticks.size == 1
    and result.ticks[0].start == start
    and result.ticks[0].tempo == tempo
    and result.ticks[0].road == old road
  claim result.ticks[0].road.phase.tick % 8 == 0 or result.ticks[0].swing == :straight

  Timeline { ticks: [Tick.of(road, start, tempo, :straight)] }
}

pub fn Timeline.newest(self) -> read Tick { @ticks[@ticks.size - 1] }

// Decides one more tick, from the street and the tempo as they're now written.
pub fn Timeline.extend(
  edit self,
  street: Street,
  tempo: Tempo,
  calls_red: Bool,
  coming: Street? = none,
) {
  // What has been booked is never changed.
  claim identical(@ticks[..@ticks.size - 1], (old @ticks)[..])
  claim @ticks[@ticks.size - 1].road
    == @ticks[@ticks.size - 2].road.next(street, calls_red, coming: coming)
  claim @ticks[@ticks.size - 1].tempo == tempo

  road = @newest().road.next(street, calls_red, coming: coming)
  tick = Tick.of(road, @newest().end, tempo, @newest().swing)
  @ticks.push(tick)
}

pub fn Timeline.forget_before(edit self, time: Int) {
  // It drops just the ticks that are over by then, but never the newest.
  spec before = old @ticks
  claim identical(@ticks[..], before[before.size - @ticks.size..])
  claim every i in 0..before.size - @ticks.size { before[i].end <= time }
  claim time < @ticks[0].end or @ticks.size == 1

  @ticks.remove_range(0, @position_at(time))
}

// The tick that's playing at this time, or else the nearest.
pub fn Timeline.at(self, time: Int) -> read Tick {
  spec oldest = @ticks[0]
  spec newest = @ticks[@ticks.size - 1]
  claim if oldest.start <= time < newest.end { result.start <= time < result.end }
  claim every tick in @ticks {
    if tick.start <= time < tick.end { result == tick }
  }

  claim if time < oldest.start { result == oldest }
  claim if time >= newest.end { result == newest }

  @ticks[@position_at(time)]
}

fn Timeline.position_at(self, time: Int) -> Int {
  @ticks.find_where(tick => time < tick.end) else (@ticks.size - 1)
}
