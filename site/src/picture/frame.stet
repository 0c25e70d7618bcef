// All that one frame of the picture is drawn from.
import ../rules/road { Road, Strike }
import ../rules/timeline { Timeline, second }
import ../rules/units { ticks_per_beat }

// How long a strike goes on showing.
pub const afterglow = second * 7 / 10

// A strike that has been heard. Its age runs from 0 to 1 over the afterglow.
pub data Flash { strike: Strike, age: F64 }

pub data Frame {
  road: Road,
  // How much of the tick has gone by, from 0 to 1.
  progress: F64,
  flashes: List<Flash>,
  // These two only move the scenery. One counts through the bar, and the other is the page's clock.
  beats: F64,
  seconds: F64,
}

pub fn Frame.of(timeline: Timeline, time: Int, seconds: F64) -> Frame {
  // The picture is of the tick that holds this time.
  claim every tick in timeline.ticks {
    if tick.start <= time < tick.end {
      result.road == tick.road and identical(result.progress, tick.progress(time))
    }
  }

  // A walnut shows only its latest strike, or a road full of trucks would be too slow to draw.
  var flashes = Map<(Int, Int), Flash>()
  for tick in timeline.ticks {
    age = F64(time - tick.start) / F64(afterglow)
    if 0.0 <= age < 1.0 {
      for strike in tick.strikes { flashes[(strike.lane, strike.dash)] = Flash { strike, age } }
    }
  }

  playing = timeline.at(time)
  progress = playing.progress(time)
  beats = (F64(playing.road.phase.tick) + progress) / F64(ticks_per_beat)
  Frame { road: playing.road, progress, flashes: flashes.values(), beats, seconds }
}

// Holds the scenery still, so that only the score moves.
pub fn Frame.calm(edit self) {
  @beats = 0.0
  @seconds = 0.0
}

pub fn Flash.brightness(self) -> F64 {
  (1.0 - @age).powi(3) * (if @strike.touch is :crack(_) { 1.0 } else { 0.45 })
}
