// The traffic light, which is also the form of the music. A lap of the street takes two bars. Green
// lasts for a number of laps, and red for four bars.
import ./units { ticks_per_bar, ticks_per_beat, ticks_per_dash }

pub type Bar =
  | pulling_away  // The first half of the first lap.
  | entering      // The first half of any later lap, while the traffic ahead is still leaving.
  | crossing      // The second half of a lap.
  | braking       // The second half of the last lap, when the next traffic pulls up at the line.
  | pecking_near
  | pecking_far
  | laying
  | revving
  | waiting  // The music is stopped, and the light stays red.

pub type BarTick = Int where 0 <= it < ticks_per_bar

pub data Phase { bar: Bar, tick: BarTick = 0 }

pub type Light = green | amber | red

pub const last_beat = ticks_per_bar - ticks_per_beat

// The stop line is one dash before the first, so green comes that long before the downbeat.
pub const go_tick = ticks_per_bar - ticks_per_dash

// By the red clock, the next leg is settled as the second bar begins, and the turn into its street
// comes as the third does.
pub const settle_time = ticks_per_bar
pub const turn_time = 2 * ticks_per_bar

// Only claims use these moments of the red clock. They're written out, so that the two above are
// checked against them.
pub const start_of_second_bar = 32
pub const start_of_third_bar = 64
pub const last_tick_of_red = 127

pub fn Phase.light(self) -> Light {
  match @bar {
    :pulling_away | :entering | :crossing => :green
    :braking => :amber
    :revving if @tick >= go_tick => :green
    :pecking_near | :pecking_far | :laying | :revving | :waiting => :red
  }
}

// The light can only decide to change halfway through a lap, while there's still room to brake.
table bar_after(bar: Bar, is_red_due: Bool) -> Bar {
  :pulling_away or :entering | false => :crossing
  :pulling_away or :entering | true  => :braking
  :crossing                  | _     => :entering
  :braking                   | _     => :pecking_near
  :pecking_near              | _     => :pecking_far
  :pecking_far               | _     => :laying
  :laying                    | _     => :revving
  :revving                   | _     => :pulling_away
  :waiting                   | _     => :waiting
}

pub fn Phase.next(self, is_red_due: Bool) -> Phase {
  // Every bar is whole, whenever red is called.
  claim result.tick == (@tick + 1) % ticks_per_bar

  if @tick + 1 < ticks_per_bar { return Phase { bar: @bar, tick: @tick + 1 } }
  Phase { bar: bar_after(@bar, is_red_due) }
}

// How many ticks ago the light turned red, which is negative while it's amber. It's none outside
// those five bars.
pub fn Phase.red_clock(self) -> Int? {
  bars = match @bar {
    :braking => -1
    :pecking_near => 0
    :pecking_far => 1
    :laying => 2
    :revving => 3
    :pulling_away | :entering | :crossing | :waiting => return none
  }

  bars * ticks_per_bar + @tick
}
