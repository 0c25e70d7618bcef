// A street is what one leg of the route plays.
import ./music { Scale, Sign, Voice }
import ./units { Dash, LaneNumber, dash_count, lane_count }
import ./vehicles { Vehicle }

// How long the light lets traffic through.
pub table GreenTime | label: Str         | bars: Int? {
  brief             | "4 bars"           | 4
  short             | "8 bars"           | 8
  long              | "16 bars"          | 16
  held              | "Until I call red" | none
}

// The share of each beat that its first half takes.
pub table Swing | label: Str       | percent: Int {
  straight      | "Straight (50%)" | 50
  slight        | "55%"            | 55
  lazy          | "60%"            | 60
  shuffle       | "66%"            | 66
  hard          | "75%"            | 75
}

pub data Lane { vehicle: Vehicle = :cart, walnuts: [Bool; dash_count] = [false; dash_count] }

pub data Street {
  lanes: [Lane; lane_count] = [Lane {}; lane_count],
  signs: [Sign; dash_count] = [Sign.lantern; dash_count],
  scale: Scale = :midnight,
  swing: Swing = :straight,
  green_time: GreenTime = :short,
}

pub fn voice_of(lane: LaneNumber) -> Voice { Voice.all[lane] }

// Makes a lane from a row such as "o...o...", which has an "o" for each walnut.
pub fn Lane.of(vehicle: Vehicle, row: Str) -> Lane {
  var lane = Lane { vehicle }
  for dash in 0..min(row.size, dash_count) { lane.walnuts[dash] = row[dash] == 'o' }
  lane
}

pub fn Street.has_walnut(self, lane: LaneNumber, dash: Dash) -> Bool { @lanes[lane].walnuts[dash] }

pub fn Street.vehicles(self) -> [Vehicle; lane_count] {
  var vehicles = [Vehicle.closed; lane_count]
  for lane in 0..lane_count { vehicles[lane] = @lanes[lane].vehicle }
  vehicles
}

pub fn Street.is_bare(self) -> Bool { not @lanes.any(lane => lane.walnuts.has(true)) }

pub fn Street.toggle_walnut(edit self, lane: LaneNumber, dash: Dash) {
  claim every l in 0..lane_count {
    every d in 0..dash_count {
      (@has_walnut(l, d) != (old self).has_walnut(l, d)) == (l == lane and d == dash)
    }
  }

  @lanes[lane].walnuts[dash] = not @lanes[lane].walnuts[dash]
}

pub fn Street.sweep(edit self) {
  for edit lane in @lanes { lane.walnuts = [false; dash_count] }
}
