// A vehicle is a rhythm. Each axle reaches a walnut as many ticks after the first as it is strides
// behind it.
import ./units { stride, ticks_per_beat }

pub table Vehicle | label: Str    | rhythm: Str {
  cart            | "Noodle cart" | "One clean hit"
  scooter         | "Scooter"     | "A quick double click"
  bubble_car      | "Bubble car"  | "Again half a beat later"
  taxi            | "Taxi"        | "A skip off the beat"
  van             | "Van"         | "Again on the next beat"
  bus             | "Bus"         | "Answers two beats later"
  truck           | "Long truck"  | "A drum roll"
  closed          | "Lane closed" | "Left to the crows"
}

// How far the body may reach ahead of the first axle, and behind the last.
pub const overhang = 2 * stride
pub const longest_wheelbase = 3 * ticks_per_beat

// How many strides each axle is behind the first.
pub fn Vehicle.axles(self) -> List<Int> {
  claim every lag in result { 0 <= lag <= longest_wheelbase }
  claim every i in 1..result.size { result[i - 1] < result[i] }

  match self {
    :cart => [0]
    :scooter => [0, 2]
    :bubble_car => [0, 4]
    :taxi => [0, 6]
    :van => [0, 8]
    :bus => [0, 16]
    :truck => [0, 4, 8, 12, 14, 16, 18, 20, 21, 22, 23, 24]
    :closed => []
  }
}

pub fn Vehicle.wheelbase(self) -> Int {
  claim 0 <= result <= longest_wheelbase

  // The claims about crows and about sight measure a vehicle by this, so no axle is left out of it.
  claim every lag in @axles() { lag <= result }

  @axles().last() else 0
}

// One of a vehicle's axles, counted from 0 at the front.
pub data Axle { vehicle: Vehicle, number: Size } where number < vehicle.axles().size
