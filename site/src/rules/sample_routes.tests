// Routes for the tests.
import ./route { Letter, Route }
import ./seeds { opening_route, seeded_street }
import ./street { Lane, Street, Swing }
import ./units { Tempo }

pub fn opening_street() -> Street { only_street(opening_route()) }

// What New street makes of a route of A alone.
pub fn route_from_seed(seed: Int) -> Route {
  (street, tempo) = seeded_street(seed)
  Route(street, tempo)
}

// These three are easy to tell apart by ear. Each has one open lane, hums one note, and has a green
// of four bars.
pub fn two_kicks() -> Street {
  var street = Street {
    lanes: [Lane { vehicle: :closed }; 6],
    signs: [:noodles; 16],
    green_time: :brief,
  }

  street.lanes[5] = Lane.of(:cart, "o.......o")
  street
}

pub fn double_clap() -> Street {
  var street = Street { ..two_kicks(), signs: [:lantern; 16], scale: :festival }
  street.lanes[5] = Lane { vehicle: :closed }
  street.lanes[1] = Lane.of(:scooter, "....o")
  street
}

pub fn late_kicks() -> Street {
  var street = two_kicks()
  street.lanes[5] = Lane.of(:cart, "..o.......o")
  street
}

// A cart with a kick on each of the first four steps, which shows a swing plainly.
pub fn four_kicks(swing: Swing) -> Street {
  var street = Street { ..two_kicks(), swing }
  street.lanes[5] = Lane.of(:cart, "oooo")
  street
}

// The route with these legs, such as "ABAC", in which each letter first comes in its turn. It's at
// 120 beats a minute.
pub fn route_with_streets(legs: Str, streets: [Street]) -> Route {
  var route = Route(streets[0], 120)
  for byte in legs.bytes[1..] {
    letter = Letter.all[byte - 'A']
    if route.add_leg(letter) is none {
      expect route.add_copy(:a)?.letter == letter
      route.set_street(letter, streets[Int(letter)])
    }
  }

  route
}

// Its streets are the three sparse ones above, so a test can list every sound that it makes.
pub fn sparse_route(legs: Str) -> Route {
  route_with_streets(legs, [two_kicks(), double_clap(), late_kicks()])
}

// Its streets, up to six, are as busy as New street makes them.
pub fn seeded_route(legs: Str) -> Route {
  route_with_streets(legs, List.filled_by(6, seed => seeded_street(seed).0))
}

pub fn only_street(route: Route) -> Street {
  expect route.legs.size == 1
  route.street_of(route.legs[0])
}

pub fn spelling(route: Route) -> Text { route.legs.map(leg => leg.letter.label).join("") }

// A leg is given by its place, which wraps round.
pub type Change =
  | add_leg(of: u8)
  | add_copy(of: u8)
  | move(from: u8, to: u8)
  | remove(at: u8)
  | reseed(at: u8, seed: u8)
  | swing(at: u8, swing: Swing)
  | tempo(Tempo)

pub fn apply(edit route: Route, change: Change) {
  legs = copy route.legs
  match change {
    :add_leg(of) => _ = route.add_leg(legs[of % legs.size].letter)
    :add_copy(of) => _ = route.add_copy(legs[of % legs.size].letter)
    :move(from, to) => route.move_leg(legs[from % legs.size], to % legs.size)
    :remove(at) => route.remove_leg(legs[at % legs.size])
    :reseed(at, seed) => {
      (street, tempo) = seeded_street(seed)
      route.renew_street(legs[at % legs.size].letter, street, tempo)
    }
    :swing(at, swing) => {
      leg = legs[at % legs.size]
      route.set_street(leg.letter, Street { ..route.street_of(leg), swing })
    }
    :tempo(tempo) => route.set_tempo(tempo)
  }
}

pub fn route_after(changes: [Change]) -> Route {
  var route = seeded_route("A")
  for change in changes { apply(edit route, change) }
  route
}
