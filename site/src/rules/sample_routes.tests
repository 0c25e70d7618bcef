// Routes for the tests.
import ./route { Letter, Route }
import ./seeds { seeded_street }
import ./street { Street }

// The route with these legs, such as "ABAC", in which each letter first comes in its turn.
pub fn route_through(legs: Str, streets: [Street]) -> Route {
  var route = Route(streets[0])
  for byte in legs.bytes[1..] {
    letter = Letter.all[byte - 'A']
    if route.add_leg(letter) is none {
      expect route.add_copy(:a)?.letter == letter
      route.set_street(letter, streets[Int(letter)])
    }
  }

  route
}

pub fn route_of(legs: Str) -> Route {
  route_through(legs, List.filled_by(6, seed => Street { ..seeded_street(seed), tempo: 120 }))
}

pub fn spelling(route: Route) -> Text { route.legs.map(leg => leg.letter.label).join("") }
