import ./sample_routes { route_of, spelling }
import ./seeds { seeded_street }

test "a copy takes the first free letter, and a street goes with its last leg" {
  var route = route_of("ABAC")
  route.remove_leg(route.legs[0])
  expect spelling(route) == "BAC" and route.letters() == [:a, :b, :c]
  route.remove_leg(route.legs[0])
  expect spelling(route) == "AC" and route.letters() == [:a, :c]
  expect route.add_copy(:c) == Leg { letter: :b }
  expect spelling(route) == "ACB" and route.street(:b) == route.street(:c)
}

test "the only leg can't be removed" {
  var route = route_of("A")
  route.remove_leg(route.legs[0])
  expect route == route_of("A")
}

test "six streets leave no room for a copy, and sixteen legs none for a leg" {
  var route = route_of("ABCDEF")
  expect route.add_copy(:a) is none
  for _ in 0..10 { expect route.add_leg(:a) is not none }
  expect route.add_leg(:a) is none and spelling(route) == "ABCDEFAAAAAAAAAA"
  route = route_of("A".repeat(16))
  expect route.add_copy(:a) is none
}

test "a leg moves earlier or later, and the rest keep their order" {
  (from, to, expected) = each((0, 2, "BCAD"), (3, 0, "DABC"), (1, 1, "ABCD"), (1, 9, "ACDB"))
  var route = route_of("ABCD")
  route.move_leg(route.legs[from], to)
  expect spelling(route) == expected
}

test "a new street brings its tempo only if there's no other street" {
  (legs, tempo) = each(("A", 99), ("AA", 99), ("AB", 120))
  var route = route_of(legs)
  route.set_street(:a, Street { ..seeded_street(7), tempo: 99 })
  expect route.tempo == tempo and route.street(:a) == Street { ..seeded_street(7), tempo }
}
