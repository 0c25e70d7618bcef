import ./sample_routes { seeded_route, spelling }
import ./seeds { seeded_street }

test "a copy takes the first free letter, and a street goes with its last leg" {
  var route = seeded_route("ABAC")
  route.remove_leg(route.legs[0])
  expect spelling(route) == "BAC" and route.letters() == [:a, :b, :c]
  route.remove_leg(route.legs[0])
  expect spelling(route) == "AC" and route.letters() == [:a, :c]
  expect route.add_copy(:c) == Leg { letter: :b }
  expect spelling(route) == "ACB" and route.street(:b) == route.street(:c)
}

test "the only leg can't be removed" {
  var route = seeded_route("A")
  route.remove_leg(route.legs[0])
  expect route == seeded_route("A")
}

test "six streets leave no room for a copy, and sixteen legs none for a leg" {
  var route = seeded_route("ABCDEF")
  expect route.add_copy(:a) is none
  for _ in 0..10 { expect route.add_leg(:a) is not none }
  expect route.add_leg(:a) is none and spelling(route) == "ABCDEFAAAAAAAAAA"
  route = seeded_route("A".repeat(16))
  expect route.add_copy(:a) is none
}

test "a leg moves earlier or later, and the rest keep their order" {
  (from, to, expected) = each((0, 2, "BCAD"), (3, 0, "DABC"), (1, 1, "ABCD"), (1, 9, "ACDB"))
  var route = seeded_route("ABCD")
  route.move_leg(route.legs[from], to)
  expect spelling(route) == expected
}

test "a new street brings its tempo only if there's no other street" {
  (legs, tempo) = each(("A", 99), ("AA", 99), ("AB", 120))
  var route = seeded_route(legs)
  (street, _) = seeded_street(7)
  route.renew_street(:a, street, 99)
  expect route.tempo == tempo and route.street(:a) == street
}
