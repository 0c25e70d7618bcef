import ./sample_routes { Change, apply, opening_street, seeded_route }
import ./street { Street }

test "the captions tell the story of one change of the lights" {
  street = Street { ..opening_street(), green_time: :brief }
  var road = Road.starting(street), story = List<Text>()
  for _ in 0..270 {
    if story.last() != caption_of(road) { story.push(caption_of(road)) }
    road = road.next(street, false)
  }

  expect story == [
    "Red. The engines are revving.",
    "Hop clear!",
    "Green, bar 1 of 4.",
    "Green, bar 2 of 4.",
    "Green, bar 3 of 4.",
    "Amber. The last wheels roll through.",
    "Red. The crows peck out your pattern.",
    "Red. The crows lay fresh walnuts.",
    "Red. The engines are revving.",
    "Hop clear!",
    "Green, bar 1 of 4.",
  ]
}

test "a change is named if it's to a street that isn't on show, and not if it's to legs or tempo" {
  (change, words) = each(
    (Change.reseed(1, 9), "street B"),
    (Change.reseed(2, 9), ""),
    (Change.add_copy(0), "street D"),
    (Change.remove(3), "street C"),
    (Change.remove(2), ""),
    (Change.add_leg(1), ""),
    (Change.move(1, 3), ""),
    (Change.tempo(99), ""),
  )
  var route = seeded_route("ABAC")
  apply(edit route, change)
  expect (changes_out_of_sight(seeded_route("ABAC"), route, :a) else "") == words
  expect (changes_out_of_sight(route, seeded_route("ABAC"), :a) else "") == words
}

expect changes_out_of_sight(seeded_route("ABCD"), seeded_route("A"), :a) == "streets B, C and D"
