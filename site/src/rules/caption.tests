import ./seeds { opening_street }
import ./street { Street }

test "the captions tell the story of one change of the lights" {
  street = Street { ..opening_street(), green_time: :brief }
  var road = Road.starting(street), story = List<Text>()
  for _ in 0..270 {
    if story.last() != caption_of(road) { story.push(caption_of(road)) }
    road = road.next(street, false)
  }

  expect story == [
    "Red. The engines are revving.",
    "Hop clear!",
    "Green, bar 1 of 4.",
    "Green, bar 2 of 4.",
    "Green, bar 3 of 4.",
    "Amber. The last wheels roll through.",
    "Red. The crows peck out your pattern.",
    "Red. The crows lay fresh walnuts.",
    "Red. The engines are revving.",
    "Hop clear!",
    "Green, bar 1 of 4.",
  ]
}
