import ../rules/street { Lane, Street }

test "a crack flashes from the moment that it's heard, though it was booked before" {
  var street = Street {}
  street.lanes[0] = Lane.of(:cart, "o")
  var timeline = Timeline(Road.starting(street), 120, 0)
  for _ in 0..30 { timeline.extend(street, 120, false) }

  // The downbeat is ten ticks after the start.
  counts =
    [624_999, 625_000, 1_324_999, 1_325_000].map(time => Frame.of(timeline, time, 0.0).flashes.size)
  expect counts == [0, 1, 1, 0]
}
