import ./sample_routes { Change, apply, route_after }
import ./seeds { opening_route }
import ./street { Street }
import ./units { Tempo }

// Browsers keep this text, so it has to go on being read as it is.
const opening = "120.midnight.short.2535453225657643.scooter-aaaa.bus-0404.truck-0400"
  + ".taxi-0909.bubble_car-4929.van-1111"

const saved = "1 of 3\n99{opening[3..]}\n{opening}\n160{opening[3..]}"

test "a saved history has its streets in order, and its place among them" {
  history = History.from_text(saved) else panic("it wasn't read")
  expect history.steps.map(step => step.route.tempo) == [99, 120, 160]
  expect history.route() == opening_route() and history.text() == saved
}

test "any history is read back as it was" (
  first: (Street, Tempo),
  later: List<(Street, Tempo)>,
  undos: u8,
) {
  var history = History(Route(first.0, first.1))
  for (street, tempo) in later { history.step_to(Route(street, tempo)) }
  for _ in 0..undos { history.undo() }
  expect History.from_text(history.text()) == history
}

test "and so is one of longer routes" (first: List<Change>, later: List<Change>, undos: u8) {
  var route = route_after(first), history = History(route)
  for change in later {
    earlier = history
    apply(edit route, change)
    history.step_to(route)
    expect History.from_text(history.text(), known: earlier) == history
  }

  for _ in 0..undos { history.undo() }
  expect History.from_text(history.text()) == history
}

test "a history that's cut short is refused" {
  expect History.from_text(saved.first_bytes(each(0..saved.size))) is none
}

test "a history with a part that's damaged is refused" {
  (good, bad) = each(("1 of", "3 of"), ("1 of", "-1 of"), ("of 3", "of 2"), ("160", "161"))
  expect History.from_text(saved.replace(good, bad)) is none
  expect History.from_text(saved.replace(good, bad), known: History.from_text(saved)) is none
}

test "a history of 1,000 steps is read, and a longer one is refused" {
  count = each(1001, 1002)
  expect (History.from_text("0 of {count}{"\n{opening}".repeat(count)}") is none) == (count > 1001)
}
