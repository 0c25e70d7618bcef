// A route, with the earlier ones that Undo brings back and the later ones that Redo does.
import ./code { decode_route, encode_route }
import ./route { Route }

const most_steps = 1000

// The routes are in the order that they were made, and `at` is the place of the present one.
pub type History { routes: List<Route>, at: Size }
  claim @at < @routes.size <= most_steps + 1

pub fn History.new(route: Route) -> History {
  claim result.route() == route and not result.can_undo() and not result.can_redo()

  History { routes: [route], at: 0 }
}

pub fn History.route(self) -> read Route { @routes[@at] }
pub fn History.can_undo(self) -> Bool { @at > 0 }
pub fn History.can_redo(self) -> Bool { @at + 1 < @routes.size }

pub fn History.step_to(edit self, route: Route) {
  spec before = old self
  claim @route() == route

  // A change that changes nothing is no step. Any other keeps the 1,000 before it, in their order.
  claim if route == before.route() { identical(self, before) }
  claim if route != before.route() {
    not @can_redo()
      and @at == min(before.at + 1, 1000)
      and every back in 0..@at { @routes[@at - 1 - back] == before.routes[before.at - back] }
  }

  if route == @route() { return }
  @routes.truncate(@at + 1)
  if @at == most_steps { _ = @routes.remove(0) }
  @routes.push(route)
  @at = @routes.size - 1
}

pub fn History.undo(edit self) {
  claim identical(@routes, old @routes) and @at == max(old @at - 1, 0)

  if @can_undo() { @at -= 1 }
}

pub fn History.redo(edit self) {
  claim identical(@routes, old @routes) and @at == min(old @at + 1, @routes.size - 1)

  if @can_redo() { @at += 1 }
}

// Whatever replaces a route, and however full its history is, one Undo brings it back.
pub proof fn no_change_loses_a_route(history: History, route: Route) {
  require route != history.route()
  claim undone_after(history, route) == history.route()
}

spec fn undone_after(history: History, route: Route) -> Route {
  var changed = history
  changed.step_to(route)
  changed.undo()
  changed.route()
}

// A line such as "2 of 5", which gives the place and the count, and then a line for each route.
pub fn History.text(self) -> Text {
  "{@at} of {@routes.size}\n{@routes.map(encode_route).join("\n")}"
}

pub fn History.from_text(text: Str) -> History? {
  claim never panics

  lines = text.lines()
  (place, some(count)) = (try lines.first()).cut_text(" of ") else return none
  at = try Size.of(try place.to_int())
  var routes = List<Route>()
  for line in lines[1..] { routes.push(try decode_route(line)) }
  if count.to_int() != routes.size or not (at < routes.size <= most_steps + 1) { return none }
  History { routes, at }
}
