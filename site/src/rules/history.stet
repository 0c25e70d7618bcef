// A route, with the earlier ones that Undo brings back and the later ones that Redo does.
import ./code { decode_route, encode_route }
import ./route { Route }

const most_steps = 1000

// A route keeps its line of text, since the music can't wait while a thousand are written or read.
data Step { route: Route, line: Text }

fn Step.new(route: Route) -> Step { Step { route, line: encode_route(route) } }

// The steps are in the order that they were made, and `at` is the place of the present one.
pub type History { steps: List<Step>, at: Size }
  claim @at < @steps.size <= most_steps + 1

pub fn History.new(route: Route) -> History {
  claim result.route() == route and not result.can_undo() and not result.can_redo()

  History { steps: [Step(route)], at: 0 }
}

pub fn History.route(self) -> read Route { @steps[@at].route }
pub fn History.can_undo(self) -> Bool { @at > 0 }
pub fn History.can_redo(self) -> Bool { @at + 1 < @steps.size }

pub fn History.step_to(edit self, route: Route) {
  spec before = old self
  claim @route() == route

  // A change that changes nothing is no step. Any other keeps the 1,000 before it, in their order.
  claim if route == before.route() { identical(self, before) }
  claim if route != before.route() {
    not @can_redo()
      and @at == min(before.at + 1, 1000)
      and every back in 0..@at { @steps[@at - 1 - back] == before.steps[before.at - back] }
  }

  if route == @route() { return }
  @steps.truncate(@at + 1)
  if @at == most_steps { _ = @steps.remove(0) }
  @steps.push(Step(route))
  @at = @steps.size - 1
}

pub fn History.undo(edit self) {
  claim identical(@steps, old @steps) and @at == max(old @at - 1, 0)

  if @can_undo() { @at -= 1 }
}

pub fn History.redo(edit self) {
  claim identical(@steps, old @steps) and @at == min(old @at + 1, @steps.size - 1)

  if @can_redo() { @at += 1 }
}

// Whatever replaces a route, and however full its history is, one Undo brings it back.
pub proof fn no_change_loses_a_route(history: History, route: Route) {
  require route != history.route()
  claim undone_after(history, route) == some(history.route())
}

fn undone_after(history: History, route: Route) -> Route? {
  var changed = history
  changed.step_to(route)
  changed.undo()
  changed.route()
}

// A line such as "2 of 5", which gives the place and the count, and then a line for each route.
pub fn History.text(self) -> Text {
  "{@at} of {@steps.size}\n{@steps.map(step => step.line).join("\n")}"
}

// The lines that are also in `known` don't have to be read again.
pub fn History.from_text(text: Str, known: read History? = none) -> History? {
  claim never panics

  lines = text.lines()
  (place, some(count)) = (try lines.first()).cut_text(" of ") else return none
  at = try Size.of(try place.to_int())
  var known_steps = Map<Text, Step>(), steps = List<Step>()
  if known is some(history) {
    known_steps = Map.of(history.steps, step => (step.line, step))
  }

  for line in lines[1..] {
    steps.push(known_steps.get(line) else Step { route: try decode_route(line), line })
  }

  if count.to_int() != steps.size or not (at < steps.size <= most_steps + 1) { return none }
  History { steps, at }
}
