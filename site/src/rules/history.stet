// A street, with the earlier ones that Undo brings back and the later ones that Redo does.
import ./code { decode, encode }
import ./street { Street }

const most_steps = 1000

// The streets are in the order that they were made, and `at` is the place of the present one.
pub type History { streets: List<Street>, at: Size }
  claim @at < @streets.size <= most_steps + 1

pub fn History.new(street: Street) -> History {
  claim result.street() == street and not result.can_undo() and not result.can_redo()

  History { streets: [street], at: 0 }
}

pub fn History.street(self) -> read Street { @streets[@at] }
pub fn History.can_undo(self) -> Bool { @at > 0 }
pub fn History.can_redo(self) -> Bool { @at + 1 < @streets.size }

pub fn History.step_to(edit self, street: Street) {
  spec before = old self
  claim @street() == street

  // A change that changes nothing is no step. Any other keeps the 1,000 before it, in their order.
  claim if street == before.street() { identical(self, before) }
  claim if street != before.street() {
    not @can_redo()
      and @at == min(before.at + 1, 1000)
      and every back in 0..@at { @streets[@at - 1 - back] == before.streets[before.at - back] }
  }

  if street == @street() { return }
  @streets.truncate(@at + 1)
  if @at == most_steps { _ = @streets.remove(0) }
  @streets.push(street)
  @at = @streets.size - 1
}

pub fn History.undo(edit self) {
  claim identical(@streets, old @streets) and @at == max(old @at - 1, 0)

  if @can_undo() { @at -= 1 }
}

pub fn History.redo(edit self) {
  claim identical(@streets, old @streets) and @at == min(old @at + 1, @streets.size - 1)

  if @can_redo() { @at += 1 }
}

// Whatever replaces a street, and however full its history is, one Undo brings it back.
pub proof fn no_change_loses_a_street(history: History, street: Street) {
  require street != history.street()
  claim undone_after(history, street) == history.street()
}

spec fn undone_after(history: History, street: Street) -> Street {
  var changed = history
  changed.step_to(street)
  changed.undo()
  changed.street()
}

// A line such as "2 of 5", which gives the place and the count, and then a line for each street.
pub fn History.text(self) -> Text {
  "{@at} of {@streets.size}\n{@streets.map(encode).join("\n")}"
}

pub fn History.from_text(text: Str) -> History? {
  claim never panics

  lines = text.lines()
  (place, some(count)) = (try lines.first()).cut_text(" of ") else return none
  at = try Size.of(try place.to_int())
  var streets = List<Street>()
  for line in lines[1..] { streets.push(try decode(line)) }
  if count.to_int() != streets.size or not (at < streets.size <= most_steps + 1) { return none }
  History { streets, at }
}
