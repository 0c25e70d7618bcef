// A route is the song that someone has written: all that's saved, shared and undone. It's a row of
// legs, and each leg names a street.
import ./street { Street }
import ./units { Tempo }

pub const most_legs = 16
pub const most_streets = 6

pub table Letter | label: Str {
  a              | "A"
  b              | "B"
  c              | "C"
  d              | "D"
  e              | "E"
  f              | "F"
}

// The number tells one street's legs apart. It stays with a leg wherever that's moved, so a tab can
// find its own leg again after any change.
pub data Leg { letter: Letter, number: LegNumber = 0 }
pub type LegNumber = Int where 0 <= it < most_legs

pub type Route {
  pub readonly legs: List<Leg>,
  pub readonly tempo: Tempo,
  pub readonly streets: [Street?; most_streets],
}
  claim 1 <= @legs.size <= 16 and are_distinct(@legs)
  // Every leg has its street, and no street is kept without a leg.
  claim every letter: Letter { (@street(letter) is not none) == names(@legs, letter) }

fn names(legs: [Leg], letter: Letter) -> Bool { legs.any(leg => leg.letter == letter) }

fn are_distinct(legs: [Leg]) -> Bool {
  for later in 0..legs.size {
    if legs[..later].has(legs[later]) { return false }
  }

  true
}

// The route of A alone.
pub fn Route.new(street: Street, tempo: Tempo) -> Route {
  claim result.legs == [Leg { letter: :a }] and result.street(:a) == street
  claim result.tempo == tempo

  Route { legs: [Leg { letter: :a }], tempo, streets: [street, none, none, none, none, none] }
}

// It's none unless the parts make a route.
pub fn Route.of(
  take legs: List<Leg>,
  tempo: Tempo,
  take streets: [Street?; most_streets],
) -> Route? {
  claim never panics

  if not (1 <= legs.size <= most_legs and are_distinct(legs)) { return none }
  for letter in Letter.all {
    if (streets[Int(letter)] is not none) != names(legs, letter) { return none }
  }

  Route { legs, tempo, streets }
}

pub fn Route.street(self, letter: Letter) -> read Street? { @streets[Int(letter)] }

pub fn Route.street_of(self, leg: Leg) -> Street {
  require @legs.has(leg)
  claim @street(leg.letter) == result

  @street(leg.letter) else panic("every leg has its street")
}

pub fn Route.place_of(self, leg: Leg) -> Size {
  require @legs.has(leg)

  @legs.find(leg) else panic("the leg is in the route")
}

pub fn Route.letters(self) -> List<Letter> { Letter.all.filter(it => @street(it) is not none) }
pub fn Route.free_letter(self) -> Letter? { Letter.all.first_where(it => @street(it) is none) }
pub fn Route.has_room(self) -> Bool { @legs.size < most_legs }

// What the page calls it.
pub fn Route.noun(self) -> Str {
  if @legs.size == 1 { "street" } else { "route" }
}

pub fn Route.set_tempo(edit self, tempo: Tempo) {
  claim @tempo == tempo and @legs == old @legs and @streets == old @streets

  @tempo = tempo
}

// Replaces a street in all of its legs.
pub fn Route.set_street(edit self, letter: Letter, street: Street) {
  spec before = old self
  claim @legs == before.legs and @tempo == before.tempo
  claim if before.street(letter) is not none { @street(letter) == street }
  claim every other: Letter { other == letter or @street(other) == before.street(other) }

  if @street(letter) is not none { @streets[Int(letter)] = street }
}

// This is New street. It keeps the old swing, and brings its tempo only if there's no other street.
pub fn Route.renew_street(edit self, letter: Letter, street: Street, tempo: Tempo) {
  spec before = old self
  claim @legs == before.legs
  claim if before.street(letter) is some(replaced) {
    @street(letter) == Street { ..street, swing: replaced.swing }
  }

  claim every other: Letter { other == letter or @street(other) == before.street(other) }
  claim @tempo == if @legs.all(leg => leg.letter == letter) { tempo } else { before.tempo }

  swing = @street(letter)?.swing else return
  @set_street(letter, Street { ..street, swing })
  if @legs.all(leg => leg.letter == letter) { @tempo = tempo }
}

// Adds one more leg of a street that's already there, and returns it.
pub fn Route.add_leg(edit self, letter: Letter) -> Leg? {
  spec before = old self
  claim (result is not none) == (before.legs.size < 16 and before.street(letter) is not none)
  claim if result is some(leg) { leg.letter == letter and @legs == before.legs + [leg] }
  claim if result is none { @legs == before.legs }
  claim @streets == before.streets and @tempo == before.tempo

  if not @has_room() or @street(letter) is none { return none }
  for number in 0..most_legs {
    leg = Leg { letter, number }
    if @legs.has(leg) { continue }
    @legs.push(leg)
    return leg
  }

  panic("fifteen legs can't have sixteen numbers")
}

// Adds a leg of a new street that's a copy of this one, and returns it.
pub fn Route.add_copy(edit self, original: Letter) -> Leg? {
  spec before = old self
  claim (result is not none)
    == (before.legs.size < 16
      and before.street(original) is not none
      and any letter: Letter { before.street(letter) is none })
  claim if result is some(leg) {
    @legs == before.legs + [leg]
      and before.street(leg.letter) is none
      and @street(leg.letter) == before.street(original)
      and every other: Letter {
        (other == leg.letter or @street(other) == before.street(other))
          and (Int(other) >= Int(leg.letter) or before.street(other) is not none)
      }
  }

  claim if result is none { identical(self, before) }

  if not @has_room() or @street(original) is none { return none }
  leg = Leg { letter: try @free_letter() }
  @streets[Int(leg.letter)] = @street(original)
  @legs.push(leg)
  leg
}

// Puts a leg at this place in the row, or at its end if the row has become shorter than that.
pub fn Route.move_leg(edit self, leg: Leg, place: Size) {
  spec before = old self
  claim is_permutation(@legs, before.legs) and @streets == before.streets and @tempo == before.tempo
  claim if before.legs.has(leg) { @legs[min(place, @legs.size - 1)] == leg }
  claim @legs.filter(it => it != leg) == before.legs.filter(it => it != leg)

  from = @legs.find(leg) else return
  _ = @legs.remove(from)
  prove @legs.filter(it => it != leg) == before.legs.filter(it => it != leg)
  @legs.insert(min(place, @legs.size), leg)
}

pub fn Route.remove_leg(edit self, leg: Leg) {
  spec before = old self
  claim @legs
    == if before.legs.size == 1 { before.legs } else { before.legs.filter(it => it != leg) }

  // No street is lost or altered while a leg still names it.
  claim every kept in @legs { @street(kept.letter) == before.street(kept.letter) }

  if @legs.size == 1 { return }
  @legs.retain(it => it != leg)
  if not names(@legs, leg.letter) { @streets[Int(leg.letter)] = none }
}
