// The voices, the signs and the scales. Every scale keeps to the piano's white keys, so a note is
// the number of a white key, with middle C at 0.

// One voice for each lane, from the top of the picture down.
pub table Voice | label: Str {
  hat           | "Hi-hat"
  clap          | "Clap"
  taiko         | "Taiko"
  chord         | "Chord"
  bass          | "Bass"
  kick          | "Kick"
}

// A sign stands over each dash. They're listed from the lowest note to the highest.
pub table Sign | label: Str {
  noodles      | "Noodles"
  fish         | "Fish"
  lantern      | "Lantern"
  cocktail     | "Cocktail"
  umbrella     | "Umbrella"
  cat          | "Cat"
  heart        | "Heart"
  moon         | "Moon"
}

pub table Scale | label: Str {
  midnight      | "Midnight minor"
  festival      | "Festival major"
  hirajoshi     | "Rainy hirajoshi"
  ryukyu        | "Island ryukyu"
  kumoi         | "Cloudy kumoi"
}

pub data Note { key: Int }

const keys_per_octave = 7
const letters = ["C", "D", "E", "F", "G", "A", "B"]
const semitones_above_c = [0, 2, 4, 5, 7, 9, 11]

pub fn Note.letter(self) -> Str { letters[@key.floor_mod(keys_per_octave)] }

// The usual name, such as "C4" for middle C.
pub fn Note.name(self) -> Text { "{@letter()}{@key.floor_div(keys_per_octave) + 4}" }

// How many semitones it is above middle C.
pub fn Note.semitones(self) -> Int {
  12 * @key.floor_div(keys_per_octave) + semitones_above_c[@key.floor_mod(keys_per_octave)]
}

fn Scale.keys(self) -> List<Int> {
  match self {
    :midnight => [2, 4, 5, 7, 8]
    :festival => [1, 2, 4, 5, 6]
    :hirajoshi => [2, 3, 5, 6, 7]
    :ryukyu => [2, 3, 4, 6, 7]
    :kumoi => [1, 2, 3, 5, 6]
  }
}

pub fn Scale.note_of(self, sign: Sign) -> Note {
  keys = @keys()
  Note { key: keys[Int(sign) % keys.size] + keys_per_octave * (Int(sign) / keys.size) }
}

// The bass note of a chord. Each scale has four chords, which go round for as long as it's green.
pub fn Scale.root(self, chord: Size) -> Note {
  roots = match self {
    :midnight => [-16, -18, -13, -17]
    :festival => [-14, -16, -13, -17]
    :hirajoshi => [-16, -18, -13, -12]
    :ryukyu => [-14, -18, -12, -17]
    :kumoi => [-13, -17, -13, -16]
  }

  Note { key: roots[chord % roots.size] }
}

// The seventh chord on that root, folded into one octave so that the chords move smoothly.
pub fn Scale.chord(self, chord: Size) -> List<Note> {
  lowest = -3
  root = @root(chord).key
  [0, 2, 4, 6].map(step => Note { key: lowest + (root + step - lowest).floor_mod(keys_per_octave) })
}
