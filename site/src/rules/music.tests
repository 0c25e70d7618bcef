fn names(scale: Scale) -> Text { Sign.all.map(sign => scale.note_of(sign).name()).join(" ") }

test "each scale gives the signs its own notes" {
  expect names(:midnight) == "E4 G4 A4 C5 D5 E5 G5 A5"
  expect names(:festival) == "D4 E4 G4 A4 B4 D5 E5 G5"
  expect names(:hirajoshi) == "E4 F4 A4 B4 C5 E5 F5 A5"
  expect names(:ryukyu) == "E4 F4 G4 B4 C5 E5 F5 G5"
  expect names(:kumoi) == "D4 E4 F4 A4 B4 D5 E5 F5"
}

test "the minor scale opens on an A minor seventh, and comes back to it" {
  expect Scale.midnight.root(each(0, 4)).name() == "A1"
  expect Scale.midnight.chord(0).map(note => note.name()).join(" ") == "A3 C4 E4 G3"
}

test "notes are counted in semitones on both sides of middle C" {
  expect [-16, -1, 0, 5, 7].map(key => Note { key }.semitones()) == [-27, -1, 0, 9, 12]
}
