import ./pieces { Leap, Limits, usual_ranges }

// A piece for voices with the usual ranges.
pub fn piece_of(melody: Str, allowed: Str, widest_leap: Leap = :fifth) -> Piece {
  limits = Limits { ranges: usual_ranges, chords: read_chords(allowed), widest_leap }
  Piece { melody: read_melody(melody), limits }
}

fn tidied(melody: Str) -> Text { write_melody(piece_of(melody, "C")) }

test "a bar or a new line ends a measure, and a dash repeats a note" {
  expect tidied("| G4 | C5, - B4\r\n- A4 G4 ||") == "G4 | C5 C5 B4 | B4 A4 G4"
}

test "a comma by itself isn't a measure" { expect tidied("C4, D4 |,\nE4") == "C4 D4 | E4" }

test "a no-break space, as in text that's pasted from a web page, separates notes and chords" {
  expect tidied("C4\u{a0}D4") == "C4 D4"
  expect write_chords(read_chords("C\u{a0}F")) == "C F"
}

test "a mistake in a melody is placed by its measure and beat" {
  expect read_melody("C4 D4 | E4 F4 H4") fails e
    and e.message.starts_with("Measure 2, beat 3: “H4” isn't a note")
  expect read_melody("- C4") fails e and e.message.starts_with("Measure 1, beat 1:")
}

test "a melody has 1 to 16 measures, of up to 6 beats" {
  expect read_melody("C4 - - - - - |".repeat(16)).size == 16
  expect read_melody(each(" | ", "C4 |".repeat(17))) fails e
    and e.message == "Enter a melody of 1 to 16 measures."
  expect read_melody("C4 | C4 - - - - - -") fails e
    and e.message.starts_with("Measure 2 has more than 6 beats.")
}

test "chords are listed once each" {
  expect write_chords(read_chords("F, Bb C7 F")) == "F B♭ C7"
  expect read_chords("C X") fails e and e.message.starts_with("“X” isn't a chord")
  expect read_chords("") fails e and e.message == "Allow 1 to 16 chords."
}

test "a melody is spelled as its chords are" {
  expect write_melody(piece_of("G#4", "Fm")) == "A♭4"
  expect write_melody(piece_of("Ab4", "E")) == "G♯4"
}

test "a piece that's written out reads back the same" (piece: Piece) {
  expect read_melody(write_melody(piece)) == piece.melody
}

table Gap  | written: Str {
  space    | " "
  tab      | "\t"
  comma    | ","
  no_break | "\u{a0}"
  thin     | "\u{2009}"
  wide     | "\u{3000}"
}

test "any melody is read as it's meant, with any gaps, bars and dashes" (
  melody: Melody,
  first: Gap,
  second: Gap?,
) {
  (gap, bar) = ("{first.written}{second?.written else ""}", each("|", "\n", "\r\n", "||"))
  var text = copy gap, last: Pitch? = none
  for measure in melody {
    for note in measure {
      text += if note == last { "-{gap}" } else { "{pitches.name(note)}{gap}" }
      last = note
    }

    text += "{bar}{gap}"
  }

  expect read_melody(text) == melody
}

test "just the chords that are listed are allowed, with any gaps" (listed: Chords, gap: Gap) {
  allowed = read_chords(listed.map(chord => chord.name()).join(gap.written))
  expect listed.all(chord => allowed.count(it => it == chord) == 1)
  expect allowed.all(chord => listed.has(chord))
}

test "no text makes the readers panic" (text: Text) {
  _ = read_melody(text) catch _ {}
  _ = read_chords(text) catch _ {}
}
