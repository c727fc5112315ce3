import ./pieces { Leap, Limits, Stricter, usual_ranges }

// A piece as it would be started now, for voices with the usual ranges.
pub fn piece_of(
  melody: Str,
  allowed: Str,
  widest_leap: Leap = :fifth,
  stricter: Stricter = Stricter {},
) -> Piece {
  limits = Limits {
    ranges: usual_ranges,
    chords: read_chords(allowed),
    widest_leap,
    stricter,
    no_awkward_leaps: true,
  }

  tune = read_tune(melody)
  Piece { melody: tune.melody, limits, set_chords: tune.set_chords }
}

pub const all_three = Stricter {
  no_parallel_octaves: true,
  close_spacing: true,
  no_six_fours: true,
}

fn tidied(melody: Str) -> Text { write_melody(piece_of(melody, "C")) }

test "a bar or a new line ends a measure, and a dash repeats a note" {
  expect tidied("| G4 | C5, - B4\r\n- A4 G4 ||") == "G4 | C5 C5 B4 | B4 A4 G4"
}

test "a comma by itself isn't a measure" { expect tidied("C4, D4 |,\nE4") == "C4 D4 | E4" }

test "a no-break space, as in text that's pasted from a web page, separates notes and chords" {
  expect tidied("C4\u{a0}D4") == "C4 D4"
  expect write_chords(read_chords("C\u{a0}F")) == "C F"
}

test "a mistake in a melody is placed by its measure and beat" {
  expect read_tune("C4 D4 | E4 F4 H4") fails e
    and e.message.starts_with("Measure 2, beat 3: “H4” isn't a note")
  expect read_tune("- C4") fails e and e.message.starts_with("Measure 1, beat 1:")
}

test "a melody has 1 to 16 measures, of up to 6 beats" {
  expect read_tune("C4 - - - - - |".repeat(16)).melody.size == 16
  expect read_tune(each(" | ", "C4 |".repeat(17))) fails e
    and e.message == "Enter a melody of 1 to 16 measures."
  expect read_tune("C4 | C4 - - - - - -") fails e
    and e.message.starts_with("Measure 2 has more than 6 beats.")
}

test "chords are listed once each" {
  expect write_chords(read_chords("F, Bb C7 F")) == "F B♭ C7"
  expect read_chords("C X") fails e and e.message.starts_with("“X” isn't a chord")
  expect read_chords("") fails e and e.message == "Allow 1 to 16 chords."
}

test "a melody is spelled as its chords are" {
  expect write_melody(piece_of("G#4", "Fm")) == "A♭4"
  expect write_melody(piece_of("Ab4", "E")) == "G♯4"
}

test "a piece that's written out reads back the same" (piece: Piece) {
  expect read_tune(write_melody(piece)).melody == piece.melody
}

table Gap  | written: Str {
  space    | " "
  tab      | "\t"
  comma    | ","
  no_break | "\u{a0}"
  thin     | "\u{2009}"
  wide     | "\u{3000}"
}

test "any melody is read as it's meant, with any gaps, bars and dashes" (
  melody: Melody,
  first: Gap,
  second: Gap?,
) {
  (gap, bar) = ("{first.written}{second?.written else ""}", each("|", "\n", "\r\n", "||"))
  var text = copy gap, last: Pitch? = none
  for measure in melody {
    for note in measure {
      text += if note == last { "-{gap}" } else { "{pitches.name(note)}{gap}" }
      last = note
    }

    text += "{bar}{gap}"
  }

  expect read_tune(text) == Tune { melody, set_chords: Map() }
}

test "just the chords that are listed are allowed, with any gaps" (listed: Chords, gap: Gap) {
  allowed = read_chords(listed.map(chord => chord.name()).join(gap.written))
  expect listed.all(chord => allowed.count(it => it == chord) == 1)
  expect allowed.all(chord => listed.has(chord))
}

test "no text makes the readers panic" (text: Text) {
  _ = read_tune(text) catch _ {}
  _ = read_chords(text) catch _ {}
}

// ## Set chords

test "a set chord covers one beat, and a dash repeats only the note" {
  expect tidied("E5[C/G] - | -[G7] D5[F#m/C#] | -") == "E5[C/G] E5 | E5[G7] D5[F♯m/C♯] | D5"
}

test "brackets that can't be read are placed by their measure and beat" {
  (word, why) = each(
    ("C5[]", "“[]” isn't a chord"),
    ("C5[H]", "“[H]” isn't a chord"),
    ("C5[C/]", "“[C/]” isn't a chord"),
    ("C5[/G]", "“[/G]” isn't a chord"),
    ("C5[C/G3]", "“[C/G3]” isn't a chord"),
    ("C5[C/G/E]", "“[C/G/E]” isn't a chord"),
    ("C5[C][G]", "“[C][G]” isn't a chord"),
    ("C5[C", "“[C” doesn't end with ]"),
    ("C5[C / G]", "“[C” doesn't end with ]"),
    ("C5[C]D5", "“[C]D5” doesn't end with ]"),
    ("[C]", "“[C]” has no note"),
    ("C5]", "“C5]” isn't a note"),
    ("H5[C]", "“H5” isn't a note"),
  )
  expect read_tune("C5 || C5[C] - {word} C5") fails e
    and e.message.starts_with("Measure 2, beat 3: {why}")
}

fn complaint(melody: Str, allowed: Str) -> Text? {
  (tune, listed) = (read_tune(melody), read_chords(allowed))
  tune.check_set_chords(listed) catch e { return e.message }
  none
}

test "a set chord has to be allowed, and its bass note one of its notes" {
  expect complaint("C5[C] | D5[G7]", "C G")
    == "Measure 2, beat 1: G7 isn't one of the allowed chords."
  expect complaint("C5 D5[G/F]", "C G G7") == "Measure 1, beat 2: F isn't a note of the chord G."
  expect complaint("C5[C/E] D5[G7/F]", "C G G7") is none
}

test "a set chord is judged by sound, and spelled as the allowed chord is" {
  expect complaint("F#4[Gb/Bb] G4[Eb/G]", "F# D#") is none
  expect write_melody(piece_of("F#4[Gb/Bb] G4[Eb/G]", "F# D#")) == "F♯4[F♯/A♯] F♯♯4[D♯/F♯♯]"
}

test "set chords that are written out read back the same" (
  melody: Melody,
  chord: chords.Chord,
  seed: u8,
) {
  var piece = Piece { ..piece_of("C4", chord.name()), melody }
  for measure, notes in melody {
    for beat in 0..notes.size {
      pick = (Int(seed) + 5 * measure + beat) % 7
      if pick < 5 {
        piece.set_chords[Place { measure, beat }] = SetChord {
          chord,
          bass: chord.tones().get(pick),
        }
      }
    }
  }

  expect read_tune(write_melody(piece)) == Tune { melody, set_chords: piece.set_chords }
}

test "nothing in the brackets makes the reader panic" (text: Text) {
  _ = read_tune("C4[{text}] C4[C/{text}]") catch _ {}
}
