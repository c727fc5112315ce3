import ./pitches { notes }

fn chord(text: Str) -> Chord { parse(text) else panic("that isn't a chord") }

fn spelled(text: Str) -> Text { chord(text).tones().map(pitches.tone_name).join(" ") }

test "each kind of chord has its notes, spelled as a musician would" {
  expect spelled("E") == "E G♯ B"
  expect spelled("Fm") == "F A♭ C"
  expect spelled("Bdim") == "B D F"
  expect spelled("Dsus4") == "D G A"
  expect spelled("Bb7") == "B♭ D F A♭"
  expect spelled("F#m7") == "F♯ A C♯ E"
  expect spelled("Cmaj7") == "C E G B"
  expect spelled("D#") == "D♯ F♯♯ A♯"
}

test "a chord's name reads back as that chord" (any_chord: Chord) {
  expect parse(any_chord.name()) == any_chord
}

expect parse(each("", "H", "am", "Cmin", "C9")) is none

test "a chord takes all of its notes and no others" {
  expect chord("C").is_made_by(notes("C5 G4 C4 E3"))
  expect not chord("C").is_made_by(notes("C5 G4 C4 C3"))
  expect not chord("C").is_made_by(notes("C5 G4 E4 A3"))
  expect not chord("G7").is_made_by(notes("G4 D4 B3 G2"))
}

test "two chords sound alike just when they have the same notes" {
  every_chord = List
    .filled_by(21, at => at - 8)
    .flat_map(root => Quality.all.map(quality => Chord { root, quality }))
  for one in every_chord {
    for other in every_chord {
      same_notes = one.tones().map(pitch_class).sorted() == other.tones().map(pitch_class).sorted()
      expect one.sounds_like(other) == same_notes
    }
  }
}
