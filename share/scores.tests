import ./notation { piece_of }
import ./pitches { notes }

pub fn score_of(piece: Piece, entries: [Str]) -> Score {
  Score {
    piece,
    entries: entries.map(entry => Measure.of(notes(entry)) else panic("that isn't a measure")),
  }
}

test "altos, tenors and basses write each measure in turn, until the melody ends" {
  var score = Score { piece: piece_of("E4 | E4", "C") }
  var turns = List<Text>()
  while score.turn() is some(turn) {
    turns.push("{turn.voice.name} {turn.measure}")
    score = score.with_entry([60])
  }

  expect turns == ["alto 0", "tenor 0", "bass 0", "alto 1", "tenor 1", "bass 1"]
}

test "each beat has the notes that have been written for it" {
  beats = score_of(piece_of("G4 | E4 D4", "C G"), ["E4", "C4", "C3", "C4 B3"]).beats()
  expect beats.map(beat => beat.notes()) == [notes("G4 E4 C4 C3"), notes("E4 C4"), notes("D4 B3")]
  expect beats.map(beat => beat.place.name())
    == ["Measure 1, beat 1", "Measure 2, beat 1", "Measure 2, beat 2"]
}

test "a sketch's notes go to the voice and the measure whose turn it is, and its gaps stay empty" {
  score = score_of(piece_of("G4 G4 | E4 D4", "C G"), ["E4 E4", "C4 C4", "C3 C3", "C4 B3"])
  beats = score.beats_with([none, some(55)])
  expect beats[..3] == score.beats()[..3]
  expect beats[3] == Beat { ..score.beats()[3], tenor: 55 }
}
