import ./notation { piece_of }
import ./pitches { note, notes }
import ./scores { score_of }

test "staying or stepping earns 3, a third 2, a fourth 1, and anything wider nothing" {
  targets = notes(each("C4 C#4 D4 Eb4 E4 F4 F#4 C5", "C4 B3 Bb3 A3 Ab3 G3 F#3 C3"))
  expect targets.map(to => for_move(note("C4"), to)) == [3, 3, 3, 2, 2, 1, 0, 0]
}

test "a move across a bar line counts for the later measure" {
  score = score_of(piece_of("C5 | C5 C5", "C F"), ["G4", "E4", "C3", "A4 E4"])
  expect for_turn(score.beats(), Turn { measure: 0, voice: :alto }) == 0
  expect for_turn(score.beats(), Turn { measure: 1, voice: :alto }) == 4
  expect tally(score, :alto) == Tally { points: 4, possible: 6 }
}

test "nobody wins before the end, and sections that tie share the win" {
  score = score_of(piece_of("C5 | C5", "C F"), ["G4", "E4", "C3", "A4", "F4"])
  expect winners(score).is_empty()
  expect winners(score.with_entry(notes("F3"))) == [:alto, :tenor]
}
