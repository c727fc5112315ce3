// A sketch is the measure that a singer is working on. Nobody else sees it until it's accepted.
import ../../share/pieces { Measure }
import ../../share/pitches { Pitch }
import ../../share/scores { Score }
import ../../src/turns { Objection }

// A beat's note is none until it's chosen. `objection` is why these notes were refused.
pub data Sketch { notes: List<Pitch?>, objection: Objection? = none }

pub fn Sketch.new(score: Score) -> Sketch {
  turn = score.turn() else return Sketch { notes: [] }
  Sketch { notes: score.piece.melody[turn.measure].map(_ => none) }
}

pub fn Sketch.choose(edit self, beat: Size, note: Pitch) {
  @notes[beat] = note
  @objection = none
}

// This is none until every beat has a note.
pub fn Sketch.measure(self) -> Measure? {
  if @notes.has(none) { none } else { Measure.of(@notes.filter_map(note => note)) }
}
