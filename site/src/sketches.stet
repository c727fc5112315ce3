// A sketch is the measure that a singer is working on. Nobody else sees it until it's accepted.
import json { Json }
import ../../share/pieces { Measure }
import ../../share/pitches { Pitch }
import ../../src/relays { RelayView }
import ../../src/turns { Objection }

// A beat's note is none until it's chosen. `objection` is why these notes were refused.
pub data Sketch { notes: List<Pitch?>, objection: Objection? = none }

// What the browser keeps of a sketch. `entry_count` is how far its relay had come.
pub data KeptSketch { entry_count: Int = 0, notes: List<Pitch?> = [] }

pub KeptSketch is Json

// Goes on from the notes that were kept, if they're for the turn that this singer now has.
pub fn Sketch.new(relay: RelayView, kept: KeptSketch) -> Sketch {
  turn = relay.score.turn() else return Sketch { notes: [] }
  tune = relay.score.piece.melody[turn.measure]
  is_current = relay.is_my_turn
    and kept.entry_count == relay.score.entries.size
    and kept.notes.size == tune.size
  Sketch { notes: if is_current { kept.notes } else { tune.map(_ => none) } }
}

// With none, this clears the beat.
pub fn Sketch.set(edit self, beat: Size, note: Pitch?) {
  @notes[beat] = note
  @objection = none
}

// This is none until every beat has a note.
pub fn Sketch.measure(self) -> Measure? {
  if @notes.has(none) { none } else { Measure.of(@notes.filter_map(note => note)) }
}
