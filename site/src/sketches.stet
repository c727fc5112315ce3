// A sketch is the measure that a singer is working on. Nobody else sees it until it's accepted.
import json { Json }
import ../../share/pieces { Measure }
import ../../share/pitches { Pitch }
import ../../src/relays { RelayView }
import ../../src/turns { Objection }

// A beat's note is none until it's chosen. `objection` is why these notes were refused.
pub data Sketch { notes: List<Pitch?>, objection: Objection? = none }

// What the browser keeps of a sketch. `entry_count` is how far its relay had come.
pub data KeptSketch { entry_count: Int = 0, notes: List<Pitch?> = [] }

pub KeptSketch is Json

// All of a singer's tabs share what's kept, so this changes one beat and leaves the rest.
pub fn KeptSketch.set(edit self, entry_count: Int, beat_count: Size, beat: Size, note: Pitch?) {
  require beat < beat_count
  claim if old @entry_count > entry_count {
    identical(self, old self)
  } else {
    @entry_count == entry_count and @notes.size == beat_count and @notes[beat] == note
  }

  claim if old @entry_count == entry_count and old @notes.size == beat_count {
    every other in 0..beat_count { other == beat or @notes[other] == (old @notes)[other] }
  }

  // A tab that hasn't heard that its turn is over mustn't replace a later turn's notes.
  if @entry_count > entry_count { return }
  if @entry_count < entry_count or @notes.size != beat_count {
    self = KeptSketch { entry_count, notes: List.filled(beat_count, none) }
  }

  @notes[beat] = note
}

// Goes on from the notes that were kept, if they're for the turn that this singer now has.
pub fn Sketch.new(relay: RelayView, kept: KeptSketch) -> Sketch {
  turn = relay.score.turn() else return Sketch { notes: [] }
  tune = relay.score.piece.melody[turn.measure]
  is_current = relay.is_my_turn
    and kept.entry_count == relay.score.entries.size
    and kept.notes.size == tune.size
  Sketch { notes: if is_current { kept.notes } else { tune.map(_ => none) } }
}

// With none, this clears the beat.
pub fn Sketch.set(edit self, beat: Size, note: Pitch?) {
  @notes[beat] = note
  @objection = none
}

// This is none until every beat has a note.
pub fn Sketch.measure(self) -> Measure? {
  if @notes.has(none) { none } else { Measure.of(@notes.filter_map(note => note)) }
}
