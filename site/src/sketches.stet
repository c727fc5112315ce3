// A sketch is the measure that a singer is working on. Nobody else sees it until it's accepted.
import json { Json }
import storage
import ../../share/pieces { Measure }
import ../../share/pitches { Pitch }
import ../../src/relays { RelayView }
import ../../src/turns { Objection }

// A note for one beat of the measure, or none to clear that beat.
pub data Choice { beat: Size, note: Pitch? }

// One tab's sketch, for the turn that the relay has come to. Its owner has to start over at each
// turn.
pub helper turn_sketch(relay: RelayView) {
  live kept = storage.slot("sketch {relay.id}", KeptSketch {})

  // A beat's note is none until it's chosen. The tab has its own copy of what's kept, so that the
  // singer can go on even if the browser's storage is full, or holds a later turn's notes.
  pub var notes = @kept.value.notes_for(relay)

  // Why these notes were refused. It isn't kept, so only the tab that asked shows it.
  pub var objection: Objection? = none

  // This is none until every beat has a note.
  pub live measure = if @notes.has(none) { none } else { Measure.of(@notes.filter_map(it => it)) }

  pub fn choose(choice: Choice) {
    @notes[choice.beat] = choice.note
    @objection = none
    (entry_count, beat_count) = (relay.score.entries.size, @notes.size)
    @kept.change(it => it.set(entry_count, beat_count, choice.beat, choice.note))
  }

  pub fn refuse(why: Objection) { @objection = why }

  task follow_other_tabs {
    restart on @kept.value

    shared = @kept.value.notes_for(relay)
    if shared == @notes { return }
    @notes = shared
    @objection = none
  }
}

// What the browser keeps of a sketch. `entry_count` is how far its relay had come.
pub data KeptSketch { entry_count: Int = 0, notes: List<Pitch?> = [] }

pub KeptSketch is Json

// All of a singer's tabs share what's kept, so this changes one beat and leaves the rest.
fn KeptSketch.set(edit self, entry_count: Int, beat_count: Size, beat: Size, note: Pitch?) {
  require beat < beat_count
  claim if old @entry_count > entry_count {
    identical(self, old self)
  } else {
    @entry_count == entry_count and @notes.size == beat_count and @notes[beat] == note
  }

  claim if old @entry_count == entry_count and old @notes.size == beat_count {
    every other in 0..beat_count { other == beat or @notes[other] == (old @notes)[other] }
  }

  // A tab that hasn't heard that its turn is over mustn't replace a later turn's notes.
  if @entry_count > entry_count { return }
  if @entry_count < entry_count or @notes.size != beat_count {
    self = KeptSketch { entry_count, notes: List.filled(beat_count, none) }
  }

  @notes[beat] = note
}

// The notes that were kept, if they're for the turn that this singer now has, or else empty beats.
fn KeptSketch.notes_for(self, relay: RelayView) -> List<Pitch?> {
  turn = relay.score.turn() else return []
  tune = relay.score.piece.melody[turn.measure]
  is_current =
    relay.is_my_turn and @entry_count == relay.score.entries.size and @notes.size == tune.size
  if is_current { @notes } else { tune.map(_ => none) }
}
