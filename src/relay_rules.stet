// How a saved relay may change. `State.rules` asks these about each relay that a change touches.
// `was` is none for one that's being started, and `now` is none for one that's being deleted.
part of state

fn is_only_edited(was: Relay?, now: Relay?) -> Bool { was is not none and now is not none }

fn keeps_its_piece(was: Relay?, now: Relay?) -> Bool {
  (some(old_relay), some(new_relay)) = (was, now) else return true
  new_relay.piece == old_relay.piece
}

fn keeps_its_entries(was: Relay?, now: Relay?) -> Bool {
  (some(old_relay), some(new_relay)) = (was, now) else return true
  new_relay.entries.starts_with(old_relay.entries)
}

// All that may be added is one whole measure, in this singer's name and for their section.
fn is_written_in_turn(was: Relay?, now: Relay?, singer_id: Str, section: Voice?) -> Bool {
  relay = now else return true
  old_count = was?.entries.size else 0
  added = relay.entries.get(old_count) else return true
  turn = scores.nth_turn(old_count)
  relay.entries.size == old_count + 1
    and added.author_id == singer_id
    and section == turn.voice
    and relay.piece.melody.get(turn.measure)?.size == added.notes.size
}

fn has_way_forward(now: Relay?) -> Bool {
  // The section whose turn it is has a measure that `take_turn` would accept.
  claim if result
      and now is some(saved)
      and saved.is_whole()
      and saved.score().turn() is some(turn) {
    any notes: Measure {
      is_in_turn(saved, turn.voice, turn, notes) and rulebook.accepts(saved.score(), notes)
    }
  }

  claim if now is some(saved) and saved.is_whole() {
    result == rulebook.can_be_finished(saved.score())
  }

  // A finished relay breaks none of its own rules, and has all that its director set.
  claim if result and now is some(saved) and saved.is_whole() and saved.score().turn() is none {
    rulebook.harmonize(saved.piece, saved.score().entries)
      and rulebook.sing_all_that_is_set(saved.piece, saved.score().entries)
  }

  relay = now else return true

  // Any way to finish the score has such a measure, as its next entry.
  proof finishing.has_a_measure(relay.score())
  proof finishing.is_its_own_finish(relay.score())
  refusals.judge(relay.score()) is none
}

// A proof starts from any rows at all, so it has to let off a relay that wasn't whole before. None
// is ever saved, since a new one is tested, and every relay counts as new when a release starts.
fn stays_whole(was: Relay?, now: Relay?) -> Bool {
  now?.is_whole() != false or was?.is_whole() == false
}
