// How a saved relay may change. `State.rules` asks these about each relay that a change touches.
// `was` is none for one that's being started, and `now` is none for one that's being deleted.
part of state

fn is_only_edited(was: Relay?, now: Relay?) -> Bool { was is not none and now is not none }

fn keeps_its_piece(was: Relay?, now: Relay?) -> Bool {
  (some(old_relay), some(new_relay)) = (was, now) else return true
  new_relay.piece == old_relay.piece
}

fn keeps_its_entries(was: Relay?, now: Relay?) -> Bool {
  (some(old_relay), some(new_relay)) = (was, now) else return true
  new_relay.entries.starts_with(old_relay.entries)
}

// All that may be added is one whole measure, in this singer's name and for their section.
fn is_written_in_turn(was: Relay?, now: Relay?, singer_id: Str, section: Voice?) -> Bool {
  relay = now else return true
  old_count = was?.entries.size else 0
  added = relay.entries.get(old_count) else return true
  turn = scores.nth_turn(old_count)
  relay.entries.size == old_count + 1
    and added.author_id == singer_id
    and section == turn.voice
    and relay.piece.melody.get(turn.measure)?.size == added.notes.size
}

fn has_way_forward(now: Relay?) -> Bool {
  relay = now else return true
  refusals.judge(relay.score()) is none
}
