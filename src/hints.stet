// Help for a section that can't find its way forward.
part hints_spec

import server/backend { Now, User }
import ../share/pieces { Limits, Measure, Range }
import ../share/pitches { Pitch }
import ../share/scores { Beat, Score, Turn }
import ../share/voices { Voice }
import ./finishing
import ./harmony { Voicing, can_fill, is_legal }
import ./lookahead
import ./refusals
import ./rulebook { can_be_finished_with }
import ./state { State }
import ./turns { Objection }

pub type Hint =
  | suggested(beat: Size, note: Pitch)
  | stuck(Objection)  // The notes that have been chosen already leave no way forward.
  | ready             // Every beat has a note, and the measure would be accepted.

// `chosen` has the singer's note for each beat, or none where they haven't chosen one.
export query ask(user: User, db: State, id: Text, turn: Turn, chosen: List<Pitch?>) -> Hint {
  claim succeeds
    == (db.saved_relay(id) is some(relay)
      and db.own_section(user) == turn.voice
      and turn.number() == relay.entries.size
      and relay.piece.melody.get(turn.measure) is some(tune)
      and chosen.size <= tune.size)
  claim if succeeds and db.saved_relay(id) is some(relay) and relay.is_whole() {
    result.is_right(relay.score(), chosen)
  }

  claim if succeeds and db.saved_relay(id) is some(relay) {
    result.objection() == turns.objection_to(relay.piece.limits, relay.score().beats_with(chosen))
  }

  score = db.relay_to_write(db.viewer(user), id, turn).score()
  beat_count = score.piece.melody[turn.measure].size
  if chosen.size > beat_count { fail state.wrong_length(turn, beat_count) }
  hint_for(score, turn, chosen)
}

fn hint_for(score: Score, turn: Turn, chosen: [Pitch?]) -> Hint {
  proved require score.turn() == turn and chosen.size <= score.piece.melody[turn.measure].size
  claim if scores.are_whole(score.piece.melody, score.entries) { result.is_right(score, chosen) }
  claim never panics
  claim terminates

  (limits, beats) = (score.piece.limits, score.beats_with(chosen))
  spec is_whole = scores.are_whole(score.piece.melody, score.entries)
  proof if is_whole {
    finishing.is_filling_in(score, chosen, beats)
    shows_choices(score, turn, chosen, beats)
  }

  if refusals.judge_beats(limits, beats) is some(refusal) { return :stuck(Objection(refusal)) }

  at = beats.find_where(
    beat => beat.place.measure == turn.measure and beat.note(turn.voice) is none
  ) else return :ready
  note = safe_note(limits, beats, at, turn.voice)
  proof if is_whole { is_choice(score, turn, chosen, beats, at, note) }
  :suggested(beats[at].place.beat, note)
}

// Of the notes that leave a way forward, this gives the nearest to the middle of the range. It pays
// no heed to points, though staying near the middle is often smooth enough to win.
fn safe_note(limits: Limits, take beats: List<Beat>, at: Size, voice: Voice) -> Pitch {
  proved require at < beats.size and can_fill(limits, beats, beats.size)
  claim is_safe(limits, beats, at, voice, result)
  claim every other: Pitch {
    if is_safe(limits, beats, at, voice, other) {
      off_center(limits.ranges.get(voice), result) <= off_center(limits.ranges.get(voice), other)
    }
  }

  claim never panics

  proof has_safe_note(limits, beats, at, voice)
  range = limits.ranges.get(voice)
  candidates = range.notes().sorted_by(it => (2 * it - range.low - range.high).abs())
  prove every note: Pitch { candidates.has(note) == range.has(note) }
  for tried, note in candidates {
    invariant beats
      == if tried == 0 { old beats } else { with_note(old beats, at, voice, candidates[tried - 1]) }
    invariant every earlier in candidates[..tried] {
      not is_safe(limits, old beats, at, voice, earlier)
    }

    beats[at].set(voice, note)
    prove beats == with_note(old beats, at, voice, note)
    if lookahead.find_dead_end(limits, beats) is none { return note }
  }

  panic("there was a way forward, so some note is on it")
}

// Nothing calls this. It's the proof that a measure passes Check exactly when Send would accept it,
// and that if Send would refuse it for its notes, Check does so in the same words.
pub fn check_agrees_with_send(
  user: User,
  now: Now,
  edit db: State,
  id: Text,
  turn: Turn,
  notes: Measure,
) -> Bool fails nothing {
  claim result

  chosen = notes.map(note => some(note))
  relay = some(db.relay(db.viewer(user), id)) catch _ { none }
  if relay is some(found) {
    if not found.is_whole() { return true }  // `State.invariants` rules this out.
    score = found.score()
    (sketched, next) = (score.beats_with(chosen), score.with_entry(notes))
    sent = next.beats()
    proof scores.full_sketch_is_entry(score, notes, chosen, next, sketched, sent)
  }

  hint = some(ask(user, db, id, turn, chosen)) catch _ { none }
  verdict = some(turns.write(user, now, edit db, id, turn, notes)) catch _ { none }
  match verdict {
    some(:accepted) => hint == :ready
    some(:refused(objection)) => hint == :stuck(objection)
    none => hint != :ready
  }
}
