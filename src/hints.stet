// Help for a section that can't find its way forward.
import server/backend { User }
import ../share/pieces { Limits }
import ../share/pitches { Pitch }
import ../share/scores { Beat, Score, Turn }
import ../share/voices { Voice }
import ./lookahead
import ./refusals
import ./state { State }
import ./turns { Objection }

pub type Hint =
  | suggested(beat: Size, note: Pitch)
  | stuck(Objection)  // The notes that have been chosen already leave no way forward.
  | ready             // Every beat has a note, and the measure would be accepted.

// `chosen` has the singer's note for each beat, or none where they haven't chosen one.
export query ask(user: User, db: State, id: Text, turn: Turn, chosen: List<Pitch?>) -> Hint {
  score = db.relay_to_write(db.viewer(user), id, turn).score()
  beat_count = score.piece.melody[turn.measure].size
  if chosen.size > beat_count { fail state.wrong_length(turn, beat_count) }
  hint_for(score, turn, chosen)
}

fn hint_for(score: Score, turn: Turn, chosen: [Pitch?]) -> Hint {
  (limits, beats) = (score.piece.limits, score.beats_with(chosen))
  if refusals.judge_beats(limits, beats) is some(refusal) { return :stuck(Objection(refusal)) }

  at = beats.find_where(
    beat => beat.place.measure == turn.measure and beat.note(turn.voice) is none
  ) else return :ready
  :suggested(beats[at].place.beat, safe_note(limits, beats, at, turn.voice))
}

// This keeps to the middle of the range. If it gave the smoothest note, hints would win the game.
fn safe_note(limits: Limits, take beats: List<Beat>, at: Size, voice: Voice) -> Pitch {
  range = limits.ranges.get(voice)
  for note in range.notes().sorted_by(it => (2 * it - range.low - range.high).abs()) {
    beats[at].set(voice, note)
    if lookahead.find_dead_end(limits, beats) is none { return note }
  }

  panic("there was a way forward, so some note is on it")
}
