// Decides whether a score may stand, and if not, says which beat and which rule stop it.
import ../share/pieces { Limits }
import ../share/scores { Beat, Place, Score }
import ./blame
import ./faults { Fault }
import ./finishing
import ./forced_faults
import ./harmony { Voicing }
import ./lookahead
import ./rulebook
import ./written_faults

pub data Refusal { place: Place, fault: Fault }

pub fn Refusal.message(self) -> Text { "{@place.name()}: {@fault.rule.title}. {@fault.detail}" }

// Returns none if the score can be finished. The search alone decides that, and `explain` only
// finds the words.
pub fn judge(score: Score) -> Refusal? {
  claim if scores.are_whole(score.piece.melody, score.entries) {
    (result is none) == rulebook.can_be_finished(score)
  }

  claim if result is some(it) {
    blame.is_right(score.piece.limits, score.beats(), it.place, it.fault.rule)
  }

  claim never panics
  claim terminates

  beats = score.beats()
  proof if scores.are_whole(score.piece.melody, score.entries) {
    finishing.is_filling_in(score, [], beats)
  }

  judge_beats(score.piece.limits, beats)
}

pub fn judge_beats(limits: Limits, beats: [Beat]) -> Refusal? {
  claim (result is none) == any path: List<Voicing> {
    harmony.is_legal(limits, beats, path) and path.size == beats.size
  }

  claim if result is some(it) { blame.is_right(limits, beats, it.place, it.fault.rule) }

  claim never panics
  claim terminates

  dead_end = try lookahead.find_dead_end(limits, beats)
  Refusal { place: beats[dead_end.at].place, fault: explain(limits, beats, dead_end) }
}

// A fault in the notes that are written is the easiest to mend, so those are looked for first.
fn explain(limits: Limits, beats: [Beat], dead_end: lookahead.DeadEnd) -> Fault {
  proved require dead_end.is_accurate(limits, beats)
  claim blame.stops(result.rule, limits, beats, dead_end.at)

  written_faults.find(limits, beats, dead_end.at) else forced_faults.find(limits, beats, dead_end)
}
