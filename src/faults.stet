// A fault is the rule that stops a beat, with a sentence that says how.
import ../share/pieces { Limits }
import ../share/scores { Beat }
import ../share/wording { listed }

// They're in the order in which a refusal tries them.
pub table Rule | title: Str {
  range        | "out of range"
  order        | "crossed voices"
  chord        | "no allowed chord"
  set_chord    | "not the set chord"
  six_four     | "fifth in the bass"
  spacing      | "voices too far apart"
  wide_leap    | "too large a leap"
  awkward_leap | "awkward leap"
  fifths       | "parallel fifths"
  octaves      | "parallel octaves"
}

pub data Fault { rule: Rule, detail: Text }

pub fn spell_notes(limits: Limits, beat: Beat) -> Text {
  listed(beat.notes().map(note => limits.spell(note)))
}
