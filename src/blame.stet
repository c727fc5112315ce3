// What it means for a refusal to name the right beat and the right rule. None of this runs.
import ../share/pieces { Limits }
import ../share/pitches { Pitch }
import ../share/scores { Beat, Place }
import ./harmony { Voicing, can_fill }
import ./lookahead { can_end_on }
import ./refusals { Rule }
import ./rulebook { has_fifths, has_leap, is_within, leaps_too_far, move_in_fifths }

// The place is that of the first beat that can't be completed, and the rule is what stops it.
pub spec fn is_right(limits: Limits, beats: [Beat], place: Place, rule: Rule) -> Bool {
  any at, beat in beats {
    beat.place == place
      and can_fill(limits, beats, at)
      and not can_fill(limits, beats, at + 1)
      and stops(rule, limits, beats, at)
  }
}

// Either the notes that are written break the rule, or the notes still to come would have to.
pub spec fn stops(rule: Rule, limits: Limits, beats: [Beat], at: Int) -> Bool {
  require 0 <= at < beats.size

  beat = beats[at]
  match rule {
    :range => is_out_of_range(limits, beat)
    :order => is_crossed(beat)
    :chord =>
      not has_chord(limits, beat) and not is_out_of_range(limits, beat) and not is_crossed(beat)
    :leap =>
      at > 0 and (has_written_leap(limits, beats[at - 1], beat) or forces_leap(limits, beats, at))
    :fifths =>
      at > 0 and (has_written_fifths(beats[at - 1], beat) or forces_fifths(limits, beats, at))
  }
}

// ## Notes that are written

spec fn top_down(beat: Beat) -> [Pitch?] { [some(beat.soprano), beat.alto, beat.tenor, beat.bass] }

pub spec fn is_out_of_range(limits: Limits, beat: Beat) -> Bool {
  ranges = [limits.ranges.soprano, limits.ranges.alto, limits.ranges.tenor, limits.ranges.bass]
  any i in 0..4 {
    top_down(beat)[i] is some(note) and not is_within(ranges[i], note)
  }
}

pub spec fn is_crossed(beat: Beat) -> Bool {
  now = top_down(beat)
  any i in 1..4 {
    now[i - 1] is some(upper) and now[i] is some(lower) and lower > upper
  }
}

pub spec fn has_written_leap(limits: Limits, before: Beat, beat: Beat) -> Bool {
  (was, now) = (top_down(before), top_down(beat))
  any i in 1..4 {
    was[i] is some(from) and now[i] is some(to) and leaps_too_far(limits.widest_leap, from, to)
  }
}

pub spec fn has_written_fifths(before: Beat, beat: Beat) -> Bool {
  (was, now) = (top_down(before), top_down(beat))
  any i in 0..4 {
    any j in i + 1..4 {
      (was[i], now[i], was[j], now[j])
          is (some(upper_was), some(upper), some(lower_was), some(lower))
        and move_in_fifths(upper_was, upper, lower_was, lower)
    }
  }
}

// ## Notes still to come

pub spec fn has_chord(limits: Limits, beat: Beat) -> Bool {
  any voicing: Voicing { voicing.completes(limits, beat) }
}

// The choir could get as far as `from` within the rules, and `to` would complete the next beat.
pub spec fn is_way_in(limits: Limits, beats: [Beat], at: Int, from: Voicing, to: Voicing) -> Bool {
  require 0 <= at < beats.size

  can_end_on(limits, beats, at, from) and to.completes(limits, beats[at])
}

// There's a chord to sing, but every way to it has too large a leap.
pub spec fn forces_leap(limits: Limits, beats: [Beat], at: Int) -> Bool {
  require 0 <= at < beats.size

  has_chord(limits, beats[at]) and every from: Voicing {
    every to: Voicing {
      if is_way_in(limits, beats, at, from, to) { has_leap(limits, from, to) }
    }
  }
}

// Some ways to a chord have no such leap, but each of those makes parallel fifths.
pub spec fn forces_fifths(limits: Limits, beats: [Beat], at: Int) -> Bool {
  require 0 <= at < beats.size

  any from: Voicing {
    any to: Voicing {
      is_way_in(limits, beats, at, from, to) and not has_leap(limits, from, to)
    }
  }
    and every from: Voicing {
      every to: Voicing {
        if is_way_in(limits, beats, at, from, to) {
          has_leap(limits, from, to) or has_fifths(from, to)
        }
      }
    }
}
