// What it means for a refusal to name the right beat, rule and sections. None of this runs.
import ../share/chords { Chord }
import ../share/pieces { Limits }
import ../share/pitches { Pitch }
import ../share/scores { Beat, Place }
import ../share/voices { Voice }
import ./faults { Rule }
import ./forced_faults { LeapRule, Sections }
import ./harmony { Voicing, can_fill }
import ./lookahead { can_end_on }
import ./rulebook {
  has_fifth_in_bass, has_octaves, move_in_octaves, above_root, has_fifths, has_wide_leap,
  is_set_bass, has_awkward_leap, leaps_awkwardly, is_within, leaps_too_far, move_in_fifths, shape,
  sings, sings_as_set,
}

// The place is that of the first beat that can't be completed, and the rule is what stops it.
pub spec fn is_right(limits: Limits, beats: [Beat], place: Place, rule: Rule) -> Bool {
  any at, beat in beats {
    beat.place == place
      and can_fill(limits, beats, at)
      and not can_fill(limits, beats, at + 1)
      and stops(rule, limits, beats, at)
  }
}

// It's the first rule that the written notes break. If they break none, it's the first that the
// notes still to come would have to.
pub spec fn stops(rule: Rule, limits: Limits, beats: [Beat], at: Int) -> Bool {
  require 0 <= at < beats.size

  rule == (first_broken(limits, beats, at) else first_forced(limits, beats, at))
}

// ## Notes that are written

pub spec fn first_broken(limits: Limits, beats: [Beat], at: Int) -> Rule? {
  require 0 <= at < beats.size

  beat = beats[at]
  if is_out_of_range(limits, beat) { return :range }
  if is_crossed(beat) { return :order }
  if not (any chord in limits.chords { is_part_of(chord, beat) }) { return :chord }
  if strays_from_set_chord(limits, beat) { return :set_chord }
  if has_written_six_four(limits, beat) { return :six_four }
  if has_written_wide_spacing(limits, beat) { return :spacing }
  if at == 0 { return none }
  if has_written_wide_leap(limits, beats[at - 1], beat) { return :wide_leap }
  if has_written_awkward_leap(limits, beats[at - 1], beat) { return :awkward_leap }
  if has_written_fifths(beats[at - 1], beat) { return :fifths }
  if has_written_octaves(limits, beats[at - 1], beat) { return :octaves }
  none
}

spec fn top_down(beat: Beat) -> [Pitch?] { [some(beat.soprano), beat.alto, beat.tenor, beat.bass] }

pub spec fn is_out_of_range(limits: Limits, beat: Beat) -> Bool {
  ranges = [limits.ranges.soprano, limits.ranges.alto, limits.ranges.tenor, limits.ranges.bass]
  any i in 0..4 {
    top_down(beat)[i] is some(note) and not is_within(ranges[i], note)
  }
}

pub spec fn is_crossed(beat: Beat) -> Bool {
  now = top_down(beat)
  any i in 1..4 {
    now[i - 1] is some(upper) and now[i] is some(lower) and lower > upper
  }
}

// Each note that's written is one of the chord's.
pub spec fn is_part_of(chord: Chord, beat: Beat) -> Bool {
  every i in 0..4 {
    if top_down(beat)[i] is some(note) { shape(chord.quality).has(above_root(chord, note)) }
  }
}

spec fn all_four(beat: Beat) -> Voicing? {
  (some(alto), some(tenor), some(bass)) = (beat.alto, beat.tenor, beat.bass) else return none
  Voicing { soprano: beat.soprano, alto, tenor, bass }
}

// A note isn't in the set chord, or the bass note is wrong, or the four make another allowed chord.
pub spec fn strays_from_set_chord(limits: Limits, beat: Beat) -> Bool {
  set = beat.set_chord else return false
  if not is_part_of(set.chord, beat) { return true }
  voicing = all_four(beat) else return false
  if set.bass is not none and not is_set_bass(set, voicing.bass) { return true }
  not sings(set.chord, voicing) and any chord in limits.chords { sings(chord, voicing) }
}

pub spec fn has_written_six_four(limits: Limits, beat: Beat) -> Bool {
  all_four(beat) is some(voicing) and has_fifth_in_bass(limits, beat.set_chord, voicing)
}

pub spec fn has_written_wide_spacing(limits: Limits, beat: Beat) -> Bool {
  now = top_down(beat)
  limits.stricter.close_spacing and any i in 1..3 {
    now[i - 1] is some(upper) and now[i] is some(lower) and lower < upper - 12
  }
}

pub spec fn has_written_wide_leap(limits: Limits, before: Beat, beat: Beat) -> Bool {
  (was, now) = (top_down(before), top_down(beat))
  any i in 1..4 {
    was[i] is some(from) and now[i] is some(to) and leaps_too_far(limits.widest_leap, from, to)
  }
}

pub spec fn has_written_awkward_leap(limits: Limits, before: Beat, beat: Beat) -> Bool {
  (was, now) = (top_down(before), top_down(beat))
  any i in 1..4 {
    was[i] is some(from) and now[i] is some(to) and leaps_awkwardly(limits, from, to)
  }
}

pub spec fn has_written_fifths(before: Beat, beat: Beat) -> Bool {
  (was, now) = (top_down(before), top_down(beat))
  any i in 0..4 {
    any j in i + 1..4 {
      (was[i], now[i], was[j], now[j])
          is (some(upper_was), some(upper), some(lower_was), some(lower))
        and move_in_fifths(upper_was, upper, lower_was, lower)
    }
  }
}

pub spec fn has_written_octaves(limits: Limits, before: Beat, beat: Beat) -> Bool {
  (was, now) = (top_down(before), top_down(beat))
  limits.stricter.no_parallel_octaves and any i in 0..4 {
    any j in i + 1..4 {
      (was[i], now[i], was[j], now[j])
          is (some(upper_was), some(upper), some(lower_was), some(lower))
        and move_in_octaves(upper_was, upper, lower_was, lower)
    }
  }
}

// ## Notes still to come

pub spec fn first_forced(limits: Limits, beats: [Beat], at: Int) -> Rule? {
  require 0 <= at < beats.size

  if first_to_rule_out(limits, beats[at]) is some(rule) { return rule }
  if at == 0 { return none }
  if forces_wide_leap(limits, beats, at) { return :wide_leap }
  if forces_awkward_leap(limits, beats, at) { return :awkward_leap }
  if forces_fifths(limits, beats, at) { return :fifths }
  if forces_octaves(limits, beats, at) { return :octaves }
  none
}

// The first rule about one beat that, together with those before it, leaves no way to complete it.
pub spec fn first_to_rule_out(limits: Limits, beat: Beat) -> Rule? {
  if not has_chord(limits, beat) { return :chord }
  if not has_set_chord(limits, beat) { return :set_chord }
  if not has_good_bass(limits, beat) { return :six_four }
  if not has_good_spacing(limits, beat) { return :spacing }
  none
}

// Each of these four asks for a way to complete the beat that keeps one more rule.
pub spec fn has_chord(limits: Limits, beat: Beat) -> Bool {
  any voicing: Voicing { voicing.makes_a_chord(limits, beat) }
}

pub spec fn has_set_chord(limits: Limits, beat: Beat) -> Bool {
  any voicing: Voicing {
    voicing.makes_a_chord(limits, beat) and sings_as_set(beat.set_chord, voicing)
  }
}

pub spec fn has_good_bass(limits: Limits, beat: Beat) -> Bool {
  any voicing: Voicing {
    voicing.makes_a_chord(limits, beat)
      and sings_as_set(beat.set_chord, voicing)
      and not has_fifth_in_bass(limits, beat.set_chord, voicing)
  }
}

pub spec fn has_good_spacing(limits: Limits, beat: Beat) -> Bool {
  any voicing: Voicing { voicing.completes(limits, beat) }
}

// The choir could get as far as `from` within the rules, and `to` would complete the next beat.
pub spec fn is_way_in(limits: Limits, beats: [Beat], at: Int, from: Voicing, to: Voicing) -> Bool {
  require 0 <= at < beats.size

  can_end_on(limits, beats, at, from) and to.completes(limits, beats[at])
}

// Every way in has too large a leap.
pub spec fn forces_wide_leap(limits: Limits, beats: [Beat], at: Int) -> Bool {
  require 0 <= at < beats.size

  every from: Voicing {
    every to: Voicing {
      if is_way_in(limits, beats, at, from, to) { has_wide_leap(limits, from, to) }
    }
  }
}

// Each way in that has no such leap has an awkward one.
pub spec fn forces_awkward_leap(limits: Limits, beats: [Beat], at: Int) -> Bool {
  require 0 <= at < beats.size

  every from: Voicing {
    every to: Voicing {
      if is_way_in(limits, beats, at, from, to) {
        has_wide_leap(limits, from, to) or has_awkward_leap(limits, from, to)
      }
    }
  }
}

// Each way in that has neither kind of leap makes parallel fifths.
pub spec fn forces_fifths(limits: Limits, beats: [Beat], at: Int) -> Bool {
  require 0 <= at < beats.size

  every from: Voicing {
    every to: Voicing {
      if is_way_in(limits, beats, at, from, to) {
        has_wide_leap(limits, from, to)
          or has_awkward_leap(limits, from, to)
          or has_fifths(from, to)
      }
    }
  }
}

// Each way in that has none of those makes parallel octaves, and the relay forbids those.
pub spec fn forces_octaves(limits: Limits, beats: [Beat], at: Int) -> Bool {
  require 0 <= at < beats.size

  every from: Voicing {
    every to: Voicing {
      if is_way_in(limits, beats, at, from, to) {
        has_wide_leap(limits, from, to)
          or has_awkward_leap(limits, from, to)
          or has_fifths(from, to)
          or has_octaves(limits, from, to)
      }
    }
  }
}

// The same order, for a beat that's known to be a dead end, and given the voicings that the beat
// before it could have. If the other three rules leave a way, parallel octaves must be what stop
// it.
pub spec fn first_to_rule_out_move(limits: Limits, reachable: [Voicing], beat: Beat) -> Rule {
  if every_way(limits, reachable, beat, (from, to) => has_wide_leap(limits, from, to)) {
    return :wide_leap
  }

  if every_way(limits, reachable, beat, (from, to) => {
    has_wide_leap(limits, from, to) or has_awkward_leap(limits, from, to)
  }) {
    return :awkward_leap
  }

  if every_way(limits, reachable, beat, (from, to) => {
    has_wide_leap(limits, from, to) or has_awkward_leap(limits, from, to) or has_fifths(from, to)
  }) {
    return :fifths
  }

  :octaves
}

spec fn every_way(
  limits: Limits,
  reachable: [Voicing],
  beat: Beat,
  is_faulty: fn(Voicing, Voicing) -> Bool,
) -> Bool {
  every to: Voicing {
    if to.completes(limits, beat) {
      every from in reachable { is_faulty(from, to) }
    }
  }
}

// ## Who would have to leap

// Just the sections that make the leap in every way in are named together. If there are none, each
// that makes it in some way is named as one who might. `reachable` is for the beat before.
pub spec fn names_leapers(
  sections: Sections,
  rule: LeapRule,
  limits: Limits,
  reachable: [Voicing],
  beat: Beat,
) -> Bool {
  match sections {
    :each_of(named) => not named.is_empty() and every voice: Voice {
      named.has(voice) == (voice != :soprano and always_leaps(voice, rule, limits, reachable, beat))
    }
    :one_of(named) => every voice: Voice {
      (voice == :soprano or not always_leaps(voice, rule, limits, reachable, beat))
        and named.has(voice)
          == (voice != :soprano and ever_leaps(voice, rule, limits, reachable, beat))
    }
  }
}

spec fn always_leaps(
  voice: Voice,
  rule: LeapRule,
  limits: Limits,
  reachable: [Voicing],
  beat: Beat,
) -> Bool {
  every to: Voicing {
    if to.completes(limits, beat) {
      every from in reachable {
        if keeps_earlier_rules(rule, limits, from, to) { leaps(voice, rule, limits, from, to) }
      }
    }
  }
}

spec fn ever_leaps(
  voice: Voice,
  rule: LeapRule,
  limits: Limits,
  reachable: [Voicing],
  beat: Beat,
) -> Bool {
  any to: Voicing {
    to.completes(limits, beat) and any from in reachable {
      keeps_earlier_rules(rule, limits, from, to) and leaps(voice, rule, limits, from, to)
    }
  }
}

pub spec fn keeps_earlier_rules(
  rule: LeapRule,
  limits: Limits,
  from: Voicing,
  to: Voicing,
) -> Bool {
  not (rule == :awkward_leap and has_wide_leap(limits, from, to))
}

pub spec fn leaps(
  voice: Voice,
  rule: LeapRule,
  limits: Limits,
  from: Voicing,
  to: Voicing,
) -> Bool {
  (was, now) = match voice {
    :soprano => (from.soprano, to.soprano)
    :alto => (from.alto, to.alto)
    :tenor => (from.tenor, to.tenor)
    :bass => (from.bass, to.bass)
  }

  if rule == :awkward_leap { return leaps_awkwardly(limits, was, now) }
  leaps_too_far(limits.widest_leap, was, now)
}
