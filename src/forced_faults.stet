// Says what stops the voices still to come, on a beat whose written notes break no rule.
import ../share/pieces { Limits }
import ../share/scores { Beat, writers }
import ../share/voices { Voice }
import ../share/wording { alternatives, capitalized, listed }
import ./blame
import ./faults { Fault, Rule, spell_notes }
import ./harmony { Move, Voicing, written_move }
import ./lookahead

// This adds one rule at a time, until no way is left.
pub fn find(limits: Limits, beats: [Beat], dead_end: lookahead.DeadEnd) -> Fault {
  proved require dead_end.is_accurate(limits, beats)
  claim result.rule == blame.first_forced(limits, beats, dead_end.at)

  // No voice moves to reach the first beat, so a dead end there always has a fault on the beat.
  at = dead_end.at
  fault_on_beat(limits, beats[at])
    else fault_in_move(limits, dead_end.reachable, beats[at - 1], beats[at])
}

fn fault_on_beat(limits: Limits, beat: Beat) -> Fault? {
  claim result?.rule == blame.first_to_rule_out(limits, beat)

  (voicings, set) = (lookahead.chord_voicings(limits, beat), beat.set_chord)
  if voicings.is_empty() {
    return Fault { rule: :chord, detail: say_why_no_chord(limits, beat) }
  }

  opening = say_no_way_beneath(limits, beat, name_goal(limits, beat))
  if not voicings.any(it => it.is_as_set(set)) {
    return Fault { rule: :set_chord, detail: "{opening}." }
  }

  if not voicings.any(it => it.is_as_set(set) and not it.has_fifth_in_bass(limits, set)) {
    return Fault { rule: :six_four, detail: "{opening}, without its fifth in the bass." }
  }

  if not voicings.any(it => it.suits(limits, set)) {
    detail =
      "{opening}, without the altos or tenors being more than an octave below the voice above."
    return Fault { rule: :spacing, detail }
  }

  none
}

// `reachable` has each voicing that the beat before could have.
fn fault_in_move(limits: Limits, reachable: [Voicing], before: Beat, beat: Beat) -> Fault {
  claim result.rule == blame.first_to_rule_out_move(limits, reachable, beat)

  voicings = lookahead.voicings(limits, beat)
  goal = name_goal(limits, beat)
  if voicings.all(to => reachable.all(from => harmony.has_wide_leap(limits, from, to))) {
    opening = say_no_way(who_would_leap(:wide_leap, limits, reachable, beat), goal)
    return Fault {
      rule: :wide_leap,
      detail: "{opening} without leaping more than {limits.widest_leap.phrase}.",
    }
  }

  if voicings.all(to => reachable.all(from => {
    harmony.has_wide_leap(limits, from, to) or harmony.has_awkward_leap(limits, from, to)
  })) {
    opening = say_no_way(who_would_leap(:awkward_leap, limits, reachable, beat), goal)
    return Fault {
      rule: :awkward_leap,
      detail: "{opening} without leaping a tritone or a seventh.",
    }
  }

  // A sketch can have a gap, so a voice with a note on this beat may still have no way to reach it.
  moving = writers.filter(voice => written_move(voice, before, beat) is none)
  opening = say_no_way(:each_of(moving), goal)
  if voicings.all(to => reachable.all(from => {
    harmony.has_wide_leap(limits, from, to)
      or harmony.has_awkward_leap(limits, from, to)
      or harmony.has_parallel_fifths(from, to)
  })) {
    detail = "{opening}, since each one within their reach makes parallel fifths."
    return Fault { rule: :fifths, detail }
  }

  Fault {
    rule: :octaves,
    detail: "{opening} without two voices moving together in unison or octaves.",
  }
}

// ## Who is named

// The sections that would have no way forward.
pub type Sections = each_of(List<Voice>) | one_of(List<Voice>)

pub type LeapRule = Rule where it is :wide_leap | :awkward_leap

fn who_would_leap(rule: LeapRule, limits: Limits, reachable: [Voicing], beat: Beat) -> Sections {
  claim blame.names_leapers(result, rule, limits, reachable, beat)

  voicings = lookahead.voicings(limits, beat)
  in_every_way = writers.filter(voice => voicings.all(to => reachable.all(from => {
    not is_judged_by(rule, limits, from, to) or makes_leap(voice, rule, limits, from, to)
  })))

  if not in_every_way.is_empty() { return :each_of(in_every_way) }

  :one_of(writers.filter(voice => voicings.any(to => reachable.any(from => {
    is_judged_by(rule, limits, from, to) and makes_leap(voice, rule, limits, from, to)
  }))))
}

// Too large a leap comes first in the order, so a way that has one says nothing about awkward ones.
fn is_judged_by(rule: LeapRule, limits: Limits, from: Voicing, to: Voicing) -> Bool {
  rule is :wide_leap or not harmony.has_wide_leap(limits, from, to)
}

fn makes_leap(voice: Voice, rule: LeapRule, limits: Limits, from: Voicing, to: Voicing) -> Bool {
  claim result == blame.leaps(voice, rule, limits, from, to)

  move = Move { from: from.notes()[Int(voice)], to: to.notes()[Int(voice)] }
  if rule is :wide_leap { move.is_too_wide(limits) } else { move.is_awkward(limits) }
}

// ## The words

fn say_why_no_chord(limits: Limits, beat: Beat) -> Text {
  if harmony.written_voicing(beat) is none {
    return "{say_no_way_beneath(limits, beat, "a chord")}."
  }

  "{spell_notes(limits, beat)} leave out a note of the chord."
}

fn say_no_way_beneath(limits: Limits, beat: Beat, goal: Str) -> Text {
  waiting = writers.filter(voice => beat.note(voice) is none)
  "{say_no_way(:each_of(waiting), goal)} in their range, beneath {spell_notes(limits, beat)}"
}

fn say_no_way(sections: Sections, goal: Str) -> Text {
  "{capitalized(name_sections(sections))} would have no way to complete {goal} there"
}

fn name_sections(sections: Sections) -> Text {
  match sections {
    :each_of(voices) => "the {listed(voices.map(voice => Text(voice.singers)))}"
    :one_of(voices) => alternatives(voices.map(voice => "the {voice.singers}"))
  }
}

fn name_goal(limits: Limits, beat: Beat) -> Text {
  beat.set_chord.map(set => "the set chord {limits.spell_chord(set)}") else "a chord"
}
