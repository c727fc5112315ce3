// Says what stops the voices still to come, on a beat whose written notes break no rule.
import ../share/pieces { Limits }
import ../share/scores { Beat, writers }
import ../share/voices { Voice }
import ../share/wording { listed }
import ./blame
import ./faults { Fault, spell_notes }
import ./harmony { Move, Voicing, written_move }
import ./lookahead
import ./rulebook

pub type BadLeap = too_wide | awkward

// The sections that would have no way forward.
pub type Stuck = each_of(List<Voice>) | one_of(List<Voice>)

// This adds one rule at a time, until no way is left. `reachable` has each voicing that the beat
// before could have.
pub fn find(limits: Limits, reachable: [Voicing], before: Beat, beat: Beat) -> Fault {
  no_way_to_complete(limits, beat) else no_way_to_reach(limits, reachable, before, beat)
}

// This has the rules about one beat.
fn no_way_to_complete(limits: Limits, beat: Beat) -> Fault? {
  claim result?.rule == blame.first_to_rule_out(limits, beat)

  (voicings, set) = (lookahead.chord_voicings(limits, beat), beat.set_chord)
  if voicings.is_empty() {
    return Fault { rule: :chord, detail: why_no_chord(limits, beat) }
  }

  stuck = no_way_beneath(limits, beat, goal_of(limits, beat))
  if not voicings.any(it => it.is_as_set(set)) {
    return Fault { rule: :set_chord, detail: "{stuck}." }
  }

  if not voicings.any(it => it.is_as_set(set) and not it.has_fifth_in_bass(limits, set)) {
    return Fault { rule: :six_four, detail: "{stuck}, without its fifth in the bass." }
  }

  if not voicings.any(it => it.suits(limits, set)) {
    detail = "{stuck}, without the altos or tenors being more than an octave below the voice above."
    return Fault { rule: :spacing, detail }
  }

  none
}

// This has the rules about the move from the beat before.
fn no_way_to_reach(limits: Limits, reachable: [Voicing], before: Beat, beat: Beat) -> Fault {
  spec must_leap = every to: Voicing {
    if to.completes(limits, beat) {
      every from in reachable { rulebook.has_wide_leap(limits, from, to) }
    }
  }

  spec must_leap_badly = every to: Voicing {
    if to.completes(limits, beat) {
      every from in reachable {
        rulebook.has_wide_leap(limits, from, to) or rulebook.has_awkward_leap(limits, from, to)
      }
    }
  }

  spec must_leap_badly_or_make_fifths = every to: Voicing {
    if to.completes(limits, beat) {
      every from in reachable {
        rulebook.has_wide_leap(limits, from, to)
          or rulebook.has_awkward_leap(limits, from, to)
          or rulebook.has_fifths(from, to)
      }
    }
  }

  claim result.rule
    == if must_leap {
      :leap
    } else if must_leap_badly {
      :awkward_leap
    } else if must_leap_badly_or_make_fifths {
      :fifths
    } else {
      :octaves
    }

  voicings = lookahead.voicings(limits, beat)
  goal = goal_of(limits, beat)
  if voicings.all(to => reachable.all(from => harmony.has_wide_leap(limits, from, to))) {
    stuck = no_way_for(who_would_leap(:too_wide, limits, reachable, beat), goal)
    return Fault {
      rule: :leap,
      detail: "{stuck} without leaping more than {limits.widest_leap.phrase}.",
    }
  }

  if voicings.all(to => reachable.all(from => {
    harmony.has_wide_leap(limits, from, to) or harmony.has_awkward_leap(limits, from, to)
  })) {
    stuck = no_way_for(who_would_leap(:awkward, limits, reachable, beat), goal)
    return Fault { rule: :awkward_leap, detail: "{stuck} without leaping a tritone or a seventh." }
  }

  // A sketch can have a gap, so a voice with a note on this beat may still have no way to reach it.
  moving = writers.filter(voice => written_move(voice, before, beat) is none)
  stuck = no_way_for(:each_of(moving), goal)
  if voicings.all(to => reachable.all(from => {
    harmony.has_wide_leap(limits, from, to)
      or harmony.has_awkward_leap(limits, from, to)
      or harmony.has_parallel_fifths(from, to)
  })) {
    detail = "{stuck}, since each one within their reach makes parallel fifths."
    return Fault { rule: :fifths, detail }
  }

  Fault {
    rule: :octaves,
    detail: "{stuck} without two voices moving together in unison or octaves.",
  }
}

fn who_would_leap(kind: BadLeap, limits: Limits, reachable: [Voicing], beat: Beat) -> Stuck {
  claim blame.names_leapers(result, kind, limits, reachable, beat)

  voicings = lookahead.voicings(limits, beat)
  in_every_way = writers.filter(voice => voicings.all(to => reachable.all(from => {
    not kind.is_judged(limits, from, to) or kind.is_made_by(voice, limits, from, to)
  })))

  if not in_every_way.is_empty() { return :each_of(in_every_way) }

  :one_of(writers.filter(voice => voicings.any(to => reachable.any(from => {
    kind.is_judged(limits, from, to) and kind.is_made_by(voice, limits, from, to)
  }))))
}

// Too large a leap comes first in the order, so a way that has one says nothing about awkward ones.
fn BadLeap.is_judged(self, limits: Limits, from: Voicing, to: Voicing) -> Bool {
  self is :too_wide or not harmony.has_wide_leap(limits, from, to)
}

fn BadLeap.is_made_by(self, voice: Voice, limits: Limits, from: Voicing, to: Voicing) -> Bool {
  claim result == blame.leaps(voice, self, limits, from, to)

  move = Move { from: from.notes()[Int(voice)], to: to.notes()[Int(voice)] }
  match self {
    :too_wide => move.is_too_wide(limits)
    :awkward => move.is_awkward(limits)
  }
}

fn why_no_chord(limits: Limits, beat: Beat) -> Text {
  if harmony.written_voicing(beat) is none { return "{no_way_beneath(limits, beat, "a chord")}." }
  "{spell_notes(limits, beat)} leave out a note of the chord."
}

fn goal_of(limits: Limits, beat: Beat) -> Text {
  beat.set_chord.map(set => "the set chord {limits.spell_chord(set)}") else "a chord"
}

fn no_way_beneath(limits: Limits, beat: Beat, goal: Str) -> Text {
  waiting = writers.filter(voice => beat.note(voice) is none)
  "{no_way_for(:each_of(waiting), goal)} in their range, beneath {spell_notes(limits, beat)}"
}

fn no_way_for(stuck: Stuck, goal: Str) -> Text {
  sections = match stuck {
    :each_of(voices) => listed(voices.map(voice => Text(voice.singers)))
    :one_of(voices) =>
      listed(voices.map(voice => Text(voice.singers)), between: ", the ", before_last: " or the ")
  }

  "The {sections} would have no way to complete {goal} there"
}

