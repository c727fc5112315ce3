// Decides whether a score may stand, and if not, says which beat and which rule stop it.
import ../share/chords { Chord }
import ../share/pieces { Limits }
import ../share/scores { Beat, Place, Score, writers }
import ../share/voices { Voice }
import ../share/wording { listed }
import ./blame
import ./finishing
import ./harmony { Move, Voicing }
import ./lookahead
import ./rulebook

pub table Rule | title: Str {
  range        | "out of range"
  order        | "crossed voices"
  chord        | "no allowed chord"
  set_chord    | "not the set chord"
  six_four     | "fifth in the bass"
  spacing      | "voices too far apart"
  leap         | "too large a leap"
  awkward_leap | "awkward leap"
  fifths       | "parallel fifths"
  octaves      | "parallel octaves"
}

pub data Fault { rule: Rule, detail: Text }
pub data Refusal { place: Place, fault: Fault }

pub type BadLeap = too_wide | awkward

// The sections that would have no way forward.
pub type Stuck = each_of(List<Voice>) | one_of(List<Voice>)

pub fn Refusal.message(self) -> Text { "{@place.name()}: {@fault.rule.title}. {@fault.detail}" }

// Returns none if the score can be finished. The search alone decides that, and the rest of this
// file only finds the words.
pub fn judge(score: Score) -> Refusal? {
  claim if scores.are_whole(score.piece.melody, score.entries) {
    (result is none) == rulebook.can_be_finished(score)
  }

  claim if result is some(it) {
    blame.is_right(score.piece.limits, score.beats(), it.place, it.fault.rule)
  }

  claim never panics
  claim terminates

  beats = score.beats()
  proof if scores.are_whole(score.piece.melody, score.entries) {
    finishing.is_filling_in(score, [], beats)
  }

  judge_beats(score.piece.limits, beats)
}

pub fn judge_beats(limits: Limits, beats: [Beat]) -> Refusal? {
  claim (result is none) == any path: List<Voicing> {
    harmony.is_legal(limits, beats, path) and path.size == beats.size
  }

  claim if result is some(it) { blame.is_right(limits, beats, it.place, it.fault.rule) }

  claim never panics
  claim terminates

  dead_end = try lookahead.find_dead_end(limits, beats)
  Refusal { place: beats[dead_end.at].place, fault: explain(limits, beats, dead_end) }
}

// A fault in the notes that are written is the easiest to mend, so those are looked for first.
fn explain(limits: Limits, beats: [Beat], dead_end: lookahead.DeadEnd) -> Fault {
  proved require dead_end.is_accurate(limits, beats)
  claim blame.stops(result.rule, limits, beats, dead_end.at)

  beat = beats[dead_end.at]

  // The first beat is compared with itself, since no voice moves to reach it.
  before = beats[max(0, dead_end.at - 1)]
  out_of_range(limits, beat)
    else crossed_voices(limits, beat)
    else outside_the_chords(limits, beat)
    else outside_the_set_chord(limits, beat)
    else fifth_in_the_bass(limits, beat)
    else too_far_apart(limits, beat)
    else wide_leap(limits, before, beat)
    else awkward_leap(limits, before, beat)
    else parallel_fifths(limits, before, beat)
    else parallel_octaves(limits, before, beat)
    else no_way_to_complete(limits, beat)
    else no_way_to_reach(limits, dead_end.reachable, before, beat)
}

fn out_of_range(limits: Limits, beat: Beat) -> Fault? {
  claim if blame.is_out_of_range(limits, beat) { result?.rule == :range } else { result is none }

  for voice in Voice.all {
    note = beat.note(voice) else continue
    if limits.ranges.get(voice).has(note) { continue }
    detail = "The {voice.singers} sing from {limits.spell_range(voice)}, so they can't reach {limits.spell(note)}."
    return Fault { rule: :range, detail }
  }

  none
}

fn crossed_voices(limits: Limits, beat: Beat) -> Fault? {
  claim if blame.is_crossed(beat) { result?.rule == :order } else { result is none }

  for i in 1..Voice.all.size {
    (upper, lower) = (Voice.all[i - 1], Voice.all[i])
    (some(high), some(low)) = (beat.note(upper), beat.note(lower)) else continue
    if low <= high { continue }
    detail =
      "The {lower.singers}' {limits.spell(low)} is above the {upper.singers}' {limits.spell(high)}."
    return Fault { rule: :order, detail }
  }

  none
}

fn outside_the_chords(limits: Limits, beat: Beat) -> Fault? {
  claim if result is some(fault) { fault.rule == :chord and not blame.has_chord(limits, beat) }
  claim (result is none) == any chord in limits.chords { blame.is_part_of(chord, beat) }

  notes = beat.notes()
  prove every chord in limits.chords {
    notes.all(note => chord.has(note)) == blame.is_part_of(chord, beat)
  } by {
    parts_agree(chord, beat)
  }

  if limits.fits_a_chord(notes) { return none }
  Fault { rule: :chord, detail: "None of the chords has {spell_notes(limits, beat)}." }
}

fn outside_the_set_chord(limits: Limits, beat: Beat) -> Fault? {
  claim if blame.strays_from_set_chord(limits, beat) {
    result?.rule == :set_chord
  } else {
    result is none
  }

  set = try beat.set_chord
  proof parts_agree(set.chord, beat)
  wanted = "This beat has to be {limits.spell_chord(set)}"
  for voice in Voice.all {
    note = beat.note(voice) else continue
    if set.chord.has(note) { continue }
    return Fault {
      rule: :set_chord,
      detail: "{wanted}, and the {voice.singers}' {limits.spell(note)} isn't in it.",
    }
  }

  voicing = try harmony.written_voicing(beat)
  if not set.allows_bass(voicing.bass) {
    return Fault {
      rule: :set_chord,
      detail: "{wanted}, so the basses can't sing {limits.spell(voicing.bass)}.",
    }
  }

  proof harmony.chords_agree(set.chord, voicing)
  prove every chord in limits.chords {
    chord.is_made_by(voicing.notes()) == rulebook.sings(chord, voicing)
  } by {
    harmony.chords_agree(chord, voicing)
  }

  // These are all notes of the set chord, but G7 without its F is G.
  if set.chord.is_made_by(voicing.notes()) { return none }
  made = try limits.chords.first_where(chord => chord.is_made_by(voicing.notes()))
  Fault {
    rule: :set_chord,
    detail: "{wanted}, but {spell_notes(limits, beat)} make {made.name()}.",
  }
}

fn fifth_in_the_bass(limits: Limits, beat: Beat) -> Fault? {
  claim if blame.has_written_six_four(limits, beat) {
    result?.rule == :six_four
  } else {
    result is none
  }

  voicing = try harmony.written_voicing(beat)
  if not voicing.has_fifth_in_bass(limits, beat.set_chord) { return none }
  detail = "The basses' {limits.spell(voicing.bass)} is the fifth of the chord that {spell_notes(limits, beat)} make."
  Fault { rule: :six_four, detail }
}

fn too_far_apart(limits: Limits, beat: Beat) -> Fault? {
  claim if blame.has_written_wide_spacing(limits, beat) {
    result?.rule == :spacing
  } else {
    result is none
  }

  for (upper, lower) in [(Voice.soprano, Voice.alto), (Voice.alto, Voice.tenor)] {
    (some(high), some(low)) = (beat.note(upper), beat.note(lower)) else continue
    if not harmony.is_too_far_below(limits, high, low) { continue }
    detail = "The {lower.singers}' {limits.spell(low)} is more than an octave below the {upper.singers}' {limits.spell(high)}."
    return Fault { rule: :spacing, detail }
  }

  none
}

fn written_move(voice: Voice, before: Beat, beat: Beat) -> Move? {
  Move { from: try before.note(voice), to: try beat.note(voice) }
}

fn wide_leap(limits: Limits, before: Beat, beat: Beat) -> Fault? {
  claim if blame.has_written_wide_leap(limits, before, beat) {
    result?.rule == :leap
  } else {
    result is none
  }

  for voice in writers {
    move = written_move(voice, before, beat) else continue
    if not move.is_too_wide(limits) { continue }
    detail = "The {voice.singers} leap from {spell_move(limits, move)}, which is more than {limits.widest_leap.phrase}."
    return Fault { rule: :leap, detail }
  }

  none
}

fn awkward_leap(limits: Limits, before: Beat, beat: Beat) -> Fault? {
  claim if blame.has_written_awkward_leap(limits, before, beat) {
    result?.rule == :awkward_leap
  } else {
    result is none
  }

  for voice in writers {
    move = written_move(voice, before, beat) else continue
    if not move.is_awkward(limits) { continue }
    interval = if move.is_tritone() { "a tritone" } else { "a seventh" }
    detail = "The {voice.singers} leap from {spell_move(limits, move)}, which is {interval}."
    return Fault { rule: :awkward_leap, detail }
  }

  none
}

fn parallel_fifths(limits: Limits, before: Beat, beat: Beat) -> Fault? {
  claim if blame.has_written_fifths(before, beat) {
    result?.rule == :fifths
  } else {
    result is none
  }

  pair = try parallel_pair(limits, before, beat, harmony.are_parallel_fifths)
  Fault { rule: :fifths, detail: "The {pair} move together, a fifth apart." }
}

fn parallel_octaves(limits: Limits, before: Beat, beat: Beat) -> Fault? {
  claim if blame.has_written_octaves(limits, before, beat) {
    result?.rule == :octaves
  } else {
    result is none
  }

  if not limits.stricter.no_parallel_octaves { return none }
  pair = try parallel_pair(limits, before, beat, harmony.are_parallel_octaves)
  Fault { rule: :octaves, detail: "The {pair} move together, in unison or octaves." }
}

// Names the first two voices whose written moves are parallel, with their notes.
fn parallel_pair(
  limits: Limits,
  before: Beat,
  beat: Beat,
  are_parallel: fn(Move, Move) -> Bool,
) -> Text? {
  for i, upper in Voice.all {
    high = written_move(upper, before, beat) else continue
    for lower in Voice.all[i + 1..] {
      low = written_move(lower, before, beat) else continue
      if not are_parallel(high, low) { continue }
      return "{upper.singers} ({spell_move(limits, high)}) and the {lower.singers} ({spell_move(limits, low)})"
    }
  }

  none
}

// The written notes break no rule by themselves, so the next two say what stops the voices still to
// come. They add one rule at a time, until no way is left. This has the rules about one beat.
fn no_way_to_complete(limits: Limits, beat: Beat) -> Fault? {
  claim result?.rule == blame.first_to_rule_out(limits, beat)

  (voicings, set) = (lookahead.chord_voicings(limits, beat), beat.set_chord)
  if voicings.is_empty() {
    return Fault { rule: :chord, detail: why_no_chord(limits, beat) }
  }

  stuck = no_way_beneath(limits, beat, goal_of(limits, beat))
  if not voicings.any(it => it.is_as_set(set)) {
    return Fault { rule: :set_chord, detail: "{stuck}." }
  }

  if not voicings.any(it => it.is_as_set(set) and not it.has_fifth_in_bass(limits, set)) {
    return Fault { rule: :six_four, detail: "{stuck}, without its fifth in the bass." }
  }

  if not voicings.any(it => it.suits(limits, set)) {
    detail = "{stuck}, without the altos or tenors being more than an octave below the voice above."
    return Fault { rule: :spacing, detail }
  }

  none
}

// This has the rules about the move from the beat before.
fn no_way_to_reach(limits: Limits, reachable: [Voicing], before: Beat, beat: Beat) -> Fault {
  spec must_leap = every to: Voicing {
    if to.completes(limits, beat) {
      every from in reachable { rulebook.has_wide_leap(limits, from, to) }
    }
  }

  spec must_leap_badly = every to: Voicing {
    if to.completes(limits, beat) {
      every from in reachable {
        rulebook.has_wide_leap(limits, from, to) or rulebook.has_awkward_leap(limits, from, to)
      }
    }
  }

  spec must_leap_badly_or_make_fifths = every to: Voicing {
    if to.completes(limits, beat) {
      every from in reachable {
        rulebook.has_wide_leap(limits, from, to)
          or rulebook.has_awkward_leap(limits, from, to)
          or rulebook.has_fifths(from, to)
      }
    }
  }

  claim result.rule
    == if must_leap {
      :leap
    } else if must_leap_badly {
      :awkward_leap
    } else if must_leap_badly_or_make_fifths {
      :fifths
    } else {
      :octaves
    }

  voicings = lookahead.voicings(limits, beat)
  goal = goal_of(limits, beat)
  if voicings.all(to => reachable.all(from => harmony.has_wide_leap(limits, from, to))) {
    stuck = no_way_for(who_would_leap(:too_wide, limits, reachable, beat), goal)
    return Fault {
      rule: :leap,
      detail: "{stuck} without leaping more than {limits.widest_leap.phrase}.",
    }
  }

  if voicings.all(to => reachable.all(from => {
    harmony.has_wide_leap(limits, from, to) or harmony.has_awkward_leap(limits, from, to)
  })) {
    stuck = no_way_for(who_would_leap(:awkward, limits, reachable, beat), goal)
    return Fault { rule: :awkward_leap, detail: "{stuck} without leaping a tritone or a seventh." }
  }

  // A sketch can have a gap, so a voice with a note on this beat may still have no way to reach it.
  moving = writers.filter(voice => written_move(voice, before, beat) is none)
  stuck = no_way_for(:each_of(moving), goal)
  if voicings.all(to => reachable.all(from => {
    harmony.has_wide_leap(limits, from, to)
      or harmony.has_awkward_leap(limits, from, to)
      or harmony.has_parallel_fifths(from, to)
  })) {
    detail = "{stuck}, since each one within their reach makes parallel fifths."
    return Fault { rule: :fifths, detail }
  }

  Fault {
    rule: :octaves,
    detail: "{stuck} without two voices moving together in unison or octaves.",
  }
}

fn who_would_leap(kind: BadLeap, limits: Limits, reachable: [Voicing], beat: Beat) -> Stuck {
  claim blame.names_leapers(result, kind, limits, reachable, beat)

  voicings = lookahead.voicings(limits, beat)
  in_every_way = writers.filter(voice => voicings.all(to => reachable.all(from => {
    not kind.is_judged(limits, from, to) or kind.is_made_by(voice, limits, from, to)
  })))

  if not in_every_way.is_empty() { return :each_of(in_every_way) }

  :one_of(writers.filter(voice => voicings.any(to => reachable.any(from => {
    kind.is_judged(limits, from, to) and kind.is_made_by(voice, limits, from, to)
  }))))
}

// Too large a leap comes first in the order, so a way that has one says nothing about awkward ones.
fn BadLeap.is_judged(self, limits: Limits, from: Voicing, to: Voicing) -> Bool {
  self is :too_wide or not harmony.has_wide_leap(limits, from, to)
}

fn BadLeap.is_made_by(self, voice: Voice, limits: Limits, from: Voicing, to: Voicing) -> Bool {
  claim result == blame.leaps(voice, self, limits, from, to)

  move = Move { from: from.notes()[Int(voice)], to: to.notes()[Int(voice)] }
  match self {
    :too_wide => move.is_too_wide(limits)
    :awkward => move.is_awkward(limits)
  }
}

fn why_no_chord(limits: Limits, beat: Beat) -> Text {
  if harmony.written_voicing(beat) is none { return "{no_way_beneath(limits, beat, "a chord")}." }
  "{spell_notes(limits, beat)} leave out a note of the chord."
}

fn goal_of(limits: Limits, beat: Beat) -> Text {
  beat.set_chord.map(set => "the set chord {limits.spell_chord(set)}") else "a chord"
}

fn no_way_beneath(limits: Limits, beat: Beat, goal: Str) -> Text {
  waiting = writers.filter(voice => beat.note(voice) is none)
  "{no_way_for(:each_of(waiting), goal)} in their range, beneath {spell_notes(limits, beat)}"
}

fn no_way_for(stuck: Stuck, goal: Str) -> Text {
  sections = match stuck {
    :each_of(voices) => listed(voices.map(voice => Text(voice.singers)))
    :one_of(voices) =>
      listed(voices.map(voice => Text(voice.singers)), between: ", the ", before_last: " or the ")
  }

  "The {sections} would have no way to complete {goal} there"
}

fn spell_move(limits: Limits, move: Move) -> Text {
  "{limits.spell(move.from)} to {limits.spell(move.to)}"
}

fn spell_notes(limits: Limits, beat: Beat) -> Text {
  listed(beat.notes().map(note => limits.spell(note)))
}

// ## For the proof

proof fn parts_agree(chord: Chord, beat: Beat) {
  claim blame.is_part_of(chord, beat) == beat.notes().all(note => chord.has(note))
  claim blame.is_part_of(chord, beat) == every voice in Voice.all {
    if beat.note(voice) is some(note) { chord.has(note) }
  }

  harmony.notes_agree(chord, beat.soprano)
  if beat.alto is some(note) { harmony.notes_agree(chord, note) }
  if beat.tenor is some(note) { harmony.notes_agree(chord, note) }
  if beat.bass is some(note) { harmony.notes_agree(chord, note) }
}
