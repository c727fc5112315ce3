// Finds a rule that the notes on a beat break as they're written, whatever the other voices add.
import ../share/chords { Chord }
import ../share/pieces { Limits }
import ../share/scores { Beat, writers }
import ../share/voices { Voice }
import ./blame
import ./faults { Fault, spell_notes }
import ./harmony { Move, written_move }
import ./rulebook

pub fn find(limits: Limits, beats: [Beat], at: Size) -> Fault? {
  proved require at < beats.size
  claim result?.rule == blame.first_broken(limits, beats, at)

  // The first beat is compared with itself, since no voice moves to reach it.
  (before, beat) = (beats[max(0, at - 1)], beats[at])
  out_of_range(limits, beat)
    else crossed_voices(limits, beat)
    else outside_the_chords(limits, beat)
    else outside_the_set_chord(limits, beat)
    else fifth_in_the_bass(limits, beat)
    else too_far_apart(limits, beat)
    else wide_leap(limits, before, beat)
    else awkward_leap(limits, before, beat)
    else parallel_fifths(limits, before, beat)
    else parallel_octaves(limits, before, beat)
}

fn out_of_range(limits: Limits, beat: Beat) -> Fault? {
  claim if blame.is_out_of_range(limits, beat) { result?.rule == :range } else { result is none }

  for voice in Voice.all {
    note = beat.note(voice) else continue
    if limits.ranges.get(voice).has(note) { continue }
    detail = "The {voice.singers} sing from {limits.spell_range(voice)}, so they can't reach {limits.spell(note)}."
    return Fault { rule: :range, detail }
  }

  none
}

fn crossed_voices(limits: Limits, beat: Beat) -> Fault? {
  claim if blame.is_crossed(beat) { result?.rule == :order } else { result is none }

  for i in 1..Voice.all.size {
    (upper, lower) = (Voice.all[i - 1], Voice.all[i])
    (some(high), some(low)) = (beat.note(upper), beat.note(lower)) else continue
    if low <= high { continue }
    detail =
      "The {lower.singers}' {limits.spell(low)} is above the {upper.singers}' {limits.spell(high)}."
    return Fault { rule: :order, detail }
  }

  none
}

fn outside_the_chords(limits: Limits, beat: Beat) -> Fault? {
  claim if result is some(fault) { fault.rule == :chord and not blame.has_chord(limits, beat) }
  claim (result is none) == any chord in limits.chords { blame.is_part_of(chord, beat) }

  notes = beat.notes()
  prove every chord in limits.chords {
    notes.all(note => chord.has(note)) == blame.is_part_of(chord, beat)
  } by {
    parts_agree(chord, beat)
  }

  if limits.fits_a_chord(notes) { return none }
  Fault { rule: :chord, detail: "None of the chords has {spell_notes(limits, beat)}." }
}

fn outside_the_set_chord(limits: Limits, beat: Beat) -> Fault? {
  claim if blame.strays_from_set_chord(limits, beat) {
    result?.rule == :set_chord
  } else {
    result is none
  }

  set = try beat.set_chord
  proof parts_agree(set.chord, beat)
  wanted = "This beat has to be {limits.spell_chord(set)}"
  for voice in Voice.all {
    note = beat.note(voice) else continue
    if set.chord.has(note) { continue }
    return Fault {
      rule: :set_chord,
      detail: "{wanted}, and the {voice.singers}' {limits.spell(note)} isn't in it.",
    }
  }

  voicing = try harmony.written_voicing(beat)
  if not set.allows_bass(voicing.bass) {
    return Fault {
      rule: :set_chord,
      detail: "{wanted}, so the basses can't sing {limits.spell(voicing.bass)}.",
    }
  }

  proof harmony.chords_agree(set.chord, voicing)
  prove every chord in limits.chords {
    chord.is_made_by(voicing.notes()) == rulebook.sings(chord, voicing)
  } by {
    harmony.chords_agree(chord, voicing)
  }

  // These are all notes of the set chord, but G7 without its F is G.
  if set.chord.is_made_by(voicing.notes()) { return none }
  made = try limits.chords.first_where(chord => chord.is_made_by(voicing.notes()))
  Fault {
    rule: :set_chord,
    detail: "{wanted}, but {spell_notes(limits, beat)} make {made.name()}.",
  }
}

fn fifth_in_the_bass(limits: Limits, beat: Beat) -> Fault? {
  claim if blame.has_written_six_four(limits, beat) {
    result?.rule == :six_four
  } else {
    result is none
  }

  voicing = try harmony.written_voicing(beat)
  if not voicing.has_fifth_in_bass(limits, beat.set_chord) { return none }
  detail = "The basses' {limits.spell(voicing.bass)} is the fifth of the chord that {spell_notes(limits, beat)} make."
  Fault { rule: :six_four, detail }
}

fn too_far_apart(limits: Limits, beat: Beat) -> Fault? {
  claim if blame.has_written_wide_spacing(limits, beat) {
    result?.rule == :spacing
  } else {
    result is none
  }

  for (upper, lower) in [(Voice.soprano, Voice.alto), (Voice.alto, Voice.tenor)] {
    (some(high), some(low)) = (beat.note(upper), beat.note(lower)) else continue
    if not harmony.is_too_far_below(limits, high, low) { continue }
    detail = "The {lower.singers}' {limits.spell(low)} is more than an octave below the {upper.singers}' {limits.spell(high)}."
    return Fault { rule: :spacing, detail }
  }

  none
}

fn wide_leap(limits: Limits, before: Beat, beat: Beat) -> Fault? {
  claim if blame.has_written_wide_leap(limits, before, beat) {
    result?.rule == :wide_leap
  } else {
    result is none
  }

  for voice in writers {
    move = written_move(voice, before, beat) else continue
    if not move.is_too_wide(limits) { continue }
    detail = "The {voice.singers} leap from {spell_move(limits, move)}, which is more than {limits.widest_leap.phrase}."
    return Fault { rule: :wide_leap, detail }
  }

  none
}

fn awkward_leap(limits: Limits, before: Beat, beat: Beat) -> Fault? {
  claim if blame.has_written_awkward_leap(limits, before, beat) {
    result?.rule == :awkward_leap
  } else {
    result is none
  }

  for voice in writers {
    move = written_move(voice, before, beat) else continue
    if not move.is_awkward(limits) { continue }
    interval = if move.is_tritone() { "a tritone" } else { "a seventh" }
    detail = "The {voice.singers} leap from {spell_move(limits, move)}, which is {interval}."
    return Fault { rule: :awkward_leap, detail }
  }

  none
}

fn parallel_fifths(limits: Limits, before: Beat, beat: Beat) -> Fault? {
  claim if blame.has_written_fifths(before, beat) {
    result?.rule == :fifths
  } else {
    result is none
  }

  pair = try parallel_pair(limits, before, beat, harmony.are_parallel_fifths)
  Fault { rule: :fifths, detail: "The {pair} move together, a fifth apart." }
}

fn parallel_octaves(limits: Limits, before: Beat, beat: Beat) -> Fault? {
  claim if blame.has_written_octaves(limits, before, beat) {
    result?.rule == :octaves
  } else {
    result is none
  }

  if not limits.stricter.no_parallel_octaves { return none }
  pair = try parallel_pair(limits, before, beat, harmony.are_parallel_octaves)
  Fault { rule: :octaves, detail: "The {pair} move together, in unison or octaves." }
}

// Names the first two voices whose written moves are parallel, with their notes.
fn parallel_pair(
  limits: Limits,
  before: Beat,
  beat: Beat,
  are_parallel: fn(Move, Move) -> Bool,
) -> Text? {
  for i, upper in Voice.all {
    high = written_move(upper, before, beat) else continue
    for lower in Voice.all[i + 1..] {
      low = written_move(lower, before, beat) else continue
      if not are_parallel(high, low) { continue }
      return "{upper.singers} ({spell_move(limits, high)}) and the {lower.singers} ({spell_move(limits, low)})"
    }
  }

  none
}

fn spell_move(limits: Limits, move: Move) -> Text {
  "{limits.spell(move.from)} to {limits.spell(move.to)}"
}

// ## For the proof

proof fn parts_agree(chord: Chord, beat: Beat) {
  claim blame.is_part_of(chord, beat) == beat.notes().all(note => chord.has(note))
  claim blame.is_part_of(chord, beat) == every voice in Voice.all {
    if beat.note(voice) is some(note) { chord.has(note) }
  }

  harmony.notes_agree(chord, beat.soprano)
  if beat.alto is some(note) { harmony.notes_agree(chord, note) }
  if beat.tenor is some(note) { harmony.notes_agree(chord, note) }
  if beat.bass is some(note) { harmony.notes_agree(chord, note) }
}
