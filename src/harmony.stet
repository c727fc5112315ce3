// The rules of harmony. Some are about one beat, and the rest about the move to the next.
import ../share/chords { Chord, SetChord }
import ../share/pieces { Limits, Ranges }
import ../share/pitches { Pitch, octave }
import ../share/scores { Beat }
import ../share/voices { Voice }
import ./rulebook

const tritone = 6
const perfect_fifth = 7
const minor_seventh = 10
const major_seventh = 11

// A note for each of the four voices.
pub data Voicing { soprano: Pitch, alto: Pitch, tenor: Pitch, bass: Pitch }

pub fn Voicing.notes(self) -> [Pitch; 4] { [@soprano, @alto, @tenor, @bass] }

pub fn Voicing.is_in_order(self) -> Bool { @soprano >= @alto >= @tenor >= @bass }

// Whether this has every note that's already written on the beat.
pub fn Voicing.keeps(self, beat: Beat) -> Bool {
  @soprano == beat.soprano
    and @alto == (beat.alto else @alto)
    and @tenor == (beat.tenor else @tenor)
    and @bass == (beat.bass else @bass)
}

fn Voicing.is_in_range(self, ranges: Ranges) -> Bool {
  ranges.soprano.has(@soprano)
    and ranges.alto.has(@alto)
    and ranges.tenor.has(@tenor)
    and ranges.bass.has(@bass)
}

// Whether the choir could sing this on the beat, whatever chord it makes.
pub fn Voicing.fits(self, ranges: Ranges, beat: Beat) -> Bool {
  @keeps(beat) and @is_in_range(ranges) and @is_in_order()
}

// Whether this fills in the beat with any of the allowed chords.
pub fn Voicing.makes_a_chord(self, limits: Limits, beat: Beat) -> Bool {
  claim result == (@keeps(beat) and rulebook.allows_chord(limits, self))

  prove every chord in limits.chords {
    chord.is_made_by(@notes()) == rulebook.sings(chord, self)
  } by {
    chords_agree(chord, self)
  }

  @fits(limits.ranges, beat) and limits.chords.any(chord => chord.is_made_by(@notes()))
}

pub fn Voicing.is_as_set(self, set: SetChord?) -> Bool {
  claim result == rulebook.sings_as_set(set, self)

  it = set else return true
  proof chords_agree(it.chord, self)
  it.chord.is_made_by(@notes()) and it.allows_bass(@bass)
}

// Whether this is a six-four chord, in a relay that forbids those unless the director sets one.
pub fn Voicing.has_fifth_in_bass(self, limits: Limits, set: SetChord?) -> Bool {
  claim result == rulebook.has_fifth_in_bass(limits, set, self)

  if not limits.stricter.no_six_fours { return false }
  if set is some(it) and it.bass is not none and it.allows_bass(@bass) { return false }
  prove every chord in limits.chords {
    (chord.is_six_four_over(@bass) and chord.is_made_by(@notes()))
      == rulebook.is_six_four(chord, self)
  } by {
    six_fours_agree(chord, self)
  }

  limits.chords.any(chord => chord.is_six_four_over(@bass) and chord.is_made_by(@notes()))
}

// This is for the altos and the tenors, each beneath the voice above. The basses are free.
pub fn is_too_far_below(limits: Limits, upper: Pitch, lower: Pitch) -> Bool {
  limits.stricter.close_spacing and upper - lower > octave
}

pub fn Voicing.is_spread_out(self, limits: Limits) -> Bool {
  claim result == rulebook.is_spread_out(limits, self)

  is_too_far_below(limits, @soprano, @alto) or is_too_far_below(limits, @alto, @tenor)
}

// Whether a voicing that makes a chord keeps the other rules about one beat.
pub fn Voicing.suits(self, limits: Limits, set: SetChord?) -> Bool {
  @is_as_set(set) and not @has_fifth_in_bass(limits, set) and not @is_spread_out(limits)
}

// Whether this is a way to fill in the beat that keeps every rule about one beat.
pub fn Voicing.completes(self, limits: Limits, beat: Beat) -> Bool {
  claim result == (@keeps(beat) and rulebook.allows_beat(limits, beat.set_chord, self))

  @makes_a_chord(limits, beat) and @suits(limits, beat.set_chord)
}

// The beat's own notes, once all four are written.
pub fn written_voicing(beat: Beat) -> Voicing? {
  Voicing { soprano: beat.soprano, alto: try beat.alto, tenor: try beat.tenor, bass: try beat.bass }
}

// One voice's way from a beat to the next.
pub data Move { from: Pitch, to: Pitch }

// This is none until the voice has a note on both beats.
pub fn written_move(voice: Voice, before: Beat, beat: Beat) -> Move? {
  Move { from: try before.note(voice), to: try beat.note(voice) }
}

fn Move.semitones(self) -> Int { (@to - @from).abs() }

pub fn Move.is_too_wide(self, limits: Limits) -> Bool {
  claim result == rulebook.leaps_too_far(limits.widest_leap, @from, @to)

  @semitones() > limits.widest_leap.semitones
}

pub fn Move.is_tritone(self) -> Bool { @semitones() == tritone }

fn Move.is_seventh(self) -> Bool { minor_seventh <= @semitones() <= major_seventh }

pub fn Move.is_awkward(self, limits: Limits) -> Bool {
  claim result == rulebook.leaps_awkwardly(limits, @from, @to)

  // This never refuses the widest leap that the director chose, or a fourth or less.
  claim if @semitones() == limits.widest_leap.semitones or @semitones() <= 5 { not result }

  limits.no_awkward_leaps and (@is_tritone() or @is_seventh())
}

fn is_fifth(upper: Pitch, lower: Pitch) -> Bool { (upper - lower) % octave == perfect_fifth }

pub fn are_parallel_fifths(upper: Move, lower: Move) -> Bool {
  // The brief's words are "two voices move together while staying a fifth apart".
  spec stay_a_fifth_apart = upper.from - lower.from == 7 and upper.to - lower.to == 7
  claim if stay_a_fifth_apart { result == (upper.to != upper.from) }
  claim result == rulebook.move_in_fifths(upper.from, upper.to, lower.from, lower.to)

  // This refuses no held note, no contrary motion, and no parallel fourths or octaves.
  claim if (upper.to - upper.from) * (lower.to - lower.from) <= 0 { not result }
  claim if (upper.to - lower.to) % 12 is 0 | 5 { not result }

  go_together(upper, lower) and is_fifth(upper.from, lower.from) and is_fifth(upper.to, lower.to)
}

fn is_octave(upper: Pitch, lower: Pitch) -> Bool { upper % octave == lower % octave }

pub fn are_parallel_octaves(upper: Move, lower: Move) -> Bool {
  claim result == rulebook.move_in_octaves(upper.from, upper.to, lower.from, lower.to)

  // Held notes and contrary motion are fine.
  claim if (upper.to - upper.from) * (lower.to - lower.from) <= 0 { not result }

  go_together(upper, lower) and is_octave(upper.from, lower.from) and is_octave(upper.to, lower.to)
}

fn go_together(upper: Move, lower: Move) -> Bool {
  both_rise = upper.to > upper.from and lower.to > lower.from
  both_fall = upper.to < upper.from and lower.to < lower.from
  both_rise or both_fall
}

fn moves(from: Voicing, to: Voicing) -> (Move, Move, Move, Move) {
  (
    Move { from: from.soprano, to: to.soprano },
    Move { from: from.alto, to: to.alto },
    Move { from: from.tenor, to: to.tenor },
    Move { from: from.bass, to: to.bass },
  )
}

// The melody is the director's, so it may leap as it likes.
pub fn has_wide_leap(limits: Limits, from: Voicing, to: Voicing) -> Bool {
  claim result == rulebook.has_wide_leap(limits, from, to)

  (_, alto, tenor, bass) = moves(from, to)
  alto.is_too_wide(limits) or tenor.is_too_wide(limits) or bass.is_too_wide(limits)
}

pub fn has_awkward_leap(limits: Limits, from: Voicing, to: Voicing) -> Bool {
  claim result == rulebook.has_awkward_leap(limits, from, to)

  (_, alto, tenor, bass) = moves(from, to)
  alto.is_awkward(limits) or tenor.is_awkward(limits) or bass.is_awkward(limits)
}

fn any_two_voices(from: Voicing, to: Voicing, are_parallel: fn(Move, Move) -> Bool) -> Bool {
  (soprano, alto, tenor, bass) = moves(from, to)
  are_parallel(soprano, alto)
    or are_parallel(soprano, tenor)
    or are_parallel(soprano, bass)
    or are_parallel(alto, tenor)
    or are_parallel(alto, bass)
    or are_parallel(tenor, bass)
}

pub fn has_parallel_fifths(from: Voicing, to: Voicing) -> Bool {
  claim result == rulebook.has_fifths(from, to)

  any_two_voices(from, to, are_parallel_fifths)
}

fn has_forbidden_octaves(limits: Limits, from: Voicing, to: Voicing) -> Bool {
  claim result == rulebook.has_octaves(limits, from, to)

  limits.stricter.no_parallel_octaves and any_two_voices(from, to, are_parallel_octaves)
}

pub fn may_follow(limits: Limits, from: Voicing, to: Voicing) -> Bool {
  // No lower voice and no pair of voices is left out, and nothing else is refused.
  spec was = from.notes()
  spec now = to.notes()
  spec leaps = any i in 1..4 { (now[i] - was[i]).abs() > limits.widest_leap.semitones }
  spec is_awkward = limits.no_awkward_leaps
    and any i in 1..4 { (now[i] - was[i]).abs() is 6 | 10 | 11 }
  spec makes_fifths = any i in 0..4 {
    any j in i + 1..4 {
      are_parallel_fifths(Move { from: was[i], to: now[i] }, Move { from: was[j], to: now[j] })
    }
  }

  spec makes_octaves = limits.stricter.no_parallel_octaves and any i in 0..4 {
    any j in i + 1..4 {
      are_parallel_octaves(Move { from: was[i], to: now[i] }, Move { from: was[j], to: now[j] })
    }
  }

  claim result == (not leaps and not is_awkward and not makes_fifths and not makes_octaves)
  claim result == rulebook.allows_move(limits, from, to)

  not has_wide_leap(limits, from, to)
    and not has_awkward_leap(limits, from, to)
    and not has_parallel_fifths(from, to)
    and not has_forbidden_octaves(limits, from, to)
}

// Whether `path` fills in the first few beats, or all of them, without breaking any rule.
pub spec fn is_legal(limits: Limits, beats: [Beat], path: [Voicing]) -> Bool {
  path.size <= beats.size
    and every i in 0..path.size { path[i].completes(limits, beats[i]) }
    and every i in 1..path.size { may_follow(limits, path[i - 1], path[i]) }
}

pub spec fn can_fill(limits: Limits, beats: [Beat], count: Int) -> Bool {
  any path: List<Voicing> { is_legal(limits, beats, path) and path.size == count }
}

// ## For the proof

// The code counts a chord's notes in fifths, and the rulebook counts them in semitones.
pub proof fn chords_agree(chord: Chord, voicing: Voicing) {
  claim chord.is_made_by(voicing.notes()) == rulebook.sings(chord, voicing)

  prove every note in voicing.notes() {
    every interval in chord.quality.intervals {
      (pitches.pitch_class(chord.root + interval) == note % 12)
        == (rulebook.above_root(chord, note) == (7 * interval).floor_mod(12))
    }
  }

  cases chord.quality
}

pub proof fn notes_agree(chord: Chord, note: Pitch) {
  claim chord.has(note) == rulebook.shape(chord.quality).has(rulebook.above_root(chord, note))

  prove every interval in chord.quality.intervals {
    (pitches.pitch_class(chord.root + interval) == note % 12)
      == (rulebook.above_root(chord, note) == (7 * interval).floor_mod(12))
  }

  cases chord.quality
}

proof fn six_fours_agree(chord: Chord, voicing: Voicing) {
  claim (chord.is_six_four_over(voicing.bass) and chord.is_made_by(voicing.notes()))
    == rulebook.is_six_four(chord, voicing)

  chords_agree(chord, voicing)
  cases chord.quality
}
