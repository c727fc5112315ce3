// The rules of harmony in NOTES.md, written out a second time for claims to use. None of this runs.
// It calls none of the code that it checks, so that one slip can't change both.
import ../share/chords { Chord, Quality, SetChord }
import ../share/pieces { Leap, Limits, Measure, Melody, Piece, Range, Stricter }
import ../share/pitches { Pitch }
import ../share/scores { Place, Score, are_whole }
import ./harmony { Voicing }

// ## One beat

pub spec fn is_within(range: Range, note: Int) -> Bool { range.low <= note <= range.high }

// A chord's notes, in semitones above its root.
pub spec fn shape(quality: Quality) -> [Int] {
  match quality {
    :major => [0, 4, 7]
    :minor => [0, 3, 7]
    :diminished => [0, 3, 6]
    :suspended => [0, 5, 7]
    :dominant_7 => [0, 4, 7, 10]
    :minor_7 => [0, 3, 7, 10]
    :major_7 => [0, 4, 7, 11]
  }
}

// A root is counted in fifths from C, and a fifth is seven semitones.
pub spec fn above_root(chord: Chord, note: Int) -> Int { (note - 7 * chord.root).floor_mod(12) }

// The voices sing all of the chord's notes, and no others.
pub spec fn sings(chord: Chord, voicing: Voicing) -> Bool {
  sung = [
    above_root(chord, voicing.soprano),
    above_root(chord, voicing.alto),
    above_root(chord, voicing.tenor),
    above_root(chord, voicing.bass),
  ]
  every step in sung { shape(chord.quality).has(step) }
    and every step in shape(chord.quality) { sung.has(step) }
}

// The voices are in range and in order, and sing one of the allowed chords.
pub spec fn allows_chord(limits: Limits, voicing: Voicing) -> Bool {
  opaque
  is_within(limits.ranges.soprano, voicing.soprano)
    and is_within(limits.ranges.alto, voicing.alto)
    and is_within(limits.ranges.tenor, voicing.tenor)
    and is_within(limits.ranges.bass, voicing.bass)
    and voicing.soprano >= voicing.alto >= voicing.tenor >= voicing.bass
    and any chord in limits.chords { sings(chord, voicing) }
}

// Whether this is the note that's set for the basses, in any octave. It's false if none is.
pub spec fn is_set_bass(set: SetChord?, note: Int) -> Bool {
  set?.bass is some(tone) and (note - 7 * tone).floor_mod(12) == 0
}

pub spec fn sings_as_set(set: SetChord?, voicing: Voicing) -> Bool {
  opaque
  it = set else return true
  sings(it.chord, voicing) and (it.bass is none or is_set_bass(set, voicing.bass))
}

// A three-note chord is over its fifth, which is flat if it's diminished.
pub spec fn is_six_four(chord: Chord, voicing: Voicing) -> Bool {
  sings(chord, voicing)
    and shape(chord.quality).size == 3
    and above_root(chord, voicing.bass) is 6 | 7
}

// This and the other stricter rules are only broken in a relay that has them.
pub spec fn has_fifth_in_bass(limits: Limits, set: SetChord?, voicing: Voicing) -> Bool {
  opaque
  limits.stricter.no_six_fours
    and not is_set_bass(set, voicing.bass)
    and any chord in limits.chords { is_six_four(chord, voicing) }
}

pub spec fn is_spread_out(limits: Limits, voicing: Voicing) -> Bool {
  limits.stricter.close_spacing
    and (voicing.alto < voicing.soprano - 12 or voicing.tenor < voicing.alto - 12)
}

// `set` is the chord that's set for this beat, if there is one.
pub spec fn allows_beat(limits: Limits, set: SetChord?, voicing: Voicing) -> Bool {
  allows_chord(limits, voicing)
    and sings_as_set(set, voicing)
    and not has_fifth_in_bass(limits, set, voicing)
    and not is_spread_out(limits, voicing)
}

// ## From one beat to the next

pub spec fn leaps_too_far(widest: Leap, from: Int, to: Int) -> Bool {
  semitones = match widest {
    :third => 4
    :fourth => 5
    :fifth => 7
    :sixth => 9
    :full_octave => 12
  }

  to > from + semitones or to < from - semitones
}

// A tritone or a seventh, down or up, in a relay that started under this rule.
pub spec fn leaps_awkwardly(limits: Limits, from: Int, to: Int) -> Bool {
  limits.no_awkward_leaps and to - from is -11 | -10 | -6 | 6 | 10 | 11
}

// A perfect fifth, with as many octaves added as fit between C2 and C6.
spec fn is_fifth(semitones: Int) -> Bool { semitones is 7 | 19 | 31 | 43 }

pub spec fn move_in_fifths(upper_was: Int, upper: Int, lower_was: Int, lower: Int) -> Bool {
  is_fifth(upper_was - lower_was)
    and is_fifth(upper - lower)
    and upper != upper_was
    and lower != lower_was
    and (upper > upper_was) == (lower > lower_was)
}

// A unison, or as many octaves as fit between C2 and C6.
spec fn is_octave(semitones: Int) -> Bool { semitones.abs() is 0 | 12 | 24 | 36 | 48 }

pub spec fn move_in_octaves(upper_was: Int, upper: Int, lower_was: Int, lower: Int) -> Bool {
  is_octave(upper_was - lower_was)
    and is_octave(upper - lower)
    and upper != upper_was
    and lower != lower_was
    and (upper > upper_was) == (lower > lower_was)
}

pub spec fn has_wide_leap(limits: Limits, from: Voicing, to: Voicing) -> Bool {
  leaps_too_far(limits.widest_leap, from.alto, to.alto)
    or leaps_too_far(limits.widest_leap, from.tenor, to.tenor)
    or leaps_too_far(limits.widest_leap, from.bass, to.bass)
}

pub spec fn has_awkward_leap(limits: Limits, from: Voicing, to: Voicing) -> Bool {
  leaps_awkwardly(limits, from.alto, to.alto)
    or leaps_awkwardly(limits, from.tenor, to.tenor)
    or leaps_awkwardly(limits, from.bass, to.bass)
}

pub spec fn has_fifths(from: Voicing, to: Voicing) -> Bool {
  was = [from.soprano, from.alto, from.tenor, from.bass]
  now = [to.soprano, to.alto, to.tenor, to.bass]
  any i in 0..4 {
    any j in i + 1..4 { move_in_fifths(was[i], now[i], was[j], now[j]) }
  }
}

pub spec fn has_octaves(limits: Limits, from: Voicing, to: Voicing) -> Bool {
  was = [from.soprano, from.alto, from.tenor, from.bass]
  now = [to.soprano, to.alto, to.tenor, to.bass]
  limits.stricter.no_parallel_octaves and any i in 0..4 {
    any j in i + 1..4 { move_in_octaves(was[i], now[i], was[j], now[j]) }
  }
}

pub spec fn allows_move(limits: Limits, from: Voicing, to: Voicing) -> Bool {
  opaque
  not has_wide_leap(limits, from, to)
    and not has_awkward_leap(limits, from, to)
    and not has_fifths(from, to)
    and not has_octaves(limits, from, to)
}

// With no set chord and no stricter rule, a beat only has to be an allowed chord, in range and in
// order, and a move is judged only for its leaps and for parallel fifths.
pub proof fn plain_relay_has_only_the_common_rules(limits: Limits, from: Voicing, to: Voicing) {
  require limits.stricter
    == Stricter { no_parallel_octaves: false, close_spacing: false, no_six_fours: false }
  claim allows_beat(limits, none, to) == allows_chord(limits, to)
  claim allows_move(limits, from, to)
    == (not has_wide_leap(limits, from, to)
      and not has_awkward_leap(limits, from, to)
      and not has_fifths(from, to))
}

// A relay that started before the rule on awkward leaps allows just the moves that it did then.
pub proof fn earlier_relay_keeps_its_moves(limits: Limits, from: Voicing, to: Voicing) {
  require not limits.no_awkward_leaps
  claim allows_move(limits, from, to)
    == (not has_wide_leap(limits, from, to)
      and not has_fifths(from, to)
      and not has_octaves(limits, from, to))
}

// ## A whole score

// Every measure has its altos', tenors' and basses' entries, in that order.
pub spec fn are_complete(melody: Melody, entries: [Measure]) -> Bool {
  entries.size == 3 * melody.size and are_whole(melody, entries)
}

pub spec fn sung_at(melody: Melody, entries: [Measure], measure: Int, beat: Int) -> Voicing {
  require are_complete(melody, entries)
  require 0 <= measure < melody.size, 0 <= beat < melody[measure].size

  Voicing {
    soprano: melody[measure][beat],
    alto: entries[3 * measure][beat],
    tenor: entries[3 * measure + 1][beat],
    bass: entries[3 * measure + 2][beat],
  }
}

// These entries finish the piece, and break no rule on a beat, between beats or across a bar line.
pub spec fn harmonize(piece: Piece, entries: [Measure]) -> Bool {
  (melody, limits) = (piece.melody, piece.limits)
  are_complete(melody, entries)
    and every measure, notes in melody {
      every beat in 0..notes.size {
        set = piece.set_chords.get(Place { measure, beat })
        allows_beat(limits, set, sung_at(melody, entries, measure, beat))
      }
    }
    and every measure, notes in melody {
      every beat in 1..notes.size {
        from = sung_at(melody, entries, measure, beat - 1)
        allows_move(limits, from, sung_at(melody, entries, measure, beat))
      }
    }
    and every measure in 1..melody.size {
      from = sung_at(melody, entries, measure - 1, melody[measure - 1].size - 1)
      allows_move(limits, from, sung_at(melody, entries, measure, 0))
    }
}

// What a director listens for: each chord that they set on a beat, over the bass note that they
// set.
pub spec fn sing_all_that_is_set(piece: Piece, entries: [Measure]) -> Bool {
  are_complete(piece.melody, entries) and every place, set in piece.set_chords {
    if place.measure < piece.melody.size and place.beat < piece.melody[place.measure].size {
      sung = sung_at(piece.melody, entries, place.measure, place.beat)
      sings(set.chord, sung)
        and (set.bass is none
          or set.bass is some(tone) and sung.bass % 12 == (7 * tone).floor_mod(12))
    }
  }
}

// What a singer meets, reading along their own part: no tritone or seventh in any of its measures,
// or between one of them and the next, which is three entries later.
pub spec fn are_easy_to_pitch(entries: [Measure]) -> Bool {
  every number, notes in entries {
    every beat in 1..notes.size { (notes[beat] - notes[beat - 1]).abs() is not 6 | 10 | 11 }
      and if entries.get(number + 3) is some(next) {
        (next[0] - notes[notes.size - 1]).abs() is not 6 | 10 | 11
      }
  }
}

// `entries` finish the score within the rules, and the next of them has each note that's `chosen`.
pub spec fn finish(score: Score, chosen: [Pitch?], entries: [Measure]) -> Bool {
  harmonize(score.piece, entries)
    and score.entries.is_prefix_of(entries)
    and every beat, note in chosen {
      note is none or note == entries.get(score.entries.size)?.get(beat)
    }
}

pub spec fn can_be_finished_with(score: Score, chosen: [Pitch?]) -> Bool {
  opaque
  any entries: List<Measure> { finish(score, chosen, entries) }
}

pub spec fn can_be_finished(score: Score) -> Bool { can_be_finished_with(score, []) }

// Whether the score could be finished with these notes as its next entry.
pub spec fn accepts(score: Score, notes: Measure) -> Bool {
  any entries: List<Measure> {
    harmonize(score.piece, entries)
      and score.entries.is_prefix_of(entries)
      and entries.get(score.entries.size) == notes
  }
}
