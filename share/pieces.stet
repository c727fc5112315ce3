// A piece is all that a director sets: a melody, and the limits within which it's harmonized.
import ./chords { Chord, SetChord }
import ./pitches { Pitch, octave }
import ./scores { Place }
import ./voices { Voice }

pub const max_beats = 6
pub const max_measures = 16
pub const max_chords = 16

// One voice's notes in one measure, with a note for each beat.
pub type Measure = List<Pitch> where 1 <= it.size <= max_beats, "A measure has 1 to 6 beats."

pub type Melody = List<Measure> where 1 <= it.size <= max_measures
pub type Chords = List<Chord> where 1 <= it.size <= max_chords

pub data Range { low: Pitch, high: Pitch }

pub fn Range.has(self, note: Pitch) -> Bool { @low <= note <= @high }

// The limit also keeps the search for a way forward quick.
pub fn Range.is_singable(self) -> Bool { @low <= @high <= @low + 2 * octave }

// From the lowest note up.
pub fn Range.notes(self) -> List<Pitch> {
  claim every note: Pitch { result.has(note) == @has(note) }

  var notes = List<Pitch>()
  for note in @low..@high + 1 { notes.push(note) }
  notes
}

pub data Ranges { soprano: Range, alto: Range, tenor: Range, bass: Range }

pub const usual_ranges = Ranges {
  soprano: Range { low: 60, high: 79 },  // C4 to G5
  alto: Range { low: 55, high: 74 },     // G3 to D5
  tenor: Range { low: 48, high: 67 },    // C3 to G4
  bass: Range { low: 40, high: 60 },     // E2 to C4
}

pub fn Ranges.get(self, voice: Voice) -> Range {
  match voice {
    :soprano => @soprano
    :alto => @alto
    :tenor => @tenor
    :bass => @bass
  }
}

pub table Leap | semitones: Int | phrase: Str {
  third        | 4              | "a major third"
  fourth       | 5              | "a fourth"
  fifth        | 7              | "a fifth"
  sixth        | 9              | "a major sixth"
  full_octave  | octave         | "an octave"
}

// The stricter rules that a director may choose. A relay that was saved before one of them existed
// is read with its default, so that has to stay off.
pub data Stricter {
  no_parallel_octaves: Bool = false,
  close_spacing: Bool = false,
  no_six_fours: Bool = false,
}

pub data Limits {
  ranges: Ranges,
  chords: Chords,
  widest_leap: Leap,
  stricter: Stricter = Stricter {},

  // This isn't a director's choice. It's on in every relay that's started, and off in those that
  // were saved before the rule existed, which keep the rules that they started under.
  no_awkward_leaps: Bool = false,
} where Voice.all.all(voice => ranges.get(voice).is_singable())

pub data Piece { melody: Melody, limits: Limits, set_chords: Map<Place, SetChord> = Map() }

// Whether some allowed chord has all of these notes, though they needn't be the whole of it.
pub fn Limits.fits_a_chord(self, notes: [Pitch]) -> Bool {
  @chords.any(chord => notes.all(note => chord.has(note)))
}

// Spells a note as the allowed chords do, so that it's A♭ in F minor and G♯ in E major.
pub fn Limits.spell(self, note: Pitch) -> Text {
  pitches.name(note, @chords.flat_map(chord => chord.tones()))
}

// Spells a set chord in the same way, so that G♭/B♭ is F♯/A♯ where F♯ is allowed.
pub fn Limits.respell(self, set: SetChord) -> SetChord {
  chord = @chords.first_where(it => it.sounds_like(set.chord)) else set.chord
  SetChord { chord, bass: set.bass.map(tone => chord.spelling_of(tone) else tone) }
}

pub fn Limits.spell_chord(self, set: SetChord) -> Text { @respell(set).name() }

pub fn Limits.spell_range(self, voice: Voice) -> Text {
  range = @ranges.get(voice)
  "{@spell(range.low)} to {@spell(range.high)}"
}
