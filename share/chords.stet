// Chords, and their names.
import ./pitches { Pitch, PlainTone, Tone, octave, pitch_class }

// The intervals above a chord's root, counted in fifths as a Tone is.
const minor_third = -3
const major_third = 4
const fourth = -1
const flat_fifth = -6
const fifth = 1
const minor_seventh = -2
const major_seventh = 5

pub table Quality | suffix: Str | intervals: [Int] {
  major           | ""          | [0, major_third, fifth]
  minor           | "m"         | [0, minor_third, fifth]
  diminished      | "dim"       | [0, minor_third, flat_fifth]
  suspended       | "sus4"      | [0, fourth, fifth]
  dominant_7      | "7"         | [0, major_third, fifth, minor_seventh]
  minor_7         | "m7"        | [0, minor_third, fifth, minor_seventh]
  major_7         | "maj7"      | [0, major_third, fifth, major_seventh]
}

pub data Chord { root: PlainTone, quality: Quality }

pub fn Chord.name(self) -> Text { "{pitches.tone_name(@root)}{@quality.suffix}" }

pub fn Chord.tones(self) -> List<Tone> { @quality.intervals.map(interval => @root + interval) }

pub fn Chord.has(self, note: Pitch) -> Bool {
  @quality.intervals.any(interval => pitch_class(@root + interval) == note % octave)
}

// Whether these notes are the whole chord and nothing else, in any order and any octaves.
pub fn Chord.is_made_by(self, notes: [Pitch]) -> Bool {
  notes.all(note => @has(note))
    and @quality.intervals.all(
      interval => notes.any(note => pitch_class(@root + interval) == note % octave)
    )
}

// Whether this is a three-note chord, and `bass` is its fifth.
pub fn Chord.is_six_four_over(self, bass: Pitch) -> Bool {
  [_root, _third, its_fifth] = @quality.intervals else return false
  pitch_class(@root + its_fifth) == bass % octave
}

// F♯ and G♭ do. No two kinds of chord have the same notes, whatever their roots.
pub fn Chord.sounds_like(self, other: Chord) -> Bool {
  @quality == other.quality and pitch_class(@root) == pitch_class(other.root)
}

// The chord's own name for this tone, or none if it has no note that sounds the same.
pub fn Chord.spelling_of(self, tone: Tone) -> Tone? {
  @tones().first_where(it => pitch_class(it) == pitch_class(tone))
}

// Reads a name such as "C", "F#m" or "B♭7".
pub fn parse(text: Str) -> Chord? {
  (root, suffix) = try pitches.parse_tone(text)
  quality = try Quality.all.first_where(it => it.suffix == suffix)
  Chord { root: try PlainTone.of(root), quality }
}

// The chord that a director has set for one beat, and the basses' note if they've set that too.
pub data SetChord { chord: Chord, bass: Tone? }

pub fn SetChord.name(self) -> Text {
  bass = @bass else return @chord.name()
  "{@chord.name()}/{pitches.tone_name(bass)}"
}

pub fn SetChord.allows_bass(self, note: Pitch) -> Bool {
  bass = @bass else return true
  pitch_class(bass) == note % octave
}

// Reads a name such as "G7" or "C/G".
pub fn parse_set(text: Str) -> SetChord? {
  (name, after_slash) = text.cut('/')
  chord = try parse(name)
  bass_name = after_slash else return SetChord { chord, bass: none }
  (bass, rest) = try pitches.parse_tone(bass_name)
  if rest.is_empty() { SetChord { chord, bass } } else { none }
}
