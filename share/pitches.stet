// Notes, and their names.

pub const lowest = 36   // C2
pub const highest = 84  // C6
pub const octave = 12

// How high a note sounds, in semitones. Middle C is 60, as in MIDI.
pub type Pitch = Int where lowest <= it <= highest, "Notes have to be from C2 to C6."

// A note's name without its octave, counted in fifths from C: F is -1, G is 1 and D is 2. Unlike a
// count of semitones, this tells F♯ from G♭, so adding an interval to it gives the right spelling.
pub type Tone = Int where -15 <= it <= 19

// A tone with at most one sharp or flat.
pub type PlainTone = Int where -8 <= it <= 12

const letters_by_fifths = "FCGDAEB"
const fifths_in_a_sharp = 7

// The tone's semitones above C.
pub fn pitch_class(tone: Tone) -> Int { (tone * 7).floor_mod(octave) }

// This is negative for flats.
fn sharps_in(tone: Tone) -> Int { (tone + 1).floor_div(fifths_in_a_sharp) }

pub fn tone_name(tone: Tone) -> Text {
  letter = Char(letters_by_fifths[(tone + 1).floor_mod(fifths_in_a_sharp)])
  sharps = sharps_in(tone)
  sign = if sharps < 0 { "♭" } else { "♯" }
  "{letter}{sign.repeat(sharps.abs())}"
}

// Reads the "F#" of "F#4" or "F#m", and also returns what follows it.
pub fn parse_tone(text: Str) -> (Tone, Text)? {
  natural = (try letters_by_fifths.bytes.find(try text.bytes.first())) - 1
  rest = text[1..].replace("♯", "#").replace("♭", "b")
  (sharps, length) = match rest.bytes {
    ['#', '#', ..] => (2, 2)
    ['#', ..] => (1, 1)
    ['b', 'b', ..] => (-2, 2)
    ['b', ..] => (-1, 1)
    else => (0, 0)
  }

  (natural + sharps * fifths_in_a_sharp, rest[length..])
}

// Reads a name such as "C4", "F#3" or "B♭4".
pub fn parse(text: Str) -> Pitch? {
  (tone, digits) = try parse_tone(text)
  number = try u8.of(try digits.parse_digits(10))
  sharps = sharps_in(tone)

  // The octave's number goes with the letter, so C♭4 is just below C4.
  Pitch.of((Int(number) + 1) * octave + pitch_class(tone - sharps * fifths_in_a_sharp) + sharps)
}

// From E♭ to G♯, which are the commonest names for the twelve notes.
const usual_tones: [Tone] = [-3, -2, -1, 0, 1, 2, 3, 4, 5, 6, 7, 8]

// Spells the note as the first of `preferred` that fits, or else in the usual way.
pub fn name(pitch: Pitch, preferred: [Tone] = []) -> Text {
  claim never panics

  // Seven fifths make a semitone, so this is where the note is among the usual tones.
  spec usual = (7 * pitch + 3) % 12
  prove pitch_class(usual_tones[usual]) == pitch % octave

  tone = (preferred + usual_tones).first_where(it => pitch_class(it) == pitch % octave)
    else panic("the usual tones cover every note")

  "{tone_name(tone)}{(pitch - sharps_in(tone)) / octave - 1}"
}
