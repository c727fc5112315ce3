// Reads the melody and the chords that a director types, and writes them out again.
import unicode
import ./chords { SetChord }
import ./pieces { Chords, Measure, Melody, Piece, max_beats, max_chords, max_measures }
import ./pitches { Pitch }
import ./scores { Place }

pub data Unreadable { message: Text }

// Commas separate words too, as do the odd kinds of space that come with pasted text.
fn words_in(text: Str) -> List<Text> {
  unicode.words(text.replace(",", " ")).map(word => Text(word))
}

// All that's typed as the melody.
pub data Tune { melody: Melody, set_chords: Map<Place, SetChord> }

// Reads measures such as "E4 E4 F4 G4 | G4 - E4[C/G] D4[G]", where a dash repeats the note before
// it.
pub fn read_tune(text: Str) -> Tune {
  var measures = List<Measure>(), set_chords = Map<Place, SetChord>()
  for part in text.replace("\n", "|").split('|') {
    words = words_in(part)
    if words.is_empty() { continue }
    measures.push(read_measure(words, measures.size, measures.last()?.last(), edit set_chords))
  }

  melody = Melody.of(measures)
    else fail Unreadable { message: "Enter a melody of 1 to {max_measures} measures." }
  Tune { melody, set_chords }
}

fn read_measure(
  words: [Text],
  measure: Size,
  note_before: Pitch?,
  edit set_chords: Map<Place, SetChord>,
) -> Measure {
  var notes = List<Pitch>()
  for beat, word in words {
    place = Place { measure, beat }
    (name, after_bracket) = word.cut('[')
    if name.is_empty() {
      fail mistake(place, "“{word.first_bytes(20)}” has no note. {how_to_set}")
    }

    found = if name == "-" { notes.last() else note_before } else { pitches.parse(name) }
    note = found else fail mistake(
      place,
      "“{name.first_bytes(12)}” isn't a note from C2 to C6. Write a capital letter and an octave, as in G4, F#4 or Bb4.",
    )

    notes.push(note)
    if after_bracket is some(rest) { set_chords[place] = read_set_chord(rest, place) }
  }

  Measure.of(notes) else fail Unreadable {
    message: "Measure {measure + 1} has more than {max_beats} beats. Put a | between measures.",
  }
}

const how_to_set =
  "Put a chord in brackets right after its note, with no spaces, as in D5[G] or E5[C/G]."

// `text` is all of the word after its opening bracket.
fn read_set_chord(text: Str, place: Place) -> SetChord {
  quoted = "“[{text.first_bytes(20)}”"
  name =
    text.strip_suffix("]") else fail mistake(place, "{quoted} doesn't end with ]. {how_to_set}")
  chords.parse_set(name)
    else fail mistake(place, "{quoted} isn't a chord that this app knows. {how_to_set}")
}

fn mistake(place: Place, detail: Str) -> Unreadable {
  Unreadable { message: "{place.name()}: {detail}" }
}

// Each set chord has to be an allowed one, and its bass note one of its notes.
pub fn Tune.check_set_chords(self, allowed: Chords) {
  for place, set in @set_chords {
    if not allowed.any(chord => chord.sounds_like(set.chord)) {
      fail mistake(place, "{set.chord.name()} isn't one of the allowed chords.")
    }

    if set.bass is some(bass) and set.chord.spelling_of(bass) is none {
      fail mistake(place, "{pitches.tone_name(bass)} isn't a note of the chord {set.chord.name()}.")
    }
  }
}

// Reads chords such as "C Dm G7". One that's listed twice counts once.
pub fn read_chords(text: Str) -> Chords {
  var allowed = List<chords.Chord>()
  for word in words_in(text) {
    chord = chords.parse(word) else fail Unreadable {
      message: "“{word.first_bytes(12)}” isn't a chord that this app knows. Write chords like C, F#m, Bdim, Dsus4, G7, Am7 or Bbmaj7.",
    }

    if not allowed.has(chord) { allowed.push(chord) }
  }

  Chords.of(allowed) else fail Unreadable { message: "Allow 1 to {max_chords} chords." }
}

pub fn write_melody(piece: Piece) -> Text {
  var words = List<Text>()
  for measure, notes in piece.melody {
    if measure > 0 { words.push("|") }
    for beat, note in notes {
      set = piece.set_chords.get(Place { measure, beat })
      brackets = set.map(it => "[{piece.limits.spell_chord(it)}]") else ""
      words.push("{piece.limits.spell(note)}{brackets}")
    }
  }

  words.join(" ")
}

pub fn write_chords(allowed: Chords) -> Text { allowed.map(chord => chord.name()).join(" ") }
