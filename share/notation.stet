// Reads the melody and the chords that a director types, and writes them out again.
import unicode
import ./chords
import ./pieces { Chords, Measure, Melody, Piece, max_beats, max_chords, max_measures }
import ./pitches { Pitch }

pub data Unreadable { message: Text }

// Commas separate words too, as do the odd kinds of space that come with pasted text.
fn words_in(text: Str) -> List<Text> {
  unicode.words(text.replace(",", " ")).map(word => Text(word))
}

// Reads measures such as "E4 E4 F4 G4 | G4 - E4 D4", where a dash repeats the note before it.
pub fn read_melody(text: Str) -> Melody {
  var measures = List<Measure>()
  for part in text.replace("\n", "|").split('|') {
    words = words_in(part)
    if words.is_empty() { continue }
    measures.push(read_measure(words, measures.size + 1, measures.last()?.last()))
  }

  Melody.of(measures)
    else fail Unreadable { message: "Enter a melody of 1 to {max_measures} measures." }
}

fn read_measure(words: [Text], number: Int, note_before: Pitch?) -> Measure {
  var notes = List<Pitch>()
  for word in words {
    found = if word == "-" { notes.last() else note_before } else { pitches.parse(word) }
    note = found else fail Unreadable {
      message: "Measure {number}, beat {notes.size + 1}: “{word.first_bytes(12)}” isn't a note from C2 to C6. Write a capital letter and an octave, as in G4, F#4 or Bb4.",
    }

    notes.push(note)
  }

  Measure.of(notes) else fail Unreadable {
    message: "Measure {number} has more than {max_beats} beats. Put a | between measures.",
  }
}

// Reads chords such as "C Dm G7". One that's listed twice counts once.
pub fn read_chords(text: Str) -> Chords {
  var allowed = List<chords.Chord>()
  for word in words_in(text) {
    chord = chords.parse(word) else fail Unreadable {
      message: "“{word.first_bytes(12)}” isn't a chord that this app knows. Write chords like C, F#m, Bdim, Dsus4, G7, Am7 or Bbmaj7.",
    }

    if not allowed.has(chord) { allowed.push(chord) }
  }

  Chords.of(allowed) else fail Unreadable { message: "Allow 1 to {max_chords} chords." }
}

pub fn write_melody(piece: Piece) -> Text {
  piece.melody.map(measure => measure.map(note => piece.limits.spell(note)).join(" ")).join(" | ")
}

pub fn write_chords(allowed: Chords) -> Text { allowed.map(chord => chord.name()).join(" ") }
