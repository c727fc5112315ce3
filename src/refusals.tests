import ../share/notation { piece_of }
import ../share/pieces { Piece }
import ../share/scores { score_of }

// Judges the last entry, with the chords C, F and G, and leaps of up to a fourth.
fn verdict(melody: Str, entries: [Str]) -> Text {
  verdict_on(piece_of(melody, "C F G", :fourth), entries)
}

fn verdict_on(piece: Piece, entries: [Str]) -> Text {
  if not entries.is_empty() {
    expect judge(score_of(piece, entries[..entries.size - 1])) is none
  }

  judge(score_of(piece, entries))?.message() else "accepted"
}

test "a plain cadence is accepted" {
  expect verdict("C5 C5 B4 C5", ["G4 A4 G4 G4", "E4 F4 D4 E4", "C3 F3 G3 C4"]) == "accepted"
}

test "a note has to be in range, and the ends of the range count" {
  expect verdict("E4 F4", ["G3 A3"]) == "accepted"
  expect verdict("E4 F4", ["G3 F3"])
    == "Measure 1, beat 2: out of range. The altos sing from G3 to D5, so they can't reach F3."
  expect verdict("G5 | A5", [])
    == "Measure 2, beat 1: out of range. The sopranos sing from C4 to G5, so they can't reach A5."
}

test "a voice may meet the one above it, but not cross it" {
  expect verdict("E4", ["E4"]) == "accepted"
  expect verdict("E4", ["G4"])
    == "Measure 1, beat 1: crossed voices. The altos' G4 is above the sopranos' E4."
  expect verdict("E4", ["C4", "G3", "C4"])
    == "Measure 1, beat 1: crossed voices. The basses' C4 is above the tenors' G3."
}

test "the notes on a beat have to share an allowed chord" {
  expect verdict("E4", ["A3"])
    == "Measure 1, beat 1: no allowed chord. None of the chords has E4 and A3."
  expect verdict("E4 F#4", []) == "Measure 1, beat 2: no allowed chord. None of the chords has F♯4."
}

test "the basses have to supply the note that a chord lacks" {
  expect verdict("G4", ["C4", "G3", "C3"])
    == "Measure 1, beat 1: no allowed chord. G4, C4, G3 and C3 leave out a note of the chord."
}

test "a leap is judged across a bar line too" {
  first = ["G4", "E4", "E3"]
  expect verdict("C5 | B4", first + ["D4"]) == "accepted"
  expect verdict("C5 | C5", first + ["C4"])
    == "Measure 2, beat 1: too large a leap. The altos leap from G4 to C4, which is more than a fourth."
}

test "parallel fifths name both voices" {
  expect verdict("C5 D5", ["A4 G4", "C4 B3", "F3 G3"])
    == "Measure 1, beat 2: parallel fifths. The sopranos (C5 to D5) and the basses (F3 to G3) move together, a fifth apart."
}

test "of two faults, the one on the earlier beat is named" {
  expect verdict("E4 E4 E4", ["C4 D4 C3"]).starts_with("Measure 1, beat 2: no allowed chord.")
}

// ## Entries that break no rule themselves, but leave no way forward

test "the tenors can't leave the basses two notes to supply" {
  expect verdict("C5", ["C4", "C4"])
    == "Measure 1, beat 1: no allowed chord. The basses would have no way to complete a chord there in their range, beneath C5, C4 and C4."
}

test "the altos can't force the lower voices into parallel fifths" {
  expect verdict("A4 D4", ["C4 D4"])
    == "Measure 1, beat 2: parallel fifths. The tenors and basses would have no way to complete a chord there, since each one within their reach makes parallel fifths."
}

test "the basses can't force a leap in the next measure" {
  expect verdict("G4 | C4", ["E4", "C4", "C4"])
    == "Measure 2, beat 1: too large a leap. The altos, tenors and basses would have no way to complete a chord there without leaping more than a fourth."
}

test "any score at all can be judged" (score: Score) { _ = judge(score) }

// ## Set chords

test "a set chord is judged on its own beat, and so is its bass note" {
  piece = piece_of("E5 D5[G] | C5[C/C] -", "C F G Am")
  first = ["G4 G4", "C4 B3", "C3 G2"]
  expect verdict_on(piece, first + ["A4 A4"])
    == "Measure 2, beat 1: not the set chord. This beat has to be C/C, and the altos' A4 isn't in it."
  expect verdict_on(piece, first + ["G4 A4", "E4 E4", "G2 A2"])
    == "Measure 2, beat 1: not the set chord. This beat has to be C/C, so the basses can't sing G2."
  expect verdict_on(piece, first + ["G4 A4", "E4 E4", "C3 A2"]) == "accepted"
}

test "G doesn't count as G7, nor G7 as G" {
  piece = piece_of("D5[G7]", "C G G7")
  expect verdict_on(piece, ["G4", "D4"])
    == "Measure 1, beat 1: not the set chord. The basses would have no way to complete the set chord G7 there in their range, beneath D5, G4 and D4."
  expect verdict_on(piece, ["G4", "B3", "G2"])
    == "Measure 1, beat 1: not the set chord. This beat has to be G7, but D5, G4, B3 and G2 make G."
  expect verdict_on(piece, ["G4", "B3", "F3"]) == "accepted"
  expect verdict_on(piece_of("D5[G]", "C G G7"), ["G4", "B3", "F3"])
    == "Measure 1, beat 1: not the set chord. This beat has to be G, and the basses' F3 isn't in it."
}

test "a set chord with no bass note may have any of its notes in the bass" {
  expect verdict("D5[G]", ["G4", "B3", each("G2", "B2", "D3")]) == "accepted"
}

test "the tenors can't leave the basses too far from a later set bass note" {
  piece = piece_of("A4 | B4[G/G]", "C F G Am", :third)
  expect verdict_on(piece, ["F4", "A3"])
    == "Measure 2, beat 1: too large a leap. The altos, tenors and basses would have no way to complete the set chord G/G there without leaping more than a major third."
  expect verdict_on(piece, ["F4", "C4"]) == "accepted"
  expect verdict_on(piece_of("A4 | B4", "C F G Am", :third), ["F4", "A3"]) == "accepted"
}

test "a wrong set chord is named after a note that's in no chord, and before a leap" {
  expect verdict("C5[C]", ["D4"]).starts_with("Measure 1, beat 1: no allowed chord.")
  expect verdict("C5 C5[C]", ["G4 A3"]).starts_with("Measure 1, beat 2: not the set chord.")
  expect verdict_on(piece_of("D5 D5[G7]", "G G7"), ["G4 G4", "B3 B3", "G3 G2"])
    .starts_with("Measure 1, beat 2: not the set chord.")
}

test "notes that leave out part of a set chord make no allowed chord, unless the bass is wrong" {
  expect verdict("C5[C]", ["G4", "C4", "C3"]).starts_with("Measure 1, beat 1: no allowed chord.")
  expect verdict("C5[C/E]", ["G4", "C4", "C3"]).starts_with("Measure 1, beat 1: not the set chord.")
}
