import ../share/notation { all_three, piece_of }
import ../share/pieces { Leap }
import ../share/pitches { note, notes }

fn voicing(text: Str) -> Voicing {
  [soprano, alto, tenor, bass] = notes(text) else panic("a voicing has four notes")
  Voicing { soprano, alto, tenor, bass }
}

fn makes_fifths(from: Str, to: Str) -> Bool { has_parallel_fifths(voicing(from), voicing(to)) }

test "parallel fifths are found between each pair of voices, rising or falling" {
  (from, to) = each(
    ("G4 C4 E3 E2", "A4 D4 E3 E2"),
    ("G4 E4 C4 E2", "A4 E4 D4 E2"),
    ("G4 E4 E3 C3", "A4 E4 E3 D3"),
    ("E5 G4 C4 E2", "E5 A4 D4 E2"),
    ("E5 G4 E4 C3", "E5 A4 E4 D3"),
    ("E5 E4 G3 C3", "E5 E4 A3 D3"),
  )
  expect makes_fifths(from, to) and makes_fifths(to, from)
}

test "a fifth that's held, or that isn't perfect, or that's reached another way is allowed" {
  start = "E5 E4 G3 C3"
  expect not makes_fifths(start, start)
  expect not makes_fifths(start, "E5 E4 F3 B2")          // to a diminished fifth
  expect not makes_fifths(start, "E5 E4 C4 F2")          // by contrary motion
  expect not makes_fifths(start, "E5 E4 G3 C2")          // with one voice still
  expect not makes_fifths("E5 E4 C4 G3", "E5 E4 D4 A3")  // These are fourths.
}

test "a lower voice may leap just as far as the limit, and the melody any distance" {
  limits = piece_of("C4", "C", :fourth).limits
  start = voicing("C5 E4 G3 C3")
  expect not has_wide_leap(limits, start, voicing(each("C6 A4 C4 F3", "C4 B3 D3 G2")))
  too_far = voicing(each("C5 Bb4 G3 C3", "C5 E4 C#4 C3", "C5 E4 G3 F#3"))
  expect has_wide_leap(limits, start, too_far) and has_wide_leap(limits, too_far, start)
}

test "each widest leap allows the interval that it's named for, and not a semitone more" {
  (leap, phrase, farthest) = each(
    (Leap.third, "a major third", "E3"),
    (Leap.fourth, "a fourth", "F3"),
    (Leap.fifth, "a fifth", "G3"),
    (Leap.sixth, "a major sixth", "A3"),
    (Leap.full_octave, "an octave", "C4"),
  )
  expect leap.phrase == phrase

  (limits, beyond) = (piece_of("C4", "C", leap).limits, each(0, 1))
  (low, high) = (note("C3"), note(farthest) + beyond)
  expect Move { from: low, to: high }.is_too_wide(limits) == (beyond == 1)
  expect Move { from: high, to: low }.is_too_wide(limits) == (beyond == 1)
}

test "each lower voice may move any distance up to the widest leap, but a tritone or a seventh" {
  (leap, allowed) = each(
    (Leap.third, "0 1 2 3 4"),
    (Leap.fourth, "0 1 2 3 4 5"),
    (Leap.fifth, "0 1 2 3 4 5 7"),
    (Leap.sixth, "0 1 2 3 4 5 7 8 9"),
    (Leap.full_octave, "0 1 2 3 4 5 7 8 9 12"),
  )
  (limits, start) = (piece_of("C4", "C", leap).limits, voicing("C6 G4 C4 E3"))
  (voice, direction) = (each("alto", "tenor", "bass"), each(1, -1))
  var found = List<Text>()
  for semitones in 0..=16 {
    var next = copy start
    match voice {
      "alto" => next.alto += direction * semitones
      "tenor" => next.tenor += direction * semitones
      else => next.bass += direction * semitones
    }

    if may_follow(limits, start, next) { found.push("{semitones}") }
  }

  expect found.join(" ") == allowed
}

test "a fifth counts with any octaves added, even if their number changes on the way" {
  from = each("G2 C2 C2 C2", "G3 C2 C2 C2", "G4 C2 C2 C2", "G5 C2 C2 C2")
  expect makes_fifths(from, "A5 E2 E2 D2") and makes_fifths("A5 E2 E2 D2", from)
}

test "parallel octaves are allowed unless the director forbids them" {
  expect may_follow(piece_of("C4", "C").limits, voicing("C5 E4 E3 C3"), voicing("D5 F4 F3 D3"))
}

fn makes_octaves(from: Str, to: Str) -> Bool {
  has_forbidden_octaves(piece_of("C4", "C", stricter: all_three).limits, voicing(from), voicing(to))
}

test "parallel octaves are found between each pair of voices, rising or falling" {
  (from, to) = each(
    ("C5 C4 G3 E2", "D5 D4 G3 E2"),
    ("C5 G4 C4 E2", "D5 G4 D4 E2"),
    ("C5 G4 E4 C2", "D5 G4 E4 D2"),
    ("E5 C4 C4 G2", "E5 D4 D4 G2"),  // a unison
    ("E5 C4 G3 C3", "E5 D4 G3 D3"),
    ("E5 G4 C3 C3", "E5 G4 D4 D3"),  // from a unison to an octave
  )
  expect makes_octaves(from, to) and makes_octaves(to, from)
}

test "an octave that's held, or that's reached another way, is allowed" {
  start = "C5 G4 E4 C3"
  expect not makes_octaves(start, start)
  expect not makes_octaves(start, "C5 G4 E4 C4")          // with one voice still
  expect not makes_octaves(start, "F5 G4 E4 F2")          // by contrary motion
  expect not makes_octaves("C5 G4 E4 A2", "D5 G4 E4 D3")  // from another interval
}

test "a three-note chord is a six-four over its own fifth, and a seventh chord never is" {
  (name, sung, is_six_four) = each(
    ("C", "C5 E4 C4 G3", true),
    ("C", "C5 G4 C4 E3", false),
    ("Am", "C5 A4 C4 E3", true),
    ("Bdim", "D5 B4 D4 F3", true),
    ("Csus4", "C5 F4 C4 G3", true),
    ("Csus4", "C5 G4 C4 F3", false),
    ("G7 G", "B4 G4 F4 D3", false),
    ("Am7 Am", "C5 A4 G4 E3", false),
    ("C Em", "B4 G4 E4 G3", false),  // G is only the fifth of the other chord.
  )
  limits = piece_of("C4", name, stricter: all_three).limits
  expect voicing(sung).has_fifth_in_bass(limits, none) == is_six_four
}
