import random
import ../share/notation { all_three, piece_of }
import ../share/pieces { Leap, Piece, Range, Stricter }
import ../share/scores { score_of }
import ./faults { Rule }
import ./random_pieces { make_stricter, random_piece, random_sketch }

// Judges the last entry, with the chords C, F and G, and leaps of up to a fourth.
fn verdict(melody: Str, entries: [Str]) -> Text {
  verdict_on(piece_of(melody, "C F G", :fourth), entries)
}

fn verdict_on(piece: Piece, entries: [Str]) -> Text {
  if not entries.is_empty() {
    expect judge(score_of(piece, entries[..entries.size - 1])) is none
  }

  judge(score_of(piece, entries))?.message() else "accepted"
}

test "a plain cadence is accepted" {
  expect verdict("C5 C5 B4 C5", ["G4 A4 G4 G4", "E4 F4 D4 E4", "C3 F3 G3 C4"]) == "accepted"
}

test "a note has to be in range, and the ends of the range count" {
  expect verdict("E4 F4", ["G3 A3"]) == "accepted"
  expect verdict("E4 F4", ["G3 F3"])
    == "Measure 1, beat 2: out of range. The altos sing from G3 to D5, so they can't reach F3."
  expect verdict("G5 | A5", [])
    == "Measure 2, beat 1: out of range. The sopranos sing from C4 to G5, so they can't reach A5."
}

test "a voice may meet the one above it, but not cross it" {
  expect verdict("E4", ["E4"]) == "accepted"
  expect verdict("E4", ["G4"])
    == "Measure 1, beat 1: crossed voices. The altos' G4 is above the sopranos' E4."
  expect verdict("E4", ["C4", "G3", "C4"])
    == "Measure 1, beat 1: crossed voices. The basses' C4 is above the tenors' G3."
}

test "the notes on a beat have to share an allowed chord" {
  expect verdict("E4", ["A3"])
    == "Measure 1, beat 1: no allowed chord. None of the chords has E4 and A3."
  expect verdict("E4 F#4", []) == "Measure 1, beat 2: no allowed chord. None of the chords has F♯4."
}

test "the basses have to supply the note that a chord lacks" {
  expect verdict("G4", ["C4", "G3", "C3"])
    == "Measure 1, beat 1: no allowed chord. G4, C4, G3 and C3 leave out a note of the chord."
}

test "a leap is judged across a bar line too" {
  first = ["G4", "E4", "E3"]
  expect verdict("C5 | B4", first + ["D4"]) == "accepted"
  expect verdict("C5 | C5", first + ["C4"])
    == "Measure 2, beat 1: too large a leap. The altos leap from G4 to C4, which is more than a fourth."
}

test "parallel fifths name both voices" {
  expect verdict("C5 D5", ["A4 G4", "C4 B3", "F3 G3"])
    == "Measure 1, beat 2: parallel fifths. The sopranos (C5 to D5) and the basses (F3 to G3) move together, a fifth apart."
}

test "of two faults, the one on the earlier beat is named" {
  expect verdict("E4 E4 E4", ["C4 D4 C3"]).starts_with("Measure 1, beat 2: no allowed chord.")
}

// ## Entries that break no rule themselves, but leave no way forward

test "the tenors can't leave the basses two notes to supply" {
  expect verdict("C5", ["C4", "C4"])
    == "Measure 1, beat 1: no allowed chord. The basses would have no way to complete a chord there in their range, beneath C5, C4 and C4."
}

test "the altos can't force the lower voices into parallel fifths" {
  expect verdict("A4 D4", ["C4 D4"])
    == "Measure 1, beat 2: parallel fifths. The tenors and basses would have no way to complete a chord there, since each one within their reach makes parallel fifths."
}

test "the basses can't force a leap in the next measure" {
  expect verdict("G4 | C4", ["E4", "C4", "C4"])
    == "Measure 2, beat 1: too large a leap. The basses would have no way to complete a chord there without leaping more than a fourth."
}

test "any score at all can be judged" (score: Score) { _ = judge(score) }

// ## Set chords

test "a set chord is judged on its own beat, and so is its bass note" {
  piece = piece_of("E5 D5[G] | C5[C/C] -", "C F G Am")
  first = ["G4 G4", "C4 B3", "C3 G2"]
  expect verdict_on(piece, first + ["A4 A4"])
    == "Measure 2, beat 1: not the set chord. This beat has to be C/C, and the altos' A4 isn't in it."
  expect verdict_on(piece, first + ["G4 A4", "E4 E4", "G2 A2"])
    == "Measure 2, beat 1: not the set chord. This beat has to be C/C, so the basses can't sing G2."
  expect verdict_on(piece, first + ["G4 A4", "E4 E4", "C3 A2"]) == "accepted"
}

test "G doesn't count as G7, nor G7 as G" {
  piece = piece_of("D5[G7]", "C G G7")
  expect verdict_on(piece, ["G4", "D4"])
    == "Measure 1, beat 1: not the set chord. The basses would have no way to complete the set chord G7 there in their range, beneath D5, G4 and D4."
  expect verdict_on(piece, ["G4", "B3", "G2"])
    == "Measure 1, beat 1: not the set chord. This beat has to be G7, but D5, G4, B3 and G2 make G."
  expect verdict_on(piece, ["G4", "B3", "F3"]) == "accepted"
  expect verdict_on(piece_of("D5[G]", "C G G7"), ["G4", "B3", "F3"])
    == "Measure 1, beat 1: not the set chord. This beat has to be G, and the basses' F3 isn't in it."
}

test "a set chord with no bass note may have any of its notes in the bass" {
  expect verdict("D5[G]", ["G4", "B3", each("G2", "B2", "D3")]) == "accepted"
}

test "the tenors can't leave the basses too far from a later set bass note" {
  piece = piece_of("A4 | B4[G/G]", "C F G Am", :third)
  expect verdict_on(piece, ["F4", "A3"])
    == "Measure 2, beat 1: too large a leap. The basses would have no way to complete the set chord G/G there without leaping more than a major third."
  expect verdict_on(piece, ["F4", "C4"]) == "accepted"
  expect verdict_on(piece_of("A4 | B4", "C F G Am", :third), ["F4", "A3"]) == "accepted"
}

test "a wrong set chord is named after a note that's in no chord, and before a leap" {
  expect verdict("C5[C]", ["D4"]).starts_with("Measure 1, beat 1: no allowed chord.")
  expect verdict("C5 C5[C]", ["G4 A3"]).starts_with("Measure 1, beat 2: not the set chord.")
  expect verdict_on(piece_of("D5 D5[G7]", "G G7"), ["G4 G4", "B3 B3", "G3 G2"])
    .starts_with("Measure 1, beat 2: not the set chord.")
}

test "notes that leave out part of a set chord make no allowed chord, unless the bass is wrong" {
  expect verdict("C5[C]", ["G4", "C4", "C3"]).starts_with("Measure 1, beat 1: no allowed chord.")
  expect verdict("C5[C/E]", ["G4", "C4", "C3"]).starts_with("Measure 1, beat 1: not the set chord.")
}

// ## Stricter rules

test "parallel octaves name both voices, and contrary motion is fine" {
  piece = piece_of("C5 G4", "C G", stricter: Stricter { no_parallel_octaves: true })
  expect verdict_on(piece, ["C5 G4"])
    == "Measure 1, beat 2: parallel octaves. The sopranos (C5 to G4) and the altos (C5 to G4) move together, in unison or octaves."
  expect verdict_on(piece, ["E4 D4", "G3 B3", "C3 G2"])
    == "Measure 1, beat 2: parallel octaves. The sopranos (C5 to G4) and the basses (C3 to G2) move together, in unison or octaves."
  expect verdict_on(piece, ["E4 D4", "G3 B3", "C3 G3"]) == "accepted"
  expect verdict_on(piece_of("C5 G4", "C G"), ["E4 D4", "G3 B3", "C3 G2"]) == "accepted"
}

test "set bass notes can't force parallel octaves" {
  piece = piece_of("C5[C/C] D5[Dm/D]", "C G Dm", stricter: Stricter { no_parallel_octaves: true })
  expect verdict_on(piece, [])
    == "Measure 1, beat 2: parallel octaves. The altos, tenors and basses would have no way to complete the set chord Dm/D there without two voices moving together in unison or octaves."
}

test "close spacing allows just an octave, and leaves the basses free" {
  piece = piece_of("E5", "C", stricter: Stricter { close_spacing: true })
  expect verdict_on(piece, ["C4"])
    == "Measure 1, beat 1: voices too far apart. The altos' C4 is more than an octave below the sopranos' E5."
  expect verdict_on(piece, ["E4", "C3"])
    == "Measure 1, beat 1: voices too far apart. The tenors' C3 is more than an octave below the altos' E4."
  expect verdict_on(piece, ["E4", "C4", "G2"]) == "accepted"
  expect verdict_on(piece, ["G4", "G3", "C3"]) == "accepted"
}

test "the altos can't sing where the tenors couldn't stay close" {
  var piece = piece_of("C5", "C", stricter: Stricter { close_spacing: true })
  piece.limits.ranges.tenor = Range { low: 48, high: 59 }
  expect verdict_on(piece, ["C5"])
    == "Measure 1, beat 1: voices too far apart. The tenors and basses would have no way to complete a chord there in their range, beneath C5 and C5, without the altos or tenors being more than an octave below the voice above."
}

const no_six_fours = Stricter { no_six_fours: true }

test "the fifth may only be in the bass where it's set, or under a seventh chord" {
  piece = piece_of("C5 C5[C/G] B4 C5", "C G G7", stricter: no_six_fours)
  upper = ["G4 G4 G4 G4", "E4 E4 F4 E4"]
  expect verdict_on(piece, upper + ["G2 G2 D3 C3"])
    == "Measure 1, beat 1: fifth in the bass. The basses' G2 is the fifth of the chord that C5, G4, E4 and G2 make."
  expect verdict_on(piece, upper + ["C3 G2 D3 C3"]) == "accepted"

  // Setting the chord alone isn't enough.
  expect verdict_on(piece_of("C5[C]", "C", stricter: no_six_fours), ["G4", "E4", "G2"])
    .starts_with("Measure 1, beat 1: fifth in the bass.")
}

test "the tenors can't leave the basses only the fifth" {
  piece = piece_of("C5", "C", stricter: no_six_fours)
  expect verdict_on(piece, ["E4", "C4"])
    == "Measure 1, beat 1: fifth in the bass. The basses would have no way to complete a chord there in their range, beneath C5, E4 and C4, without its fifth in the bass."
  expect verdict_on(piece, ["E4", "G3"]) == "accepted"
}

test "of several rules that stop a beat, the first is named, and written faults come before the rest" {
  (melody, entries, rule) = each(
    ("C5[C/C]", "G4 | E4 | G2", "not the set chord"),  // It's also a six-four.
    ("E5 E5", "C5 C4", "voices too far apart"),  // It's also a leap.
    ("E5", "E4 | C3", "voices too far apart"),  // It also leaves only the fifth.
    ("C5 D5", "G4 A4 | E4 F4 | C3 D3", "parallel fifths"),  // It also has octaves.
    ("C5 D5[G7]", "C5 D5", "parallel octaves"),  // It also leaves three notes to two voices.
  )
  piece = piece_of(melody, "C Dm G7", stricter: all_three)
  expect verdict_on(piece, entries.split('|').list()).contains(": {rule}. ")
}

// ## Awkward leaps

test "a tritone is refused, up or down, unless it's too large a leap already" {
  piece = piece_of("D5 D5", "G G7")
  expect verdict_on(piece, ["F4 B4"])
    == "Measure 1, beat 2: awkward leap. The altos leap from F4 to B4, which is a tritone."
  expect verdict_on(piece, ["B4 F4"])
    == "Measure 1, beat 2: awkward leap. The altos leap from B4 to F4, which is a tritone."
  expect verdict_on(piece, ["F4 G4"]) == "accepted"
  expect verdict_on(piece_of("D5 D5", "G G7", :fourth), ["F4 B4"])
    == "Measure 1, beat 2: too large a leap. The altos leap from F4 to B4, which is more than a fourth."
}

test "a minor seventh is refused, and a sixth and an octave aren't" {
  piece = piece_of("E5 D5 D5 D5", "C G Am", :full_octave)
  upper = ["C5 B4 B4 B4", "E4 G4 G4 G4"]
  expect verdict_on(piece, upper + ["A2 G3 G3 G3"])
    == "Measure 1, beat 2: awkward leap. The basses leap from A2 to G3, which is a seventh."
  expect verdict_on(piece, upper + ["A2 B2 G3 G2"]) == "accepted"
}

test "a major seventh is refused" {
  piece = piece_of("E5 D5 D5 D5", "C G", :full_octave)
  upper = ["G4 G4 G4 G4", "C4 B3 B3 B3"]
  expect verdict_on(piece, upper + ["C3 B3 G3 G2"])
    == "Measure 1, beat 2: awkward leap. The basses leap from C3 to B3, which is a seventh."
  expect verdict_on(piece, upper + ["C3 D3 B2 G2"]) == "accepted"
}

test "an awkward leap is judged across a bar line too" {
  expect verdict_on(piece_of("C5 | D5", "F G"), ["A4", "F4", "A2", "G4", "B3"])
    == "Measure 2, beat 1: awkward leap. The tenors leap from F4 to B3, which is a tritone."
}

test "an awkward leap is judged by sound, however it's spelled" {
  piece = piece_of("C5 B4", "F E", :full_octave)

  // a diminished seventh, which sounds as a sixth
  expect verdict_on(piece, ["F4 G#3"]) == "accepted"
  expect verdict_on(piece_of("Eb5 C#5", "Eb A", :full_octave), ["Eb4 C#5"])
    == "Measure 1, beat 2: awkward leap. The altos leap from E♭4 to C♯5, which is a seventh."
}

test "no section can leave the basses only a tritone to a later set bass note" {
  piece = piece_of("C5 | D5[G/B]", "C F G")
  refusal = "Measure 2, beat 1: awkward leap. The basses would have no way to complete the set chord G/B there without leaping a tritone or a seventh."
  expect verdict_on(piece, ["A4", "C4"]) == refusal
  expect verdict_on(piece, ["A4", "F4"]) == "accepted"
  expect verdict_on(piece, ["A4", "F4", "F3"]) == refusal
  expect verdict_on(piece, ["A4", "F4", "A2"]) == "accepted"
}

test "the melody may leap a tritone, and an awkward leap is named before parallel fifths" {
  piece = piece_of("C5 F#5", "F B")
  expect verdict_on(piece, []) == "accepted"
  expect verdict_on(piece, ["F4 B4"])
    == "Measure 1, beat 2: awkward leap. The altos leap from F4 to B4, which is a tritone."
}

test "a forced awkward leap is named after a forced large one, and before forced fifths" {
  // The basses have to go from F to B, and the melody goes with them, a fifth above.
  (leap, rule) = each((Leap.fourth, "too large a leap"), (Leap.fifth, "awkward leap"))
  var piece = piece_of("C5[F/F] F#5[B/B]", "F B", leap)
  piece.limits.ranges.bass = Range { low: 53, high: 59 }
  expect verdict_on(piece, []).starts_with("Measure 1, beat 2: {rule}. ")
}

test "where the only ways without an awkward leap make parallel fifths, those are named" {
  // From F3 the basses can only leap to B3, or else follow the melody to G3.
  var piece = piece_of("C5[F/F] D5", "F G")
  piece.limits.ranges.bass = Range { low: 53, high: 59 }
  expect verdict_on(piece, []).starts_with("Measure 1, beat 2: parallel fifths. ")
}

// ## Who is named for a forced leap

test "a forced leap names only the basses, if the others have a way" {
  (leap, rule, excess) = each(
    (Leap.fifth, "awkward leap", "a tritone or a seventh"),
    (Leap.fourth, "too large a leap", "more than a fourth"),
  )
  refusal = "{rule}. The basses would have no way to complete the set chord G/B there without leaping {excess}."
  piece = piece_of("C5 | D5[G/B]", "C F G", leap)
  expect verdict_on(piece, ["A4", "C4"]) == "Measure 2, beat 1: {refusal}"
  expect verdict_on(piece, ["A4", "F4", "F3"]) == "Measure 2, beat 1: {refusal}"
  expect verdict_on(piece_of("C5[F/F] D5[G/B]", "C F G", leap), [])
    == "Measure 1, beat 2: {refusal}"
}

test "altos who would have to fall too far are named alone" {
  piece = piece_of("C5 | E4", "C F G")
  expect verdict_on(piece, ["C5"])
    == "Measure 2, beat 1: too large a leap. The altos would have no way to complete a chord there without leaping more than a fifth."
  expect verdict_on(piece, ["G4"]) == "accepted"
}

test "if one of two sections would have to leap, they're named with “or”" {
  // Someone has to sing the B. The tenors can't reach one, and it's a tritone for the others.
  piece = piece_of("A4 | D5", "C F G")
  expect verdict_on(piece, ["F4", "C3", "F2"])
    == "Measure 2, beat 1: awkward leap. The altos or the basses would have no way to complete a chord there without leaping a tritone or a seventh."
  expect verdict_on(piece, ["F4", "C3", "A2"]) == "accepted"
}

test "two sections that would both leap too far are named with “and”, and any of three with “or”" {
  refusal = "Measure 2, beat 1: too large a leap."
  expect verdict("C4 | D4[G/D]", ["G3", "C3"])
    == "{refusal} The tenors and basses would have no way to complete the set chord G/D there without leaping more than a fourth."
  expect verdict("C4 | D4[G/D]", ["G3", "G3"]) == "accepted"
  expect verdict("F4 | D4", ["F4", "C3"])
    == "{refusal} The altos, the tenors or the basses would have no way to complete a chord there without leaping more than a fourth."
  expect verdict("F4 | D4", ["F4", "A3"]) == "accepted"
}

// A slow model of NOTES.md's rule. For each way into the first beat that can't be completed, it
// lists the sections that make the leap.
fn leapers_in_each_way(limits: Limits, beats: [Beat], is_awkward: Bool) -> List<List<Text>> {
  dead_end = lookahead.find_dead_end(limits, beats) else never
  var ways = List<List<Text>>()
  for to in lookahead.voicings(limits, beats[dead_end.at]) {
    for from in dead_end.reachable {
      var too_wide = List<Text>(), awkward = List<Text>()
      for i, section in ["altos", "tenors", "basses"] {
        distance = (to.notes()[i + 1] - from.notes()[i + 1]).abs()
        if distance > limits.widest_leap.semitones { too_wide.push(section) }
        if distance is 6 | 10 | 11 { awkward.push(section) }
      }

      if not is_awkward { ways.push(too_wide) } else if too_wide.is_empty() { ways.push(awkward) }
    }
  }

  ways
}

fn words_for(ways: [List<Text>]) -> Text {
  sections: List<Text> = ["altos", "tenors", "basses"]
  always = sections.filter(section => ways.all(way => way.has(section)))
  sometimes = sections.filter(section => ways.any(way => way.has(section)))
  match (always, sometimes) {
    ([one], _) => "The {one}"
    ([one, two], _) => "The {one} and {two}"
    ([one, two, three], _) => "The {one}, {two} and {three}"
    ([], [one, two]) => "The {one} or the {two}"
    ([], [one, two, three]) => "The {one}, the {two} or the {three}"
    else => panic("some way has no leap")
  }
}

test "on random tunes, a forced leap names just the sections that would have to make it" {
  set_time_limit(2m)
  var rng = random.new(1), kinds = Set<(Rule, Bool, Int)>()
  for round in 0..1500 {
    var score = Score { piece: random_piece(edit rng) }
    if round % 2 == 0 { make_stricter(edit rng, edit score.piece) }
    for _ in 0..12 {
      turn = score.turn() else break
      chosen = random_sketch(edit rng, score.piece, turn)
      (limits, beats) = (copy score.piece.limits, score.beats_with(chosen))
      match judge_beats(limits, beats)?.fault {
        none if not chosen.has(none) => score = score.with_entry(chosen.filter_map(it => it))
        some(fault) if fault.detail.contains("without leaping") => {
          ways = leapers_in_each_way(limits, beats, fault.rule == :awkward_leap)
          (named, _) = fault.detail.cut_text(" would have no way")
          expect named == words_for(ways)
          count = ["altos", "tenors", "basses"].count(section => named.contains(section))
          kinds.add((fault.rule, named.contains(" or "), count))
        }
        else => continue
      }
    }
  }

  // Too large a leap named one, two and three sections, and two and three with "or". An awkward
  // leap named one, and two with "or".
  expect kinds.size == 7
}
