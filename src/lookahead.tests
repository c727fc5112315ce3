import random
import ../share/notation { piece_of }
import ../share/pieces { Leap, Measure }
import ../share/pitches { notes }
import ../share/scores { Score, score_of }
import ./random_pieces { make_stricter }

test "a beat's voicings are all those that make a whole chord, in range and in order" {
  score = score_of(piece_of("E4", "C Am"), ["C4"])
  found = voicings(score.piece.limits, score.beats()[0])
  expect found.map(it => "{pitches.name(it.tenor)} {pitches.name(it.bass)}").join(", ")
    == "C3 G2, E3 G2, G3 E2, G3 G2, G3 C3, G3 E3, G3 G3, C4 G2, C4 G3, "
      + "C3 A2, E3 A2, A3 E2, A3 A2, A3 C3, A3 E3, A3 A3, C4 A2, C4 A3"
}

// A slow model, which tries every note for every voice and backs up when it's stuck. It returns
// how many of the beats it could fill in.
fn most_beats_filled(limits: Limits, beats: [Beat], previous: Voicing?) -> Int {
  beat = beats.first() else return 0
  var most = 0
  for alto in limits.ranges.alto.low..=limits.ranges.alto.high {
    for tenor in limits.ranges.tenor.low..=limits.ranges.tenor.high {
      for bass in limits.ranges.bass.low..=limits.ranges.bass.high {
        voicing = Voicing { soprano: beat.soprano, alto, tenor, bass }
        if not voicing.completes(limits, beat) { continue }
        if previous is some(from) and not may_follow(limits, from, voicing) { continue }
        most = max(most, 1 + most_beats_filled(limits, beats[1..], voicing))
        if most == beats.size { return most }
      }
    }
  }

  most
}

fn random_measure(edit rng: random.Rng, scale: [Pitch]) -> Measure {
  List.filled_by(4, _ => scale[rng.below(scale.size)])
}

fn narrow_range(edit rng: random.Rng, lowest: Pitch) -> Range {
  low = lowest + rng.below(6)
  Range { low, high: low + 4 + rng.below(6) }
}

test "the first dead end is where a search of every note finds it" {
  is_strict = each(false, true)
  var rng = random.new(1), outcomes = Set<Int>()
  for round in 0..600 {
    var score = Score { piece: piece_of("C4", "C Dm F G7 Am", Leap.all[rng.below(3)]) }
    score.piece.melody = [random_measure(edit rng, notes("E4 F4 G4 A4 B4 C5 D5"))]
    score.piece.limits.ranges.alto = narrow_range(edit rng, 57)
    score.piece.limits.ranges.tenor = narrow_range(edit rng, 50)
    score.piece.limits.ranges.bass = narrow_range(edit rng, 43)
    if is_strict { make_stricter(edit rng, edit score.piece) }
    if round % 2 == 0 {
      score.entries.push(random_measure(edit rng, notes("C4 D4 E4 F4")))
    }

    filled = most_beats_filled(score.piece.limits, score.beats(), none)
    expect (find_dead_end(score.piece.limits, score.beats())?.at else 4) == filled
    outcomes.add(filled)
  }

  // There was a dead end on each of the four beats, and there were scores with none.
  expect outcomes.size == 5
}
