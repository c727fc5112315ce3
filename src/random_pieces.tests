// Pieces and sketches that are drawn at random, for comparing the code with slow models.
import random
import ../share/chords { SetChord }
import ../share/notation { piece_of }
import ../share/pieces { Leap, Piece, Stricter }
import ../share/pitches { Pitch }
import ../share/scores { Place, Turn }

// Its ranges are narrow and its measures differ in length, so that dead ends are common.
pub fn random_piece(edit rng: random.Rng) -> Piece {
  var piece = piece_of("C4", "C Dm F G7 Am Bdim Gsus4", Leap.all[rng.below(5)])
  scale = pitches.notes("E4 F4 G4 A4 B4 C5 D5")
  piece.melody = List.filled_by(3, _ => List.filled_by(1 + rng.below(4), _ => scale[rng.below(7)]))
  piece.limits.ranges.tenor.low = 48 + rng.below(8)
  piece.limits.ranges.bass.high = 48 + rng.below(13)
  piece
}

// Chooses the stricter rules, and sets a chord on about a third of the beats.
pub fn make_stricter(edit rng: random.Rng, edit piece: Piece) {
  piece.limits.stricter = Stricter {
    no_parallel_octaves: rng.below(2) == 0,
    close_spacing: rng.below(2) == 0,
    no_six_fours: rng.below(2) == 0,
  }

  for measure, tune in piece.melody {
    for beat, soprano in tune {
      fitting = piece.limits.chords.filter(chord => chord.has(soprano))
      chord = fitting.get(rng.below(3 * fitting.size)) else continue
      piece.set_chords[Place { measure, beat }] = SetChord {
        chord,
        bass: chord.tones().get(rng.below(6)),
      }
    }
  }
}

// About half of its beats are gaps.
pub fn random_sketch(edit rng: random.Rng, piece: Piece, turn: Turn) -> List<Pitch?> {
  offered =
    piece.limits.ranges.get(turn.voice).notes().filter(it => piece.limits.fits_a_chord([it]))
  List.filled_by(piece.melody[turn.measure].size, _ => offered.get(rng.below(2 * offered.size)))
}
