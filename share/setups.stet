// What a director fills in to start a relay.
import ./notation
import ./pieces { Leap, Piece, Ranges, Stricter, usual_ranges }

pub data Setup {
  title: Text,
  melody: Text,
  chords: Text,
  ranges: Ranges,
  widest_leap: Leap,
  stricter: Stricter = Stricter {},
}

pub fn Setup.new(title: Str, melody: Str, chords: Str) -> Setup {
  Setup { title, melody, chords, ranges: usual_ranges, widest_leap: :fifth }
}

pub fn Setup.of_piece(title: Str, piece: Piece) -> Setup {
  Setup {
    title,
    melody: notation.write_melody(piece),
    chords: notation.write_chords(piece.limits.chords),
    ranges: piece.limits.ranges,
    widest_leap: piece.limits.widest_leap,
    stricter: piece.limits.stricter,
  }
}

// Tunes to begin from, with their rhythms evened out to a note on each beat.
pub const samples: List<Setup> = [
  Setup("A first cadence", "C5 C5 D5 E5 | F5 E5 D5 - | C5 - - -", "C F G Am"),
  Setup(
    "A cadence with set chords",
    "C5[C/C] C5 D5 E5 | F5 E5[C/G] D5[G/G] - | C5[C/C] - - -[C/C]",
    "C F G Am",
  ),
  Setup(
    "Ode to Joy",
    "B4 B4 C5 D5 | D5 C5 B4 A4 | G4 G4 A4 B4 | B4 A4 A4 -\n"
      + "B4 B4 C5 D5 | D5 C5 B4 A4 | G4 G4 A4 B4 | A4 G4 G4 -",
    "G Am C D D7",
  ),
  Setup("Old Hundredth", "G4 | G4 F#4 E4 D4 | G4 A4 B4 B4 | B4 B4 A4 G4 | C5 B4 A4", "G C D Em Bm"),
  Setup(
    "Greensleeves",
    "A4 | C5 - D5 | E5 F5 E5 | D5 - B4 | G4 A4 B4 | C5 B4 A4 | G#4 F#4 G#4 | A4 -",
    "Am C D Dm E F G",
  ),
]
