import ../../share/scores { Place }

// The lower voices are this many semitones from the melody, above it or below.
fn beat_with(alto: Int?, tenor: Int?, bass: Int?) -> Beat {
  Beat {
    place: Place { measure: 0, beat: 0 },
    soprano: 60,
    alto: alto.map(it => 60 + it),
    tenor: tenor.map(it => 60 + it),
    bass: bass.map(it => 60 + it),
  }
}

// How many pixels each head is above its pitch, from the lowest up.
fn moves(beat: Beat) -> List<Int> {
  heads(beat).map(head => head.level - head.pitch * pixels_per_semitone)
}

test "crowded heads share the move, and the others stay" {
  expect moves(beat_with(-1, -5, -8)) == [0, 0, -5, 5]
  expect moves(beat_with(-1, -2, none)) == [-10, 0, 10]
  expect moves(beat_with(0, -2, -7)) == [0, -3, 3]
}

test "a head stays near its pitch, and on it if no two notes are close" {
  for alto in -8..=8 {
    for tenor in -8..=8 {
      for bass in -8..=8 {
        beat = beat_with(alto, tenor, bass)
        notes = beat.notes()
        is_roomy = notes.all(one => notes.all(other => one == other or (one - other).abs() > 3))
        expect moves(beat).all(move => move.abs() <= if is_roomy { 0 } else { 15 })
      }
    }
  }
}
