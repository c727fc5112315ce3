// Finds out whether a score can still be finished.
//
// No rule looks further back than one beat. So it's enough to go through the beats once, keeping
// the voicings that can be reached on each.
import ../share/chords { Chord }
import ../share/pieces { Limits, Range, Ranges }
import ../share/pitches { Pitch }
import ../share/scores { Beat }
import ./harmony { Voicing, may_follow }

// `at` is the position of the first beat that can't be completed, and `reachable` has every voicing
// that the beat before it could have.
pub data DeadEnd { at: Size, reachable: List<Voicing> }

pub fn find_dead_end(limits: Limits, beats: [Beat]) -> DeadEnd? {
  var reachable = List<Voicing>()
  for at, beat in beats {
    next = voicings(limits, beat)
      .filter(to => at == 0 or reachable.any(from => may_follow(limits, from, to)))
    if next.is_empty() { return DeadEnd { at, reachable } }
    reachable = next
  }

  none
}

// Every way to complete one beat, leaving aside its neighbors.
pub fn voicings(limits: Limits, beat: Beat) -> List<Voicing> {
  limits.chords.flat_map(chord => voicings_of(chord, limits.ranges, beat))
}

fn voicings_of(chord: Chord, ranges: Ranges, beat: Beat) -> List<Voicing> {
  if not chord.has(beat.soprano) or not ranges.soprano.has(beat.soprano) { return [] }
  altos = choices(chord, ranges.alto, beat.alto)
  tenors = choices(chord, ranges.tenor, beat.tenor)
  basses = choices(chord, ranges.bass, beat.bass)
  combinations(beat.soprano, altos, tenors, basses)
    .filter(voicing => voicing.is_in_order() and chord.is_made_by(voicing.notes()))
}

// The notes of the chord that one voice could sing.
fn choices(chord: Chord, range: Range, written: Pitch?) -> List<Pitch> {
  range.notes().filter(note => note == (written else note) and chord.has(note))
}

fn combinations(soprano: Pitch, altos: [Pitch], tenors: [Pitch], basses: [Pitch]) -> List<Voicing> {
  altos.flat_map(alto => tenors.flat_map(tenor => basses.map(bass => Voicing {
    soprano,
    alto,
    tenor,
    bass,
  })))
}
