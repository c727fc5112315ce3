// Finds out whether a score can still be finished.
//
// No rule looks further back than one beat. So it's enough to go through the beats once, keeping
// the voicings that can be reached on each.
import ../share/chords { Chord }
import ../share/pieces { Limits, Range, Ranges }
import ../share/pitches { Pitch }
import ../share/scores { Beat }
import ./harmony { Voicing, is_legal, may_follow }

// `at` is the position of the first beat that can't be completed, and `reachable` has every voicing
// that the beat before it could have.
pub data DeadEnd { at: Size, reachable: List<Voicing> }

pub spec fn DeadEnd.is_accurate(self, limits: Limits, beats: [Beat]) -> Bool {
  @at < beats.size
    and every from: Voicing { @reachable.has(from) == can_end_on(limits, beats, @at, from) }
    and every to: Voicing {
      if to.completes(limits, beats[@at]) {
        @at > 0 and every from in @reachable { not may_follow(limits, from, to) }
      }
    }
}

pub fn find_dead_end(limits: Limits, beats: [Beat]) -> DeadEnd? {
  // There's a way to fill in every beat before the dead end, and no way gets further.
  spec filled = result?.at else beats.size
  claim any path: List<Voicing> { is_legal(limits, beats, path) and path.size == filled }
  claim every path: List<Voicing> {
    if is_legal(limits, beats, path) { path.size <= filled }
  }

  claim if result is some(dead_end) { dead_end.is_accurate(limits, beats) }

  var reachable = List<Voicing>()
  for at, beat in beats {
    // There has been no dead end so far.
    invariant at == 0 or not reachable.is_empty()

    // Each voicing that's kept can be reached, and each that can be reached is kept.
    invariant every last in reachable { can_end_on(limits, beats, at, last) }
    invariant every path: List<Voicing> {
      if 0 < at <= path.size and is_legal(limits, beats, path) { reachable.has(path[at - 1]) }
    }

    next = voicings(limits, beat)
      .filter(to => at == 0 or reachable.any(from => may_follow(limits, from, to)))
    prove every to in next { can_end_on(limits, beats, at + 1, to) } by {
      extends(limits, beats, at, reachable, to)
    }

    if next.is_empty() { return DeadEnd { at, reachable } }
    reachable = next
  }

  none
}

// Every way to complete one beat, leaving aside its neighbors.
pub fn voicings(limits: Limits, beat: Beat) -> List<Voicing> {
  claim every voicing: Voicing { result.has(voicing) == voicing.completes(limits, beat) }

  chord_voicings(limits, beat).filter(it => it.suits(limits, beat.set_chord))
}

// Every way to fill in one beat with any of the allowed chords.
pub fn chord_voicings(limits: Limits, beat: Beat) -> List<Voicing> {
  claim every voicing: Voicing { result.has(voicing) == voicing.makes_a_chord(limits, beat) }

  limits.chords.flat_map(chord => voicings_of(chord, limits.ranges, beat))
}

fn voicings_of(chord: Chord, ranges: Ranges, beat: Beat) -> List<Voicing> {
  claim every voicing: Voicing {
    result.has(voicing) == (voicing.fits(ranges, beat) and chord.is_made_by(voicing.notes()))
  }

  if not chord.has(beat.soprano) or not ranges.soprano.has(beat.soprano) { return [] }
  altos = choices(chord, ranges.alto, beat.alto)
  tenors = choices(chord, ranges.tenor, beat.tenor)
  basses = choices(chord, ranges.bass, beat.bass)
  combinations(beat.soprano, altos, tenors, basses)
    .filter(voicing => voicing.is_in_order() and chord.is_made_by(voicing.notes()))
}

// The notes of the chord that one voice could sing.
fn choices(chord: Chord, range: Range, written: Pitch?) -> List<Pitch> {
  claim every note: Pitch {
    result.has(note) == (range.has(note) and note == (written else note) and chord.has(note))
  }

  range.notes().filter(note => note == (written else note) and chord.has(note))
}

fn combinations(soprano: Pitch, altos: [Pitch], tenors: [Pitch], basses: [Pitch]) -> List<Voicing> {
  claim every it: Voicing {
    result.has(it)
      == (it.soprano == soprano
        and altos.has(it.alto)
        and tenors.has(it.tenor)
        and basses.has(it.bass))
  }

  altos.flat_map(alto => tenors.flat_map(tenor => basses.map(bass => Voicing {
    soprano,
    alto,
    tenor,
    bass,
  })))
}

// ## For the proof

// Whether some legal way through the first `length` beats ends on this voicing.
pub spec fn can_end_on(limits: Limits, beats: [Beat], length: Int, last: Voicing) -> Bool {
  any path: List<Voicing> {
    is_legal(limits, beats, path) and path.size == length and path.last() == last
  }
}

proof fn ends_on(limits: Limits, beats: [Beat], path: List<Voicing>, last: Voicing) {
  require is_legal(limits, beats, path) and path.last() == last
  claim can_end_on(limits, beats, path.size, last)
}

// A legal way to one beat, and a legal move from there, make a legal way to the next.
proof fn extends(limits: Limits, beats: [Beat], at: Size, reachable: [Voicing], to: Voicing) {
  require at < beats.size and to.completes(limits, beats[at])
  require every last in reachable { can_end_on(limits, beats, at, last) }
  require at == 0 or reachable.any(from => may_follow(limits, from, to))
  claim can_end_on(limits, beats, at + 1, to)

  if at == 0 {
    ends_on(limits, beats, [to], to)
  } else if reachable.first_where(it => may_follow(limits, it, to)) is some(from) {
    // Take any legal way to `from`, and add `to` to its end.
    prove can_end_on(limits, beats, at, from)
    prove every path: List<Voicing> {
      if is_legal(limits, beats, path) and path.size == at and path.last() == from {
        can_end_on(limits, beats, at + 1, to)
      }
    } by {
      ends_on(limits, beats, path + [to], to)
    }
  }
}
