// Sections score for moving smoothly. Points are worked out from the notes, and never saved.
part points_spec

import ./pieces { Measure, Melody }
import ./pitches { Pitch }
import ./scores { Beat, Score, Turn, are_whole, entry_number, is_in_place, start_of, writers }
import ./voices { Voice }

const most_for_a_move = 3

table points_for(semitones: Int) -> Int {
  0..=2 => most_for_a_move
  3..=4 => 2
  5     => 1
  else  => 0
}

pub fn for_move(from: Pitch, to: Pitch) -> Int {
  claim result == worth(from, to)

  points_for((to - from).abs())
}

// No section loses by choosing the smoother of two moves.
claim every from: Pitch {
  every near: Pitch {
    every far: Pitch {
      if (near - from).abs() <= (far - from).abs() { for_move(from, near) >= for_move(from, far) }
    }
  }
}

// What a voice earns by moving to the beat at this position. It's none if there's no such move yet.
fn for_beat(beats: [Beat], at: Size, voice: Voice) -> Int? {
  for_move(try beats.get(at - 1)?.note(voice), try beats.get(at)?.note(voice))
}

// What each beat of one measure earns.
pub fn for_each_beat(beats: [Beat], turn: Turn) -> List<Int?> {
  claim result.sum(it => it else 0) == earned_in(beats, turn, beats.size)

  var earned = List<Int?>()
  for at, beat in beats {
    if beat.place.measure == turn.measure { earned.push(for_beat(beats, at, turn.voice)) }
  }

  earned
}

pub fn for_turn(beats: [Beat], turn: Turn) -> Int {
  for_each_beat(beats, turn).sum(earned => earned else 0)
}

// `possible` is what the section would have if each of its moves had earned the most.
pub data Tally { points: Int = 0, possible: Int = 0 }

pub fn tally(score: Score, voice: Voice) -> Tally {
  // A section's total is the sum of its turns' points.
  spec is_a_section = voice != :soprano and are_whole(score.piece.melody, score.entries)
  claim if is_a_section {
    result.points == section_points(score.entries, voice, score.entries.size)
  }

  claim 0 <= result.points <= result.possible

  line = score.line(voice)
  proof if voice != :soprano and are_whole(score.piece.melody, score.entries) {
    line_adds_up(score, score.beats(), voice, line)
  }

  var total = Tally {}
  for at in 1..line.size {
    invariant total.points == smoothness(line, at)

    total.points += for_move(line[at - 1], line[at])
    total.possible += most_for_a_move
  }

  total
}

// There are none until the score is finished, and several if sections tie.
pub fn winners(score: Score) -> List<Voice> {
  claim every voice: Voice {
    result.has(voice)
      == (score.turn() is none and voice != :soprano and every rival: Voice {
        rival == :soprano or tally(score, rival).points <= tally(score, voice).points
      })
  }

  if score.turn() is not none { return [] }
  best = writers.map(voice => tally(score, voice).points).max()
  writers.filter(voice => tally(score, voice).points == best)
}
