// What a turn is worth, and the proof that the scoreboard and the list of turns both go by that.
// None of this runs.
part of points

spec fn worth(from: Int, to: Int) -> Int {
  apart = max(from, to) - min(from, to)
  if apart <= 2 { 3 } else if apart <= 4 { 2 } else if apart == 5 { 1 } else { 0 }
}

// An entry earns for the move to each of its notes. The first is from the section's entry before.
pub spec fn entry_points(entries: [Measure], number: Int) -> Int {
  require 0 <= number < entries.size

  range_list(0, entries[number].size).sum(beat => note_points(entries, number, beat))
}

spec fn note_points(entries: [Measure], number: Int, beat: Int) -> Int {
  require 0 <= number < entries.size, 0 <= beat < entries[number].size

  from = if beat > 0 { entries[number].get(beat - 1) } else { entries.get(number - 3)?.last() }
  if from is some(note) { worth(note, entries[number][beat]) } else { 0 }
}

// The sum over those of the first `count` turns that were this section's.
pub spec fn section_points(entries: [Measure], voice: Voice, count: Int) -> Int {
  require 0 <= count <= entries.size

  if count == 0 { return 0 }
  last = count - 1
  is_theirs = entry_number(last / 3, voice) == last
  section_points(entries, voice, last) + if is_theirs { entry_points(entries, last) } else { 0 }
}

// Each turn is shown with its entry's points.
pub proof fn turn_is_worth_its_entry(score: Score, beats: [Beat], turn: Turn) {
  require is_layout(score, beats), 0 <= turn.number() < score.entries.size
  claim for_turn(beats, turn) == entry_points(score.entries, turn.number())

  melody = score.piece.melody
  measure_is_a_run(melody, beats, turn, beats.size)
  run_is_an_entry(score, beats, turn, melody[turn.measure].size)
}

// This is what `Score.beats` claims of its result, for a score that could be saved.
pub spec fn is_layout(score: Score, beats: [Beat]) -> Bool {
  are_whole(score.piece.melody, score.entries)
    and is_in_place(score.piece.melody, beats)
    and every beat in beats { score.shows(beat) }
}

// ## For the proof

spec fn earned_at(beats: [Beat], voice: Voice, at: Int) -> Int {
  require 0 <= at < beats.size

  if at > 0 and beats[at - 1].note(voice) is some(from) and beats[at].note(voice) is some(to) {
    worth(from, to)
  } else {
    0
  }
}

// A voice's running total, over the first `count` beats.
spec fn earned_by(beats: [Beat], voice: Voice, count: Int) -> Int {
  if count <= 0 or count > beats.size { return 0 }
  earned_by(beats, voice, count - 1) + earned_at(beats, voice, count - 1)
}

// The same, over just those that are in the turn's measure.
spec fn earned_in(beats: [Beat], turn: Turn, count: Int) -> Int {
  if count <= 0 or count > beats.size { return 0 }
  is_inside = beats[count - 1].place.measure == turn.measure
  earned_in(beats, turn, count - 1)
    + if is_inside { earned_at(beats, turn.voice, count - 1) } else { 0 }
}

proof fn measure_is_a_run(melody: Melody, beats: [Beat], turn: Turn, count: Int) {
  require is_in_place(melody, beats), turn.measure < melody.size, 0 <= count <= beats.size

  spec start = start_of(melody, turn.measure)
  spec end = max(start, min(count, start + melody[turn.measure].size))
  claim earned_in(beats, turn, count)
    == earned_by(beats, turn.voice, end) - earned_by(beats, turn.voice, start)

  if count > 0 {
    measure_is_a_run(melody, beats, turn, count - 1)
    measure = beats[count - 1].place.measure
    if measure < turn.measure { scores.measures_are_apart(melody, measure, turn.measure) }
    if measure > turn.measure { scores.measures_are_apart(melody, turn.measure, measure) }
  }
}

proof fn run_is_an_entry(score: Score, beats: [Beat], turn: Turn, count: Size) {
  require is_layout(score, beats), 0 <= turn.number() < score.entries.size
  require count <= score.entries[turn.number()].size

  spec start = start_of(score.piece.melody, turn.measure)
  claim earned_by(beats, turn.voice, start + count) - earned_by(beats, turn.voice, start)
    == range_list(0, count).sum(beat => note_points(score.entries, turn.number(), beat))

  if count > 0 {
    run_is_an_entry(score, beats, turn, count - 1)
    beat_is_a_note(score, beats, turn, count - 1)
  }
}

proof fn beat_is_a_note(score: Score, beats: [Beat], turn: Turn, beat: Size) {
  require is_layout(score, beats), 0 <= turn.number() < score.entries.size
  require beat < score.entries[turn.number()].size

  spec at = start_of(score.piece.melody, turn.measure) + beat
  claim at < beats.size
    and earned_at(beats, turn.voice, at) == note_points(score.entries, turn.number(), beat)

  (melody, measure) = (score.piece.melody, turn.measure)
  scores.has_place(melody, beats, measure, beat)

  // The beat before is in the same measure, or else ends the one before it.
  if beat > 0 {
    scores.has_place(melody, beats, measure, beat - 1)
  } else if measure > 0 {
    scores.has_place(melody, beats, measure - 1, melody[measure - 1].size - 1)
  }
}

// How many measures a section has written in the first `count` turns.
spec fn measures_written(voice: Voice, count: Int) -> Int {
  (count + 2 - entry_number(0, voice)) / 3
}

proof fn turns_add_up(score: Score, beats: [Beat], voice: Voice, count: Size) {
  require is_layout(score, beats), voice != :soprano, count <= score.entries.size
  claim section_points(score.entries, voice, count)
    == earned_by(beats, voice, start_of(score.piece.melody, measures_written(voice, count)))

  if count > 0 {
    turns_add_up(score, beats, voice, count - 1)
    turn = Turn { measure: (count - 1) / 3, voice }
    if turn.number() == count - 1 {
      run_is_an_entry(score, beats, turn, score.entries[count - 1].size)
    }
  }
}

// A voice's line has no gaps, so each of its notes is at the position of its beat.
proof fn line_is_a_run(score: Score, beats: [Beat], voice: Voice, line: [Pitch]) {
  require is_layout(score, beats), voice != :soprano
  require line == beats.filter_map(beat => beat.note(voice))

  spec written = measures_written(voice, score.entries.size)
  claim line.size == start_of(score.piece.melody, written) and line.size <= beats.size
  claim every at, note in line { beats[at].note(voice) == note }

  (melody, count) = (score.piece.melody, measures_written(voice, score.entries.size))
  prove every at, beat in beats {
    (beat.note(voice) is not none) == (at < start_of(melody, count))
  } by {
    if beat.place.measure < count { scores.measures_are_apart(melody, beat.place.measure, count) }
  }

  keeps_positions(beats, voice, start_of(melody, count))
}

proof fn keeps_positions(beats: [Beat], voice: Voice, count: Size) {
  require every at, beat in beats { (beat.note(voice) is not none) == (at < count) }

  spec line = beats.filter_map(beat => beat.note(voice))
  claim line.size == min(count, beats.size)
  claim every at, note in line { beats[at].note(voice) == note }

  if beats.size > 0 { keeps_positions(beats[..beats.size - 1], voice, count) }
}

spec fn smoothness(line: [Pitch], count: Int) -> Int {
  if count <= 1 or count > line.size { return 0 }
  smoothness(line, count - 1) + worth(line[count - 2], line[count - 1])
}

proof fn line_adds_up(score: Score, beats: [Beat], voice: Voice, line: [Pitch]) {
  require is_layout(score, beats), voice != :soprano
  require line == beats.filter_map(beat => beat.note(voice))
  claim smoothness(line, line.size) == section_points(score.entries, voice, score.entries.size)

  line_is_a_run(score, beats, voice, line)
  turns_add_up(score, beats, voice, score.entries.size)
  prove every count in 0..=line.size { smoothness(line, count) == earned_by(beats, voice, count) }
}
