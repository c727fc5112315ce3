// What a hint promises, and the lemmas that prove it. None of this runs.
part of hints

spec fn Hint.is_right(self, score: Score, chosen: [Pitch?]) -> Bool {
  beat_count = score.piece.melody.get(score.entries.size / 3)?.size else 0
  match self {
    :suggested(beat, note) => beat < beat_count
      and is_first_gap(chosen, beat)
      and can_be_finished_with(score, with_choice(chosen, beat, note))
    :stuck(objection) => not can_be_finished_with(score, chosen)
      and objection.is_right(score.piece.limits, score.beats_with(chosen))
    :ready => is_first_gap(chosen, beat_count) and can_be_finished_with(score, chosen)
  }
}

spec fn is_first_gap(chosen: [Pitch?], beat: Int) -> Bool {
  0 <= beat <= chosen.size
    and (beat == chosen.size or chosen[beat] is none)
    and every earlier in 0..beat { chosen[earlier] is not none }
}

spec fn with_choice(chosen: [Pitch?], beat: Size, note: Pitch) -> [Pitch?] {
  if beat < chosen.size { chosen.with_item_at(beat, some(note)) } else { chosen + [some(note)] }
}

// Twice a note's distance from the middle of the range.
spec fn off_center(range: Range, note: Pitch) -> Int {
  ((note - range.low) - (range.high - note)).abs()
}

// ## For the proof

spec fn Hint.objection(self) -> Objection? {
  if self is :stuck(it) { it } else { none }
}

spec fn with_note(beats: [Beat], at: Size, voice: Voice, note: Pitch) -> [Beat] {
  require at < beats.size

  var beat = beats[at]
  beat.set(voice, note)
  beats.with_item_at(at, beat)
}

spec fn is_safe(limits: Limits, beats: [Beat], at: Size, voice: Voice, note: Pitch) -> Bool {
  require at < beats.size

  can_fill(limits, with_note(beats, at, voice, note), beats.size)
}

// A note that's safe is in range, and any way through the beats has such a note.
proof fn has_safe_note(limits: Limits, beats: [Beat], at: Size, voice: Voice) {
  require at < beats.size, can_fill(limits, beats, beats.size)
  claim any note: Pitch {
    limits.ranges.get(voice).has(note) and is_safe(limits, beats, at, voice, note)
  }

  prove every path: List<Voicing> {
    if is_legal(limits, beats, path) and path.size == beats.size {
      note = path[at].notes()[Int(voice)]
      limits.ranges.get(voice).has(note) and is_safe(limits, beats, at, voice, note)
    }
  }
}

// Putting a note on one of the turn's beats is the same as choosing it.
proof fn is_choice(
  score: Score,
  turn: Turn,
  chosen: [Pitch?],
  beats: [Beat],
  at: Size,
  note: Pitch,
) {
  require finishing.is_laid_out(score, chosen, beats), turn.number() == score.entries.size
  require at < beats.size,
    beats[at].place.measure == turn.measure,
    beats[at].place.beat <= chosen.size
  claim can_be_finished_with(score, with_choice(chosen, beats[at].place.beat, note))
    == is_safe(score.piece.limits, beats, at, turn.voice, note)

  finishing.is_filling_in(
    score,
    with_choice(chosen, beats[at].place.beat, note),
    with_note(beats, at, turn.voice, note),
  )
}

// The turn's own beats are in a row, and have just the notes that are chosen.
proof fn shows_choices(score: Score, turn: Turn, chosen: [Pitch?], beats: [Beat]) {
  require finishing.is_laid_out(score, chosen, beats), turn.number() == score.entries.size
  require turn.measure < score.piece.melody.size
  claim every beat in 0..score.piece.melody[turn.measure].size {
    at = scores.start_of(score.piece.melody, turn.measure) + beat
    at < beats.size
      and beats[at].place.measure == turn.measure
      and beats[at].note(turn.voice) == if beat < chosen.size { chosen[beat] } else { none }
  } by {
    scores.has_place(score.piece.melody, beats, turn.measure, beat)
  }
}
