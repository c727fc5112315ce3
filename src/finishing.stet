// The search fills in beats, but sections write entries. This proves that the two come to the same
// thing, by turning a path through the beats into entries, and entries into a path. None of it
// runs.
import ../share/pieces { Measure, Melody, Piece }
import ../share/pitches { Pitch }
import ../share/scores {
  Beat, Place, Score, are_whole, has_place, is_in_place, measures_are_apart, start_of,
}
import ./harmony { Voicing, can_fill, is_legal, may_follow }
import ./rulebook {
  accepts, allows_move, are_complete, can_be_finished, can_be_finished_with, finish, harmonize,
  sung_at,
}

// A score can be finished exactly when all of its beats can be filled in.
pub proof fn is_filling_in(score: Score, chosen: [Pitch?], beats: [Beat]) {
  require is_laid_out(score, chosen, beats)
  claim can_be_finished_with(score, chosen) == can_fill(score.piece.limits, beats, beats.size)

  prove every entries: List<Measure> {
    if finish(score, chosen, entries) { can_fill(score.piece.limits, beats, beats.size) }
  } by {
    entries_make_path(score.piece, beats, entries)
  }

  prove every path: List<Voicing> {
    if is_legal(score.piece.limits, beats, path) and path.size == beats.size {
      can_be_finished_with(score, chosen)
    }
  } by {
    entries = entries_of(score.piece.melody, path)
    entries_follow_path(score.piece.melody, path)
    path_makes_harmony(score.piece, beats, path, entries)
    path_keeps_entries(score, chosen, beats, path, entries)
  }
}

// This is what `Score.beats_with` claims of its result, for a score that could be saved.
pub spec fn is_laid_out(score: Score, chosen: [Pitch?], beats: [Beat]) -> Bool {
  are_whole(score.piece.melody, score.entries)
    and chosen.size <= (score.piece.melody.get(score.entries.size / 3)?.size else 0)
    and is_in_place(score.piece.melody, beats)
    and every beat in beats { score.shows_with(chosen, beat) }
}

// The section whose turn it is always has a measure that would be accepted.
pub proof fn has_a_measure(score: Score) {
  claim if can_be_finished(score) and score.piece.melody.get(score.entries.size / 3) is some(tune) {
    any notes: Measure { notes.size == tune.size and accepts(score, notes) }
  }

  prove every entries: List<Measure> {
    if finish(score, [], entries) and entries.get(score.entries.size) is some(notes) {
      accepts(score, notes)
    }
  }
}

// Once every entry is written, the only way to finish a score is as it stands.
pub proof fn is_its_own_finish(score: Score) {
  claim if can_be_finished(score) and are_complete(score.piece.melody, score.entries) {
    harmonize(score.piece, score.entries)
      and rulebook.sing_all_that_is_set(score.piece, score.entries)
  }
}

// This covers the way forward that a hint or an accepted measure leaves, and a finished relay.
pub proof fn has_no_awkward_leap(piece: Piece, entries: [Measure]) {
  require piece.limits.no_awkward_leaps, harmonize(piece, entries)
  claim rulebook.are_easy_to_pitch(entries)
}

pub proof fn is_next_entry(score: Score, notes: Measure, next: Score) {
  require next.piece == score.piece, next.entries == score.entries + [notes]
  claim accepts(score, notes) == can_be_finished(next)
}

// ## From entries to a path

spec fn keep_beats(melody: Melody, beats: [Beat], entries: [Measure]) -> Bool {
  require are_complete(melody, entries), is_in_place(melody, beats)

  every beat in beats {
    sung_at(melody, entries, beat.place.measure, beat.place.beat).keeps(beat)
  }
}

proof fn entries_make_path(piece: Piece, beats: [Beat], entries: [Measure]) {
  require harmonize(piece, entries), is_in_place(piece.melody, beats)
  require keep_beats(piece.melody, beats, entries)
  require every beat in beats { beat.set_chord == piece.set_chords.get(beat.place) }
  claim can_fill(piece.limits, beats, beats.size)

  melody = piece.melody
  path = beats.map(beat => sung_at(melody, entries, beat.place.measure, beat.place.beat))
  prove every at in 1..path.size { allows_move(piece.limits, path[at - 1], path[at]) } by {
    // The beat before is in the same measure, or else ends the one before it.
    place = beats[at].place
    if place.beat > 0 {
      has_place(melody, beats, place.measure, place.beat - 1)
    } else {
      has_place(melody, beats, place.measure - 1, melody[place.measure - 1].size - 1)
    }
  }
}

// ## From a path to entries

spec fn part_of(voicing: Voicing, number: Int) -> Pitch {
  if number % 3 == 0 {
    voicing.alto
  } else if number % 3 == 1 {
    voicing.tenor
  } else {
    voicing.bass
  }
}

spec fn entry_of(melody: Melody, path: [Voicing], number: Int) -> Measure {
  require 0 <= number < 3 * melody.size, path.size == start_of(melody, melody.size)

  measure = number / 3
  proof measures_are_apart(melody, measure, melody.size)
  start = start_of(melody, measure)
  path[start..start + melody[measure].size].map(voicing => part_of(voicing, number))
}

spec fn entries_of(melody: Melody, path: [Voicing]) -> List<Measure> {
  require path.size == start_of(melody, melody.size)

  range_list(0, 3 * melody.size).map(number => entry_of(melody, path, number))
}

spec fn follow_path(melody: Melody, path: [Voicing], entries: [Measure]) -> Bool {
  are_complete(melody, entries) and every number, entry in entries {
    every beat, note in entry {
      at = start_of(melody, number / 3) + beat
      at < path.size and note == part_of(path[at], number)
    }
  }
}

proof fn entries_follow_path(melody: Melody, path: [Voicing]) {
  require path.size == start_of(melody, melody.size)
  claim follow_path(melody, path, entries_of(melody, path))
}

proof fn path_makes_harmony(piece: Piece, beats: [Beat], path: [Voicing], entries: [Measure]) {
  require is_in_place(piece.melody, beats), follow_path(piece.melody, path, entries)
  require every beat in beats {
    beat.soprano == piece.melody[beat.place.measure][beat.place.beat]
      and beat.set_chord == piece.set_chords.get(beat.place)
  }

  require is_legal(piece.limits, beats, path), path.size == beats.size
  claim harmonize(piece, entries)

  melody = piece.melody
  prove every measure, notes in melody {
    every beat in 0..notes.size {
      at = start_of(melody, measure) + beat
      at < path.size
        and sung_at(melody, entries, measure, beat) == path[at]
        and beats[at].place == Place { measure, beat }
    }
  } by {
    has_place(melody, beats, measure, beat)
  }
}

proof fn path_keeps_entries(
  score: Score,
  chosen: [Pitch?],
  beats: [Beat],
  path: [Voicing],
  entries: [Measure],
) {
  require is_laid_out(score, chosen, beats), follow_path(score.piece.melody, path, entries)
  require path.size == beats.size, every at, beat in beats { path[at].keeps(beat) }
  claim score.entries.is_prefix_of(entries)
  claim every beat, note in chosen {
    note is none or note == entries.get(score.entries.size)?.get(beat)
  } by {
    has_place(score.piece.melody, beats, score.entries.size / 3, beat)
  }

  prove every number, entry in score.entries {
    every beat, note in entry { entries[number][beat] == note }
  } by {
    has_place(score.piece.melody, beats, number / 3, beat)
  }
}
