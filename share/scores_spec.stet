// The words in which claims say where each written note belongs. None of this runs.
part of scores

// Where this turn's entry is among a score's entries. The sopranos have none.
pub spec fn Turn.number(self) -> Int { entry_number(@measure, @voice) }

pub spec fn entry_number(measure: Int, voice: Voice) -> Int {
  match voice {
    :soprano => -1
    :alto => 3 * measure
    :tenor => 3 * measure + 1
    :bass => 3 * measure + 2
  }
}

// Each entry has one note for each beat of its measure, and none is beyond the melody's end.
pub spec fn are_whole(melody: Melody, entries: [Measure]) -> Bool {
  entries.size <= 3 * melody.size
    and every number, entry in entries { entry.size == melody[number / 3].size }
}

// The note that a voice has at this place, straight from the melody or from its own entry.
pub spec fn Score.written(self, place: Place, voice: Voice) -> Pitch? {
  if voice == :soprano { return @piece.melody.get(place.measure)?.get(place.beat) }
  @entries.get(entry_number(place.measure, voice))?.get(place.beat)
}

// Each voice of this beat has what's written at its place, and nothing else. So has its set chord.
pub spec fn Score.shows(self, beat: Beat) -> Bool {
  beat.soprano == @written(beat.place, :soprano)
    and beat.alto == @written(beat.place, :alto)
    and beat.tenor == @written(beat.place, :tenor)
    and beat.bass == @written(beat.place, :bass)
    and beat.set_chord == @piece.set_chords.get(beat.place)
}

// The same two, with `chosen` standing for the next entry.
pub spec fn Score.sketched(self, chosen: [Pitch?], place: Place, voice: Voice) -> Pitch? {
  if entry_number(place.measure, voice) != @entries.size { return @written(place, voice) }
  if place.beat < chosen.size { chosen[place.beat] } else { none }
}

pub spec fn Score.shows_with(self, chosen: [Pitch?], beat: Beat) -> Bool {
  beat.soprano == @written(beat.place, :soprano)
    and beat.alto == @sketched(chosen, beat.place, :alto)
    and beat.tenor == @sketched(chosen, beat.place, :tenor)
    and beat.bass == @sketched(chosen, beat.place, :bass)
    and beat.set_chord == @piece.set_chords.get(beat.place)
}

// How many beats come before this measure.
pub spec fn start_of(melody: Melody, measure: Int) -> Int {
  require 0 <= measure <= melody.size
  claim measure <= result <= 6 * measure

  if measure == 0 { 0 } else { start_of(melody, measure - 1) + melody[measure - 1].size }
}

// There's one beat for each note of the melody, in order, and each is labeled with its place.
pub spec fn is_in_place(melody: Melody, beats: [Beat]) -> Bool {
  is_in_place_up_to(melody, beats, melody.size, 0)
}

// The same of the first few measures, and `extra` beats of the next.
spec fn is_in_place_up_to(melody: Melody, beats: [Beat], measures: Int, extra: Int) -> Bool {
  require 0 <= measures <= melody.size

  beats.size == start_of(melody, measures) + extra and every at, beat in beats {
    beat.place.measure < melody.size
      and beat.place.beat < melody[beat.place.measure].size
      and at == start_of(melody, beat.place.measure) + beat.place.beat
  }
}

// ## Lemmas

pub proof fn measures_are_apart(melody: Melody, earlier: Int, later: Int) {
  require 0 <= earlier < later <= melody.size
  claim start_of(melody, earlier) + melody[earlier].size <= start_of(melody, later)

  if earlier + 1 < later { measures_are_apart(melody, earlier, later - 1) }
}

// No place is left out.
pub proof fn has_place(melody: Melody, beats: [Beat], measure: Size, beat: Size) {
  require is_in_place(melody, beats), measure < melody.size, beat < melody[measure].size

  spec at = start_of(melody, measure) + beat
  claim at < beats.size and beats[at].place == Place { measure, beat }
}

// A sketch with no gap is laid out just as it will be once it's an entry.
pub proof fn full_sketch_is_entry(
  score: Score,
  notes: Measure,
  chosen: [Pitch?],
  next: Score,
  sketched: [Beat],
  sent: [Beat],
) {
  require next.piece == score.piece, next.entries == score.entries + [notes]
  require chosen.size == notes.size, every beat, note in notes { chosen[beat] == note }
  require is_in_place(score.piece.melody, sketched), is_in_place(score.piece.melody, sent)
  require every beat in sketched { score.shows_with(chosen, beat) }
  require every beat in sent { next.shows(beat) }
  claim sketched == sent
}
