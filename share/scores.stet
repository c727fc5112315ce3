// A score is a piece, with all that the sections have written beneath it so far.
part scores_spec

import ./chords { Chord, SetChord }
import ./pieces { Limits, Measure, Melody, Piece }
import ./pitches { Pitch }
import ./voices { Voice }

// The sections that write, in the order of their turns.
pub const writers: [Voice] = [:alto, :tenor, :bass]

// The entries are in the order that they were written, so each one's place says whose it is.
pub data Score { piece: Piece, entries: List<Measure> = [] }

// Measures and beats are counted from 0 in code, and from 1 when they're shown.
pub data Turn { measure: Size, voice: Voice }
pub data Place { measure: Size, beat: Size }

pub fn Place.name(self) -> Text { "Measure {@measure + 1}, beat {@beat + 1}" }

pub fn nth_turn(number: Size) -> Turn {
  claim result.voice != :soprano and result.number() == number

  Turn { measure: number / writers.size, voice: writers[number % writers.size] }
}

// Whose turn it is, or none if the score is finished.
pub fn Score.turn(self) -> Turn? {
  claim (result is none) == (@entries.size >= 3 * @piece.melody.size)
  claim if result is some(turn) { turn.voice != :soprano and turn.number() == @entries.size }

  next = nth_turn(@entries.size)
  if next.measure < @piece.melody.size { next } else { none }
}

pub fn Score.with_entry(self, notes: Measure) -> Score {
  Score { piece: @piece, entries: @entries + [notes] }
}

// What the voices sing on one beat. A voice that hasn't been written yet is none.
pub data Beat {
  place: Place,
  soprano: Pitch,
  alto: Pitch?,
  tenor: Pitch?,
  bass: Pitch?,
  set_chord: SetChord? = none,
}

pub fn Beat.note(self, voice: Voice) -> Pitch? {
  match voice {
    :soprano => @soprano
    :alto => @alto
    :tenor => @tenor
    :bass => @bass
  }
}

pub fn Beat.set(edit self, voice: Voice, note: Pitch) {
  match voice {
    :soprano => @soprano = note
    :alto => @alto = note
    :tenor => @tenor = note
    :bass => @bass = note
  }
}

// The notes that have been written, from the top down.
pub fn Beat.notes(self) -> List<Pitch> { Voice.all.filter_map(voice => @note(voice)) }

// This is none until the basses have written, since they could still add a seventh.
pub fn Beat.chord(self, limits: Limits) -> Chord? {
  if @bass is none { return none }
  limits.chords.first_where(chord => chord.is_made_by(@notes()))
}

// Every beat of the piece, in order.
pub fn Score.beats(self) -> List<Beat> {
  claim is_in_place(@piece.melody, result)
  claim every beat in result { @shows(beat) }

  var beats = List<Beat>()
  for measure, notes in @piece.melody {
    invariant is_in_place_up_to(@piece.melody, beats, measure, 0)

    first_entry = measure * writers.size
    for beat, soprano in notes {
      beats.push(Beat {
        place: Place { measure, beat },
        soprano,
        alto: @entries.get(first_entry)?.get(beat),
        tenor: @entries.get(first_entry + 1)?.get(beat),
        bass: @entries.get(first_entry + 2)?.get(beat),
        set_chord: @piece.set_chords.get(Place { measure, beat }),
      })
    }
  }

  beats
}

// Every beat, with the notes that have been chosen so far for the turn that's being taken.
pub fn Score.beats_with(self, chosen: [Pitch?]) -> List<Beat> {
  claim is_in_place(@piece.melody, result)
  claim every beat in result { @shows_with(chosen, beat) }

  var beats = @beats()
  turn = @turn() else return beats
  for edit beat in beats {
    if beat.place.measure == turn.measure and chosen.get(beat.place.beat) is some(some(note)) {
      beat.set(turn.voice, note)
    }
  }

  beats
}

// One voice's notes so far.
pub fn Score.line(self, voice: Voice) -> List<Pitch> {
  @beats().filter_map(beat => beat.note(voice))
}
