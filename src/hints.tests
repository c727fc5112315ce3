import random
import test_tabs { css }
import server/scenarios
import ../share/notation { all_three, piece_of }
import ../share/pieces { Piece }
import ../share/pitches
import ../share/points
import ../share/scores { nth_turn, score_of }
import ../share/setups { Setup }
import ./main { play }
import ./page_steps { awkward_leap_line, drawn_line }
import ./random_pieces { make_stricter, random_piece, random_sketch }
import ./rehearsals { rehearsal, rehearsal_of }
import ./relays

// Takes each hint, which has to be for the first empty beat, until the measure is ready.
fn follow_hints(take chosen: List<Pitch?>, get_hint: fn([Pitch?]) -> Hint) -> Measure {
  while get_hint(chosen) is :suggested(beat, note) {
    expect beat == (chosen.find(none) else chosen.size)
    if beat == chosen.size { chosen.push(note) } else { chosen[beat] = note }
  }

  expect get_hint(chosen) is :ready and not chosen.has(none)
  chosen.filter_map(it => it)
}

// Fills the gaps in `sketch` from hints, and writes it as this turn's entry.
fn write_from_hints(edit score: Score, turn: Turn, sketch: List<Pitch?> = []) {
  notes = follow_hints(sketch, chosen => hint_for(score, turn, chosen))
  score = score.with_entry(notes)
  expect refusals.judge(score) is none
}

fn finish_from_hints(piece: Piece) -> Score {
  var score = Score { piece }
  while score.turn() is some(turn) { write_from_hints(edit score, turn) }
  score
}

// The director's wishes, checked on a finished score's own notes. It calls none of the rules' code.
fn expect_as_directed(score: Score) {
  (beats, stricter) = (score.beats(), score.piece.limits.stricter)
  for at, beat in beats {
    now = beat.notes()
    [soprano, alto, tenor, bass] = now else panic("the score isn't finished")
    sounds = Set.of(now.map(note => note % 12))
    set = score.piece.set_chords.get(beat.place)
    if set is some(it) {
      expect sounds == Set.of(it.chord.tones().map(pitches.pitch_class))
      if it.bass is some(tone) { expect bass % 12 == pitches.pitch_class(tone) }
    }

    if stricter.close_spacing { expect soprano - alto <= 12 and alto - tenor <= 12 }
    if stricter.no_six_fours and sounds.size == 3 and set?.bass is none {
      expect bass % 12
        != pitches.pitch_class((beat.chord(score.piece.limits) else never).tones()[2])
    }

    if at > 0 {
      was = beats[at - 1].notes()
      for i in 1..4 { expect (now[i] - was[i]).abs() is not 6 | 10 | 11 }
    }

    if stricter.no_parallel_octaves and at > 0 {
      was = beats[at - 1].notes()
      for i in 0..4 {
        for j in i + 1..4 {
          are_octaves = (was[i] - was[j]) % 12 == 0 and (now[i] - now[j]) % 12 == 0
          expect not are_octaves or (now[i] - was[i]) * (now[j] - was[j]) <= 0
        }
      }
    }
  }
}

test "a choir that only follows hints finishes every sample tune" {
  sample = setups.samples[each(0..setups.samples.size)]
  _ = finish_from_hints(piece_of(sample.melody, sample.chords, :fourth))
}

test "altos who only follow hints win Old Hundredth, with a perfect score" {
  sample = setups.samples.first_where(it => it.title == "Old Hundredth") else never
  score = finish_from_hints(piece_of(sample.melody, sample.chords))
  for (voice, line, earned) in [
    (Voice.alto, "E4 E4 F♯4 E4 D4 E4 F♯4 E4 E4 E4 E4 F♯4 E4 E4 E4 F♯4", 45),
    (Voice.tenor, "B3 B3 A3 B3 A3 B3 A3 B3 B3 B3 B3 A3 B3 G3 B3 A3", 43),
    (Voice.bass, "E3 B2 D3 G3 F♯3 B2 D3 G3 G3 G3 G3 D3 B2 C3 G3 D3", 26),
  ] {
    expect score.line(voice) == pitches.notes(line)
    expect points.tally(score, voice) == points.Tally { points: earned, possible: 45 }
  }

  expect points.winners(score) == [Voice.alto]
}

test "hints finish the sample with set chords, under all three stricter rules" {
  sample = setups.samples[1]
  score = finish_from_hints(piece_of(sample.melody, sample.chords, stricter: all_three))
  expect score.piece.set_chords.size == 5
  expect_as_directed(score)
}

test "on random tunes, hints fill the gaps of any sketch that isn't stuck, up to the last measure" {
  set_time_limit(2m)
  (is_strict, rounds, rule_count) = each((false, 100, 5), (true, 400, 9))
  var rng = random.new(1), finished = 0, rules = Set<Text>()
  for _ in 0..rounds {
    var score = Score { piece: random_piece(edit rng) }
    if is_strict { make_stricter(edit rng, edit score.piece) }
    if refusals.judge(score) is not none { continue }
    while score.turn() is some(turn) {
      chosen = random_sketch(edit rng, score.piece, turn)
      if hint_for(score, turn, chosen) is :stuck(objection) {
        rules.add(objection.rule)
        expect objection.place.measure >= turn.measure
        expect not objection.detail.starts_with("The  would")  // It names who is stuck.
        continue
      }

      write_from_hints(edit score, turn, chosen)
    }

    expect_as_directed(score)
    finished += 1
  }

  // Sketches were stuck for each rule but the range, which they keep to.
  expect finished >= 50 and rules.size == rule_count
}

fn objection_to(score: Score, chosen: [Pitch?]) -> Text {
  :stuck(it) = hint_for(score, score.turn() else never, chosen) else return "none"
  "{it.place.name()}: {it.rule}. {it.detail}"
}

test "a gap that's too wide to cross is blamed on a leap, and on the section that left it" {
  piece = piece_of("C5 C5 C5", "C", :fourth)
  basses_turn = score_of(piece, ["G4 G4 G4", "E4 E4 E4"])
  expect objection_to(basses_turn, [pitches.note("E2"), none, pitches.note("C4")])
    == "Measure 1, beat 3: too large a leap. The basses would have no way to complete a chord there without leaping more than a fourth."
  expect objection_to(Score { piece }, [pitches.note("G3"), none, pitches.note("C5")])
    == "Measure 1, beat 3: too large a leap. The altos would have no way to complete a chord there without leaping more than a fourth."
}

test "a hint passes over a note that would leave a later section only a tritone" {
  // C4 and A3 are nearer the middle of this range, but beneath them the basses could only sing F.
  var score = score_of(piece_of("C5 | D5[G/B]", "C F G"), ["A4"])
  score.piece.limits.ranges.tenor = Range { low: 53, high: 67 }
  expect hint_for(score, nth_turn(1), []) == :suggested(0, pitches.note("F4"))

  // A relay that started before the rule keeps the hints that it had.
  score.piece.limits.no_awkward_leaps = false
  expect hint_for(score, nth_turn(1), []) == :suggested(0, pitches.note("C4"))
}

test "only the section whose turn it is gets a hint" with scenarios {
  play(() => {
    relay = rehearsal()
    expect relay.tom.send(Server.hints.ask(relay.id, nth_turn(0), [])) fails e
      and e.kind is :forbidden
  })
}

test "hints finish Old Hundredth and Greensleeves with no awkward leap, under all three switches"
    with scenarios, test_tabs {
  set_time_limit(3m)
  play(() => {
    title = each("Old Hundredth", "Greensleeves")
    sample = setups.samples.first_where(it => it.title == title) else never
    relay = rehearsal_of(Setup { ..sample, stricter: all_three }, [])
    expect relay.director.open_tab("/relays/{relay.id}").is_visible(awkward_leap_line)

    opening = Server.relays.one(relay.id)
    while relay.director.send(opening).score.turn() is some(turn) {
      writer = relay.writer(Int(turn.voice) - 1)
      notes = follow_hints([], chosen => writer.send(Server.hints.ask(relay.id, turn, chosen)))
      expect writer.send(Server.turns.write(relay.id, turn, notes)) is :accepted
    }

    expect_as_directed(relay.director.send(opening).score)
  })
}

test "a measure with a note too many doesn't pass a check" with scenarios {
  play(() => {
    relay = rehearsal()
    chosen = pitches.notes("G4 A4 G4 G4").map(note => some(note))
    expect relay.ann.send(Server.hints.ask(relay.id, nth_turn(0), chosen[..3])) is :ready
    expect relay.ann.send(Server.hints.ask(relay.id, nth_turn(0), chosen)) fails e
      and e.message == "Measure 1 takes 3 notes, one for each beat."
  })
}

test "a hint fills the first empty beat, or says what's wrong so far" with scenarios, test_tabs {
  play(() => {
    relay = rehearsal()
    tab = relay.ann.open_tab("/relays/{relay.id}")
    tab.click("A4 on beat 3")
    tab.click("Hint")
    expect tab.is_visible("Measure 1, beat 3: no allowed chord.")

    // E4 and F4 are the middle of the altos' range, and the lower comes first.
    tab.click("G4 on beat 3")
    for _ in 0..2 { tab.click("Hint") }
    expect drawn_line(tab, "alto") == "E4 E4 G4" and tab.is_checked("E4 on beat 2")

    tab.click("Check")
    expect tab.has_text(css(".toasts"), "This measure would be accepted.")
    expect relay.entries().is_empty()
  })
}
