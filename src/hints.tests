import test_tabs { css }
import server/scenarios
import ../share/notation { piece_of }
import ../share/pieces { Measure }
import ../share/pitches
import ../share/scores { nth_turn, score_of }
import ../share/setups
import ./main { play }
import ./relays { drawn_line }
import ./turns { rehearsal }

fn measure_from_hints(score: Score, turn: Turn) -> Measure {
  var chosen = List<Pitch?>()
  while hint_for(score, turn, chosen) is :suggested(beat, note) {
    expect beat == chosen.size
    chosen.push(note)
  }

  chosen.filter_map(it => it)
}

test "a choir that only follows hints finishes every sample tune" {
  sample = setups.samples[each(0..setups.samples.size)]
  var score = Score { piece: piece_of(sample.melody, sample.chords, :fourth) }
  while score.turn() is some(turn) {
    score = score.with_entry(measure_from_hints(score, turn))
    expect refusals.judge(score) is none
  }
}

fn objection_to(score: Score, chosen: [Pitch?]) -> Text {
  :stuck(it) = hint_for(score, score.turn() else never, chosen) else return "none"
  "{it.place.name()}: {it.rule}. {it.detail}"
}

test "a gap that's too wide to cross is blamed on a leap, and on the section that left it" {
  piece = piece_of("C5 C5 C5", "C", :fourth)
  basses_turn = score_of(piece, ["G4 G4 G4", "E4 E4 E4"])
  expect objection_to(basses_turn, [pitches.note("E2"), none, pitches.note("C4")])
    == "Measure 1, beat 3: too large a leap. The basses would have no way to complete a chord there without leaping more than a fourth."
  expect objection_to(Score { piece }, [pitches.note("G3"), none, pitches.note("C5")])
    == "Measure 1, beat 3: too large a leap. The altos, tenors and basses would have no way to complete a chord there without leaping more than a fourth."
}

test "only the section whose turn it is gets a hint" with scenarios {
  play(() => {
    relay = rehearsal()
    expect relay.tom.send(Server.hints.ask(relay.id, nth_turn(0), [])) fails e
      and e.kind is :forbidden
  })
}

test "a measure with a note too many doesn't pass a check" with scenarios {
  play(() => {
    relay = rehearsal()
    chosen = pitches.notes("G4 A4 G4 G4").map(note => some(note))
    expect relay.ann.send(Server.hints.ask(relay.id, nth_turn(0), chosen[..3])) is :ready
    expect relay.ann.send(Server.hints.ask(relay.id, nth_turn(0), chosen)) fails e
      and e.message == "Measure 1 takes 3 notes, one for each beat."
  })
}

test "a hint fills the first empty beat, or says what's wrong so far" with scenarios, test_tabs {
  play(() => {
    relay = rehearsal()
    tab = relay.ann.open_tab("/relays/{relay.id}")
    tab.click("A4 on beat 3")
    tab.click("Hint")
    expect tab.is_visible("Measure 1, beat 3: no allowed chord.")

    // E4 and F4 are the middle of the altos' range, and the lower comes first.
    tab.click("G4 on beat 3")
    for _ in 0..2 { tab.click("Hint") }
    expect drawn_line(tab, "alto") == "E4 E4 G4" and tab.is_checked("E4 on beat 2")

    tab.click("Check")
    expect tab.has_text(css(".toasts"), "This measure would be accepted.")
    expect relay.entries().is_empty()
  })
}
