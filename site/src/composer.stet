// Where a singer chooses the notes for their section's turn.
import widgets/toasts
import ../../share/pieces { Limits }
import ../../share/pitches { Pitch }
import ../../share/points
import ../../share/scores { Beat, Score, Turn }
import ../../share/voices { Voice }
import ../../src/hints { Hint }
import ../../src/turns { Objection }
import ./set_chord_label { SetChordLabel }
import ./sketches { Choice, turn_sketch }
import ./synth

// This only reads the sketch, and leaves each change to a handler. Those aren't called once the
// view has gone, so a hint that arrives after the singer has left can't change the notes that are
// kept.
pub view Composer(
  relay_id: Text,
  score: Score,
  turn: Turn,
  sketch: turn_sketch,
  on.choose: Choice,
  on.refuse: Objection,
) {
  live limits = score.piece.limits
  live beats = score.beats().filter(beat => beat.place.measure == turn.measure)
  live earned = points.for_each_beat(score.beats_with(sketch.notes), turn)
  live worth = @earned.sum(it => it else 0).with_noun("point", "points")

  fn choose(beat: Size, note: Pitch) {
    on.choose(Choice { beat, note })
    for heard in @beats[beat].notes() + [note] { synth.sound(heard, 600ms) }
  }

  // An answer is no use if the notes have changed since it was asked for, in this tab or another.
  fn show_answer(asked: [Pitch?], answer: Hint) {
    if asked != sketch.notes { return }
    match answer {
      :suggested(beat, note) => choose(beat, note)
      :stuck(objection) => on.refuse(objection)
      :ready => toasts.show("This measure would be accepted.")
    }
  }

  fn ask_for_hint() {
    asked = copy sketch.notes
    hint = await Server.hints.ask(relay_id, turn, asked)
    show_answer(asked, hint)
  }

  fn send() {
    notes = sketch.measure else return
    asked = copy sketch.notes
    good_news = "Measure {turn.measure + 1} is accepted, for {@worth}."
    match await Server.turns.write(relay_id, turn, notes) {
      :accepted => toasts.show(good_news, kind: :success)
      :refused(objection) => show_answer(asked, :stuck(objection))
    }
  }

  <form class="card composer {turn.voice.name}" data-never-store="" on.submit={await send()}>
    <hgroup>
      <h2>"Your turn, {turn.voice.singers}"</h2>
      <p>
        "Choose a note for each beat of measure {turn.measure + 1}. The tinted ones fit a chord with the voices above."
        if score.line(turn.voice).last() is some(last) {
          " You're coming from " <b>{@limits.spell(last)}</b> "."
        }
      </p>
    </hgroup>
    <div class="keys">
      for i, beat in @beats key i {
        <BeatKeys
          limits={@limits}
          voice={turn.voice}
          beat={beat}
          chosen={sketch.notes[i]}
          earned={@earned[i]}
          class.refused={sketch.objection?.place == beat.place}
          on.choose={choose(i, value)}
          on.clear={on.choose(Choice { beat: i, note: none })}
        />
      }
    </div>
    if sketch.objection is some(objection) {
      <div class="alert danger" role="alert">
        <p><strong>"{objection.place.name()}: {objection.rule}."</strong>" {objection.detail}"</p>
      </div>
    }
    <footer>
      <output>{@worth}</output>
      <button type="button" on.click={await ask_for_hint()}>
        if sketch.measure is none { "Hint" } else { "Check" }
      </button>
      <button class="primary" disabled={sketch.measure is none}>"Send measure"</button>
    </footer>
    <small class="muted">
      "Your section's first accepted entry stands. A refusal costs nothing."
    </small>
  </form>
}

// A column of the notes for one beat, from the highest down, under those that are already written.
view BeatKeys(
  limits: Limits,
  voice: Voice,
  beat: Beat,
  chosen: Pitch?,
  earned: Int?,
  on.choose: Pitch,
  on.clear,
  ...div,
) {
  live number = beat.place.beat + 1
  live notes = limits.ranges.get(voice).notes().filter(note => limits.fits_a_chord([note]))

  <div class="beat-keys" role="radiogroup" aria-label="Beat {@number}" ...>
    <div class="above">
      if beat.set_chord is some(set) { <SetChordLabel limits={limits} set={set}/> }
      <small>"Beat {@number}"</small>
      for upper in Voice.all {
        if beat.note(upper) is some(note) { <span class={upper.name}>{limits.spell(note)}</span> }
      }
    </div>
    for note in @notes.reversed() {
      <label class="key" class.fits={fits(limits, beat, voice, note)}>
        <input
          type="radio"
          name="beat-{@number}"
          aria-label="{limits.spell(note)} on beat {@number}"
          checked={chosen == note}
          on.change={on.choose(note)}
        />
        {limits.spell(note)}
      </label>
    }

    // It's never `disabled`, since pressing it would then lose the keyboard's place.
    <button
      type="button"
      class="small clear"
      aria-label="Clear beat {@number}"
      aria-disabled={chosen is none}
      on.click={if chosen is not none { on.clear() }}
    >
      "Clear"
    </button>
    <small class="earned">
      if earned is some(count) { "+{count}" }
    </small>
  </div>
}

// This looks at one beat only. Finding a way from beat to beat is the singer's job.
fn fits(limits: Limits, beat: Beat, voice: Voice, note: Pitch) -> Bool {
  var filled = copy beat
  filled.set(voice, note)
  notes = filled.notes()
  is_in_chord = match (beat.set_chord, voice) {
    (some(set), :bass) => set.chord.is_made_by(notes) and set.allows_bass(note)
    (some(set), _) => notes.all(it => set.chord.has(it))
    (none, :bass) => filled.chord(limits) is not none
    (none, _) => limits.fits_a_chord(notes)
  }

  is_in_chord and beat.notes().all(above => note <= above)
}
