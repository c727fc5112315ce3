// Where a singer chooses the notes for their section's turn.
import widgets/toasts
import ../../share/pieces { Limits }
import ../../share/pitches { Pitch }
import ../../share/points
import ../../share/scores { Beat, Score, Turn }
import ../../share/voices { Voice }
import ../../src/hints
import ../../src/turns
import ./set_chord_label { SetChordLabel }
import ./sketches { Sketch }
import ./synth

pub view Composer(
  relay_id: Text,
  score: Score,
  turn: Turn,
  edit sketch: Sketch,
  on.set_note: (Size, Pitch?),
) {
  live limits = score.piece.limits
  live beats = score.beats().filter(beat => beat.place.measure == turn.measure)
  live earned = points.for_each_beat(score.beats_with(@sketch.notes), turn)
  live worth = @earned.sum(it => it else 0).with_noun("point", "points")

  fn choose(beat: Size, note: Pitch) {
    on.set_note((beat, note))
    for heard in @beats[beat].notes() + [note] { synth.sound(heard, 600ms) }
  }

  fn ask_for_hint() {
    chosen = copy @sketch.notes
    hint = await Server.hints.ask(relay_id, turn, chosen)

    // The answer is no use if the singer has chosen another note meanwhile.
    if chosen != @sketch.notes { return }
    match hint {
      :suggested(beat, note) => choose(beat, note)
      :stuck(objection) => @sketch.objection = objection
      :ready => toasts.show("This measure would be accepted.")
    }
  }

  fn send() {
    notes = @sketch.measure() else return
    good_news = "Measure {turn.measure + 1} is accepted, for {@worth}."
    match await Server.turns.write(relay_id, turn, notes) {
      :accepted => toasts.show(good_news, kind: :success)
      // Another tab may have changed the notes meanwhile.
      :refused(objection) => if @sketch.measure() == notes { @sketch.objection = objection }
    }
  }

  <form class="card composer {turn.voice.name}" data-never-store="" on.submit={await send()}>
    <hgroup>
      <h2>"Your turn, {turn.voice.singers}"</h2>
      <p>
        "Choose a note for each beat of measure {turn.measure + 1}. The tinted ones fit a chord with the voices above."
        if score.line(turn.voice).last() is some(last) {
          " You're coming from " <b>{@limits.spell(last)}</b> "."
        }
      </p>
    </hgroup>
    <div class="keys">
      for i, beat in @beats key i {
        <BeatKeys
          limits={@limits}
          voice={turn.voice}
          beat={beat}
          chosen={@sketch.notes[i]}
          earned={@earned[i]}
          class.refused={@sketch.objection?.place == beat.place}
          on.choose={choose(i, value)}
          on.clear={on.set_note((i, none))}
        />
      }
    </div>
    if @sketch.objection is some(objection) {
      <div class="alert danger" role="alert">
        <p><strong>"{objection.place.name()}: {objection.rule}."</strong>" {objection.detail}"</p>
      </div>
    }
    <footer>
      <output>{@worth}</output>
      <button type="button" on.click={await ask_for_hint()}>
        if @sketch.measure() is none { "Hint" } else { "Check" }
      </button>
      <button class="primary" disabled={@sketch.measure() is none}>"Send measure"</button>
    </footer>
    <small class="muted">
      "Your section's first accepted entry stands. A refusal costs nothing."
    </small>
  </form>
}

// A column of the notes for one beat, from the highest down, under those that are already written.
view BeatKeys(
  limits: Limits,
  voice: Voice,
  beat: Beat,
  chosen: Pitch?,
  earned: Int?,
  on.choose: Pitch,
  on.clear,
  ...div,
) {
  live number = beat.place.beat + 1
  live notes = limits.ranges.get(voice).notes().filter(note => limits.fits_a_chord([note]))

  <div class="beat-keys" role="radiogroup" aria-label="Beat {@number}" ...>
    <div class="above">
      if beat.set_chord is some(set) { <SetChordLabel limits={limits} set={set}/> }
      <small>"Beat {@number}"</small>
      for upper in Voice.all {
        if beat.note(upper) is some(note) { <span class={upper.name}>{limits.spell(note)}</span> }
      }
    </div>
    for note in @notes.reversed() {
      <label class="key" class.fits={fits(limits, beat, voice, note)}>
        <input
          type="radio"
          name="beat-{@number}"
          aria-label="{limits.spell(note)} on beat {@number}"
          checked={chosen == note}
          on.change={on.choose(note)}
        />
        {limits.spell(note)}
      </label>
    }

    // It's never `disabled`, since pressing it would then lose the keyboard's place.
    <button
      type="button"
      class="small clear"
      aria-label="Clear beat {@number}"
      aria-disabled={chosen is none}
      on.click={if chosen is not none { on.clear() }}
    >
      "Clear"
    </button>
    <small class="earned">
      if earned is some(count) { "+{count}" }
    </small>
  </div>
}

// This looks at one beat only. Finding a way from beat to beat is the singer's job.
fn fits(limits: Limits, beat: Beat, voice: Voice, note: Pitch) -> Bool {
  var filled = copy beat
  filled.set(voice, note)
  notes = filled.notes()
  is_in_chord = match (beat.set_chord, voice) {
    (some(set), :bass) => set.chord.is_made_by(notes) and set.allows_bass(note)
    (some(set), _) => notes.all(it => set.chord.has(it))
    (none, :bass) => filled.chord(limits) is not none
    (none, _) => limits.fits_a_chord(notes)
  }

  is_in_chord and beat.notes().all(above => note <= above)
}
