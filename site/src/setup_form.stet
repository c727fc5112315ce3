// The form for a relay's melody and limits.
import drafts
import editing { Draft }
import icons { Icon }
import router
import widgets/dialog
import widgets/menus
import widgets/range_slider
import ../../share/chords { Chord }
import ../../share/notation
import ../../share/pieces { Leap, Limits, Piece, Range, Ranges, Stricter, usual_ranges }
import ../../share/pitches
import ../../share/scores { Score }
import ../../share/setups { Setup }
import ../../share/voices { Voice }
import ../../src/directing
import ./layout { Field }
import ./player { Player }
import ./score_lines { ScoreLines }

pub view SetupForm(first: Setup) {
  var setup = Draft<Setup>.blank().preset((edit draft) => draft.set(first))

  fn use_sample(sample: Setup) {
    melody = Text(@setup.melody.text())
    is_typed = not melody.is_blank()
      and melody != first.melody
      and setups.samples.all(it => it.melody != melody)
    if is_typed and not await dialog.confirm("Replace your melody?", accept: "Replace") { return }
    @setup.title.set(sample.title)
    @setup.melody.set(sample.melody)
    @setup.chords.set(sample.chords)
  }

  <header>
    <hgroup>
      <h1>"Start a relay"</h1>
      <p>"None of this can change once it has started."</p>
    </hgroup>
    <SampleMenu on.pick={await use_sample(value)}/>
  </header>

  // Stet asks a form that `edits` for a key that says which record it's for. Here there's only one.
  <form
    class="setup"
    edits={edit @setup}
    key={1}
    on.submit={
      id = await Server.directing.start(form)
      form.reset()
      router.push("/relays/{id}")
    }
  >
    <drafts.Autosave name="setup"/>
    <div class="panels">
      <section class="card stack">
        <h2>"The tune"</h2>
        <TuneFields setup={edit @setup}/>
      </section>
      <section class="card stack">
        <h2>"The voices"</h2>
        <RangeField voice={:soprano} range={edit @setup.ranges.soprano}/>
        <RangeField voice={:alto} range={edit @setup.ranges.alto}/>
        <RangeField voice={:tenor} range={edit @setup.ranges.tenor}/>
        <RangeField voice={:bass} range={edit @setup.ranges.bass}/>
        <label>
          "Widest leap"
          <select aria-label="Widest leap" value={edit @setup.widest_leap}>
            for leap in Leap.all { <option value={leap.name}>"Up to {leap.phrase}"</option> }
          </select>
          <small>"Never a leap of a tritone or a seventh."</small>
        </label>
      </section>
      <section class="card stack stricter">
        <h2>"Stricter rules"</h2>
        <StricterFields stricter={edit @setup.stricter}/>
      </section>
    </div>
    if preview(@setup) is some(score) { <Preview score={score}/> }
    <footer>
      <button
        type="button"
        on.click={
          form.reset()
          router.push("/")
        }
      >
        "Cancel"
      </button>
      <button class="primary">"Start the relay"</button>
    </footer>
  </form>
}

view SampleMenu(on.pick: Setup) {
  <menus.Menu>
    view label() { "Use a sample tune" <Icon name={icons.chevron_down}/> }
    for sample in setups.samples key sample.title {
      <menus.MenuItem on.click={await on.pick(sample)}>{sample.title}</menus.MenuItem>
    }
  </menus.Menu>
}

view TuneFields(edit setup: Draft<Setup>) {
  <Field label="Title" name="title" value={edit @setup.title} autocomplete="off"/>
  <div>
    <label>
      "Melody"
      <textarea
        name="melody"
        aria-label="Melody"
        value={edit @setup.melody}
        spellcheck="false"
        placeholder="E4 E4 F4 G4 | G4 F4 E4 D4"
      ></textarea>
      <small>
        "Give each beat a note, such as G4, F#4 or Bb4, where C4 is middle C. Put | between measures, and - to repeat a note."
      </small>
      <small>
        "To set a beat's chord, put it in brackets, as in D5[G]. E5[C/G] sets the basses' note too."
      </small>
    </label>
  </div>
  <div>
    <label>
      "Allowed chords"
      <input
        name="chords"
        aria-label="Allowed chords"
        value={edit @setup.chords}
        spellcheck="false"
        autocomplete="off"
        placeholder="C Dm F G7 Am"
      />
      <small>"Write them like C, F#m, Bdim, Dsus4, G7, Am7 or Bbmaj7."</small>
    </label>
  </div>
}

view StricterFields(edit stricter: Draft<Stricter>) {
  <div class="columns">
    <Switch label="No parallel octaves" is_on={edit @stricter.no_parallel_octaves}>
      "No two voices move the same way from one unison or octave to another."
    </Switch>
    <Switch label="Close spacing" is_on={edit @stricter.close_spacing}>
      "Altos stay within an octave of the melody, and tenors of the altos."
    </Switch>
    <Switch label="No six-four chords" is_on={edit @stricter.no_six_fours}>
      "A three-note chord has its fifth in the bass only where you set it."
    </Switch>
  </div>
}

view Switch(label: Text, edit is_on: Draft<Bool>, children: view()) {
  <label>
    <input type="checkbox" role="switch" aria-label={label} checked={edit @is_on}/>
    <span class="switch-words">{label}<small class="muted">children()</small></span>
  </label>
}

view RangeField(voice: Voice, edit range: Draft<Range>) {
  // The slider can't be tied to a draft, so it has a copy, which follows a draft that's put back.
  var slider = to_slider(@range)

  task follow_draft {
    restart on @range

    @slider = to_slider(@range)
  }

  <div class={voice.name}>
    <div class="row">
      <span class="voice-text">{voice.title}</span>
      if not from_slider(@slider).is_singable() {
        <small class="danger">"That's over two octaves."</small>
      }
      <output class="end">"{pitches.name(@slider.low)} to {pitches.name(@slider.high)}"</output>
    </div>
    <range_slider.Slider
      aria-label="{voice.title} range"
      low_label="Lowest {voice.name} note"
      high_label="Highest {voice.name} note"
      min={pitches.lowest}
      max={pitches.highest}
      value={edit @slider}
      on.input={@range.set(from_slider(@slider))}
    />
  </div>
}

view Preview(score: Score) {
  var sounding: Size? = none

  <section class="card stack" aria-label="Preview">
    <Player beats={score.beats()} position={edit @sounding} has_voice_switches={false}/>
    <ScoreLines limits={score.piece.limits} beats={score.beats()} sounding={@sounding}/>
  </section>
}

// A melody is drawn as soon as it can be read. The chords only spell it, so any will do until then.
fn preview(setup: Draft<Setup>) -> Score? {
  tune = notation.read_tune(setup.melody.text()) catch _ { return none }
  allowed = notation.read_chords(setup.chords.text()) catch _ {
    [Chord { root: 0, quality: :major }]
  }

  limits = Limits {
    ranges: usual_ranges,
    chords: allowed,
    widest_leap: try setup.widest_leap.value(),
  }

  Score { piece: Piece { melody: tune.melody, limits, set_chords: tune.set_chords } }
}

fn to_slider(draft: Draft<Range>) -> range_slider.Range {
  range = draft.value() else panic("only a slider sets a range")
  range_slider.Range { low: range.low, high: range.high }
}

fn from_slider(slider: range_slider.Range) -> Range { Range { low: slider.low, high: slider.high } }
