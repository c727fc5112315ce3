// Plays a score aloud. Voices can be left out, so that a singer can hear their own line by itself.
import icons { Icon }
import ../../share/scores { Beat }
import ../../share/voices { Voice }
import ./synth

type Tempo = Int where 40 <= it <= 160

// These last from one screen to the next.
var tempo: Tempo = 84
var silent_voices: List<Voice> = []

// `position` is the index of the beat that's sounding, or none while nothing is. `cue` is a measure
// that the listener is offered a jump to.
pub view Player(
  beats: List<Beat>,
  edit position: Size?,
  cue: Size? = none,
  has_voice_switches: Bool = true,
) {
  task play_beat {
    restart on @position

    at = @position else return
    if beats.get(at) is some(beat) {
      for voice in Voice.all {
        if has_voice_switches and @silent_voices.has(voice) { continue }
        if beat.note(voice) is some(note) { synth.sound(note, 1m / @tempo) }
      }

      await sleep(1m / @tempo)
    }

    @position = if at + 1 < beats.size { at + 1 } else { none }
  }

  <div class="row player">
    <button
      type="button"
      class="small play"
      on.click={@position = if @position is none { 0 } else { none }}
    >
      if @position is none {
        <Icon name={icons.play}/>"Play"
      } else {
        <Icon name={icons.square}/>"Stop"
      }
    </button>
    if cue is some(measure) and measure > 0 {
      <button
        type="button"
        class="small ghost"
        on.click={@position = beats.find_where(beat => beat.place.measure == measure)}
      >
        "From measure {measure + 1}"
      </button>
    }
    <label class="tempo">
      <input
        type="range"
        aria-label="Beats a minute"
        min="40"
        max="160"
        step="4"
        value={edit @tempo}
      />
      "{@tempo} bpm"
    </label>
    if has_voice_switches { <VoiceSwitches/> }
  </div>
}

// These are also the key to the drawing's colors.
view VoiceSwitches() {
  <div class="row end" role="group" aria-label="Voices to play">
    for voice in Voice.all {
      <label class="voice voice-text {voice.name}">
        <input
          type="checkbox"
          checked={not @silent_voices.has(voice)}
          on.change={
            if checked {
              @silent_voices.retain(it => it != voice)
            } else {
              @silent_voices.push(voice)
            }
          }
        />
        {voice.title}
      </label>
    }
  </div>
}
