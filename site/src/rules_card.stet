// The limits that the director set, and the rules that every relay has.
import ../../share/pieces { Limits }
import ../../share/pitches
import ../../share/voices { Voice }

pub view RulesCard(limits: Limits, has_set_chords: Bool) {
  <section class="card stack">
    <h2>"The rules"</h2>
    <p>
      "On every beat, the four voices sing all the notes of one of these chords, and no others."
    </p>
    <ul class="facts chords">
      for chord in limits.chords key chord.name() {
        <li><b>{chord.name()}</b>" {chord.tones().map(pitches.tone_name).join(" ")}"</li>
      }
    </ul>
    if has_set_chords {
      <p>
        "A chord in a box is set for its beat. A note after its slash is the one for the basses."
      </p>
    }
    <p>"Stay in your range, and never above the voice over you."</p>
    <ul class="facts ranges">
      for voice in Voice.all {
        <li class={voice.name}><b>{voice.title}</b>" {limits.spell_range(voice)}"</li>
      }
    </ul>
    <p>"Leap no more than " <b>{limits.widest_leap.phrase}</b> "."</p>
    if limits.no_awkward_leaps {
      <p>"No awkward leaps: never leap a tritone or a seventh, up or down."</p>
    }
    <p>
      "No parallel fifths: two voices a fifth apart can't move up or down together to another fifth."
    </p>
    if limits.stricter.no_parallel_octaves {
      <p class="stricter">
        <b>"No parallel octaves"</b>
        ": two voices in unison or octaves can't move up or down together to another unison or octave."
      </p>
    }
    if limits.stricter.close_spacing {
      <p class="stricter">
        <b>"Close spacing"</b>
        ": the altos are at most an octave below the melody, and the tenors at most an octave below the altos."
      </p>
    }
    if limits.stricter.no_six_fours {
      <p class="stricter">
        <b>"No six-four chords"</b>
        ": a three-note chord can't have its fifth in the bass, unless that bass note is set."
      </p>
    }
    <p>"Leave a way forward. A measure is accepted only if the rest can still be written."</p>
    <p>
      "Score by moving smoothly: 3 points for staying or a step, 2 for a third and 1 for a fourth."
    </p>
  </section>
}
