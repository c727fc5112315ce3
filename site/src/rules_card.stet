// The limits that the director set, and the rules that every relay has.
import ../../share/pieces { Limits }
import ../../share/pitches
import ../../share/voices { Voice }

pub view RulesCard(limits: Limits) {
  <section class="card stack">
    <h2>"The rules"</h2>
    <p>
      "On every beat, the four voices sing all the notes of one of these chords, and no others."
    </p>
    <ul class="facts chords">
      for chord in limits.chords key chord.name() {
        <li><b>{chord.name()}</b>" {chord.tones().map(pitches.tone_name).join(" ")}"</li>
      }
    </ul>
    <p>"Stay in your range, and never above the voice over you."</p>
    <ul class="facts ranges">
      for voice in Voice.all {
        <li class={voice.name}><b>{voice.title}</b>" {limits.spell_range(voice)}"</li>
      }
    </ul>
    <p>"Leap no more than " <b>{limits.widest_leap.phrase}</b> "."</p>
    <p>
      "No parallel fifths: two voices a fifth apart can't move up or down together to another fifth."
    </p>
    <p>"Leave a way forward. A measure is accepted only if the rest can still be written."</p>
    <p>
      "Score by moving smoothly: 3 points for staying or a step, 2 for a third and 1 for a fourth."
    </p>
  </section>
}
