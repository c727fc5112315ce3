// A chord that the director set. Its box tells it from one that the singers chose.
import ../../share/chords { SetChord }
import ../../share/pieces { Limits }
import ../../share/pitches { tone_name }

pub view SetChordLabel(limits: Limits, set: SetChord) {
  SetChord { chord, bass } = limits.respell(set)

  <b class="set-chord" role="note" aria-label="Set chord">
    <span>{tone_name(chord.root)}</span>
    if not chord.quality.suffix.is_empty() { <span>{chord.quality.suffix}</span> }
    if bass is some(tone) { <span>"/{tone_name(tone)}"</span> }
  </b>
}
