// A chord that the director set. Its box tells it from one that the singers chose.
import ../../share/chords { SetChord }
import ../../share/pieces { Limits }

pub view SetChordLabel(limits: Limits, set: SetChord) {
  (chord, after_slash) = limits.spell_chord(set).cut('/')

  <b class="set-chord" role="note" aria-label="Set chord">
    {chord}
    // Where a beat is narrow, the bass note goes on a line of its own.
    if after_slash is some(bass) { <wbr/>"/{bass}" }
  </b>
}
