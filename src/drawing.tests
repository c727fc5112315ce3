// Whether the names in a relay's drawing can be read, as Chromium lays them out.
import test_tabs { css }
import server/scenarios
import ../share/setups { Setup }
import ./main { play }
import ./turns { rehearsal_of }

// A selector for one beat of the first measure.
fn on_beat(number: Int) -> Text { "[aria-label^='Measure 1, beat {number}']" }

test "a note's name isn't covered by the note a semitone below it" with scenarios, test_tabs {
  play(() => {
    relay = rehearsal_of(Setup("Close", "C5 G4 G4 | A4 C5", "Cmaj7 Fmaj7 C F"), [
      "B4 E4 E4", "G4 C4 C4", "E3 B3 G3",
    ])

    tab = relay.tom.open_tab("/relays/{relay.id}")
    tab.resize(each(1280, 390), 800)
    for (beat, upper, lower) in [(1, "soprano", "alto"), (2, "tenor", "bass")] {
      name = tab.bounding_box(css("{on_beat(beat)} .{upper} text"))
      expect not name.overlaps(tab.bounding_box(css("{on_beat(beat)} .{lower} rect")))
    }
  })
}
