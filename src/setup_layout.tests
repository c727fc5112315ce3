// Whether the setup form holds still while it's typed in, as Chromium lays it out.
import random
import test_tabs { BoundingBox, BrowserTab, css }
import server/scenarios
import ./account { signed_in }
import ./directing
import ./main { play }
import ./rehearsals { cadence }

fn field_boxes(tab: BrowserTab) -> List<BoundingBox> {
  tab.bounding_boxes(css(".panels :is(input, textarea, select)"))
}

test "the setup form keeps its full width as a melody is typed" with scenarios, test_tabs {
  play(() => {
    (window, full_width) = each((390, 358.0), (768, 736.0), (1280, 1136.0))
    tab = signed_in("admin").open_tab("/relays/new")
    tab.resize(window, 800)
    places = field_boxes(tab)
    expect places.size == 15
    for melody in ["E4", "E4 F", "E4 F4", "E4 F4[", ""] {
      tab.type("Melody", melody)
      expect field_boxes(tab) == places and tab.bounding_box(css("form")).width == full_width
    }
  })
}

// Texts that can be read and that can't, from the shortest to the longest.
const entries: List<(Text, List<Text>)> = [
  ("Title", ["", "Amen", "W".repeat(80)]),
  ("Melody", ["", "C5", "C5 H", "C5[G7/B] -", "C5 |\n".repeat(16), "C5 - - - - - |".repeat(16)]),
  ("Allowed chords", ["", "C", "C G7 Bbmaj7", "W".repeat(80)]),
]

// The melody's box grows with its lines, so this leaves out how far down each field is.
fn left_edges_and_widths(tab: BrowserTab) -> List<(F64, F64)> {
  field_boxes(tab).map(box => (box.x, box.width))
}

test "nothing that's typed in a setup moves a field sideways or changes its width"
    with scenarios, test_tabs {
  set_time_limit(3m)
  play(() => {
    admin = signed_in("admin")
    id = admin.send(Server.directing.start(cadence))
    (address, window) =
      each((Text("/relays/new"), 1280), ("/relays/{id}/again", 900), ("/relays/new", 320))
    tab = admin.open_tab(address)
    tab.resize(window, 800)
    places = left_edges_and_widths(tab)
    var rng = random.new(1)
    for _ in 0..12 {
      (field, texts) = entries[rng.below(entries.size)]
      tab.type(field, texts[rng.below(texts.size)])
      expect left_edges_and_widths(tab) == places
    }
  })
}
