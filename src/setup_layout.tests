// Whether the setup form holds still while it's typed in, as Chromium lays it out.
import test_tabs { BoundingBox, BrowserTab, css }
import server/scenarios
import ./account { signed_in }
import ./main { play }

fn field_boxes(tab: BrowserTab) -> List<BoundingBox> {
  tab.bounding_boxes(css(".panels :is(input, textarea, select)"))
}

test "the setup form keeps its full width as a melody is typed" with scenarios, test_tabs {
  play(() => {
    (window, full_width) = each((390, 358.0), (768, 736.0), (1280, 1136.0))
    tab = signed_in("admin").open_tab("/relays/new")
    tab.resize(window, 800)
    places = field_boxes(tab)
    expect places.size == 15
    for melody in ["E4", "E4 F", "E4 F4", "E4 F4[", ""] {
      tab.type("Melody", melody)
      expect field_boxes(tab) == places and tab.bounding_box(css("form")).width == full_width
    }
  })
}
