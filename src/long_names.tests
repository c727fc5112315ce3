// Whether the longest name fits on the screen, as Chromium lays it out.
import test_tabs { BrowserTab, css }
import server/scenarios { becomes_true }
import ./account { UserName, joined, renaming }
import ./choir { singer }
import ./main { play }
import ./page_steps { choose }
import ./rehearsals { rehearsal }

const longest: UserName = "W".repeat(100)

test "a long name doesn't push its turn's points off a phone's screen" with scenarios, test_tabs {
  play(() => {
    relay = rehearsal(turns_taken: 1)
    _ = relay.ann.send(renaming("ann", longest))
    tab = relay.tom.open_tab("/relays/{relay.id}")
    tab.resize(390, 800)
    points = tab.bounding_box(css(".turn-log td:last-child"))
    expect points.x + points.width <= 390.0
  })
}

// Nothing is past either edge of the window, and no words spill out of their place.
fn expect_fit(tab: BrowserTab, width: Int) {
  tab.resize(width, 800)
  expect not tab.overflows_horizontally(css("html, header, h1, p, li, td, form, [role=alert]"))
  boxes = tab.bounding_boxes(css("a, button, input, h1, p, li, td, span, [role=alert]"))
  expect boxes.filter(box => box.x < -1.0 or box.x + box.width > F64(width)) == []
}

// A phone, a narrow window whose bar shows the name, and a wide one.
const widths = [390, 770, 1280]

test "every screen that shows the longest name still fits its window" with scenarios, test_tabs {
  set_time_limit(3m)
  play(() => {
    (relay, mal) = (rehearsal(turns_taken: 1), joined("mal"))
    for (person, name) in [(relay.director, "Admin"), (relay.ann, "ann"), (mal, "mal")] {
      _ = person.send(renaming(name, longest))
    }

    (viewer, address) = each(
      (mal, Text("/")),
      (mal, "/account"),
      (relay.director, "/relays/{relay.id}"),
      (relay.director, "/choir"),
      (relay.director, "/people"),
    )

    tab = viewer.open_tab(address)
    for width in widths { expect_fit(tab, width) }
  })
}

test "a message that has the longest name fits its window" with scenarios, test_tabs {
  play(() => {
    relay = rehearsal()
    _ = relay.ann.send(renaming("ann", longest))
    tab = singer("amy", :alto).open_tab("/relays/{relay.id}")
    choose(tab, "G4 G4 G4")
    tab.set_network(:late_request(2s))
    tab.click("Send measure")
    relay.take_turn(0)
    expect becomes_true(15s, () => tab.has_text(css("body"), "{longest} has already written"))
    for width in widths { expect_fit(tab, width) }
  })
}

test "the name form fits its window while it asks about a change that was made elsewhere"
    with scenarios, test_tabs {
  play(() => {
    ann = joined("ann")
    tab = ann.open_tab("/account")
    tab.type("Name", "Anna")
    _ = ann.send(renaming("ann", longest))
    expect becomes_true(15s, () => tab.has_text(css(".account-link"), longest))
    tab.click("Change name")
    expect tab.has_text(css("main"), longest) and ann.send(Server.choir.me()).name == longest
    for width in widths { expect_fit(tab, width) }
  })
}
