// Whether the longest name fits on the screen, as Chromium lays it out.
import test_tabs { BrowserTab, css }
import server/scenarios { becomes_true }
import ./account { UserName, joined, renaming }
import ./choir { singer }
import ./main { play }
import ./turns { choose, rehearsal }

const longest: UserName = "W".repeat(100)

test "a long name doesn't push its turn's points off a phone's screen" with scenarios, test_tabs {
  play(() => {
    relay = rehearsal(turns_taken: 1)
    _ = relay.ann.send(renaming("ann", longest))
    tab = relay.tom.open_tab("/relays/{relay.id}")
    tab.resize(390, 800)
    points = tab.bounding_box(css(".turn-log td:last-child"))
    expect points.x + points.width <= 390.0
  })
}
