// The notes that a singer has chosen, but not sent.
import test_tabs { BrowserTab, css }
import server/scenarios
import ./main { play }
import ./relays { drawn_line }
import ./turns { choose, leave_and_return, rehearsal }

test "a singer who is refused clears a note and gets a hint, by mouse, touch or keyboard"
    with scenarios, test_tabs {
  set_time_limit(3m)
  play(() => {
    relay = rehearsal()
    tab = relay.ann.open_tab("/relays/{relay.id}")
    tab.resize(390, 800)
    choose(tab, "G4 A4 A4")
    tab.click("Send measure")
    expect tab.is_visible("Measure 1, beat 3: no allowed chord.") and not tab.is_visible("Hint")

    match each("mouse", "touch", "keyboard") {
      "mouse" => tab.click("Clear beat 3")
      "touch" => tab.tap("Clear beat 3")
      else => {
        tab.press_in("A4 on beat 3", "tab")
        tab.press("enter")
        expect tab.is_focused("Clear beat 3")
      }
    }

    expect tab.count(css(".composer .alert, .refused")) == 0 and drawn_line(tab, "alto") == "G4 A4"
    expect tab.is_visible("3 points") and tab.is_disabled("Send measure")
    expect not tab.is_checked("A4 on beat 3") and not tab.overflows_horizontally(css("html"))
    tab.click("Hint")
    expect drawn_line(tab, "alto") == "G4 A4 G4" and relay.entries().is_empty()
  })
}

test "cleared notes stay cleared after any way of leaving" with scenarios, test_tabs {
  set_time_limit(3m)
  play(() => {
    relay = rehearsal()
    first = relay.ann.open_tab("/relays/{relay.id}")
    choose(first, "G4 A4 A4")
    for beat in 1..=3 { first.click("Clear beat {beat}") }

    tab = leave_and_return(relay.ann, first)
    expect drawn_line(tab, "alto") == "" and tab.count(css(".key :checked")) == 0
    tab.click("Hint")
    expect drawn_line(tab, "alto") == "E4" and tab.is_checked("E4 on beat 1")
  })
}
