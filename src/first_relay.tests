// The example in README.md, step by step.
import test_tabs { BrowserTab, css, open_tab }
import server/scenarios
import ./account { sign_in_by_form }
import ./main { play }
import ./page_steps { choose }

fn open_amen(tab: BrowserTab) {
  tab.click("Relays")
  tab.click("Amen")
}

test "one person sets up a melody, is refused once, and finishes the relay"
    with scenarios, test_tabs {
  set_time_limit(3m)
  play(() => {
    tab = open_tab("/")
    sign_in_by_form(tab, "admin", "a-password")
    tab.click("Start a relay")
    tab.type("Title", "Amen")
    tab.type("Melody", "C5 B4 C5")
    tab.type("Allowed chords", "C F G")
    tab.click("Start the relay")

    tab.click("Choir")
    tab.click(css(".newcomers button", text: "Alto"))
    open_amen(tab)
    choose(tab, "G4 A4 G4")
    tab.click("Send measure")
    expect tab.texts(css(".composer .alert"))
      == ["Measure 1, beat 2: no allowed chord. None of the chords has B4 and A4."]
    tab.click("G4 on beat 2")
    tab.click("Send measure")
    expect tab.is_visible("Measure 1 is accepted, for 6 points.")

    for (section, notes) in [("tenors", "E4 D4 E4"), ("basses", "C3 G2 C3")] {
      tab.click("Choir")
      tab.click("Move Admin")
      tab.click("Move to the {section}")
      open_amen(tab)
      choose(tab, notes)
      tab.click("Send measure")
    }

    expect tab.is_visible("The altos and tenors share the win") and tab.is_visible("Play")
  })
}
