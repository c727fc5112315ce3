// What scenes do on the page, and what they read back from it.
import test_tabs { BrowserTab, css }
import server/scenarios { TestClient }

// How "The rules" gives the rule on awkward leaps.
pub const awkward_leap_line = "No awkward leaps: never leap a tritone or a seventh, up or down."

// The labels of the setup form's stricter rules.
pub const switches: [Str] = ["No parallel octaves", "Close spacing", "No six-four chords"]

// Picks these notes, from the first beat on.
pub fn choose(tab: BrowserTab, notes: Str) {
  for i, note in notes.words().list() { tab.click("{note} on beat {i + 1}") }
}

// The names on one voice's line, from left to right. A shared note's name is the lowest voice's.
pub fn drawn_line(tab: BrowserTab, voice: Str) -> Text {
  tab.texts(css(".part.{voice} text")).join(" ")
}

// Tries each way to leave a screen and open it again, and returns the tab that then shows it.
pub fn leave_and_return(person: TestClient, tab: BrowserTab) -> BrowserTab {
  address = tab.address()
  match each("reload", "back", "address", "new tab") {
    "reload" => tab.reload()
    "back" => {
      tab.click("Choir")
      tab.back()
    }
    "address" => {
      tab.click("Choir")
      tab.visit(address)
    }
    else => {
      tab.close()
      return person.open_tab(address)
    }
  }

  tab
}
