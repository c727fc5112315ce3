import test_tabs { BrowserTab, css }
import server/scenarios { becomes_true, wait }
import ../share/setups { Setup }
import ./choir { singer }
import ./directing
import ./main { play }
import ./page_steps { awkward_leap_line, drawn_line }
import ./rehearsals { Rehearsal, cadence, rehearsal, rehearsal_of }

test "everyone sees the four parts, and each new measure as it's written"
    with scenarios, test_tabs {
  play(() => {
    relay = rehearsal(turns_taken: 4)
    tab = singer("sue", :soprano).open_tab("/relays/{relay.id}")
    expect tab.is_visible("Measure 2 of 2 · Tenors' turn")
    expect drawn_line(tab, "soprano") == "C5 C5 D5 E5 D5 C5"
    expect drawn_line(tab, "alto") == "G4 A4 G4 G4 G4 E4"
    expect drawn_line(tab, "tenor") == "E4 C4 B3" and drawn_line(tab, "bass") == "C3 F3 D3"

    relay.take_turn(4)
    expect becomes_true(15s, () => drawn_line(tab, "tenor") == "E4 C4 B3 C4 B3 G3")
    expect tab.texts(css(".chord")).join("") == "CFG"
  })
}

test "a line's height follows its pitch, and it joins up across a bar line"
    with scenarios, test_tabs {
  play(() => {
    relay = rehearsal(turns_taken: 6)
    tab = relay.ann.open_tab("/relays/{relay.id}")
    (d3, c3) =
      (`[aria-label^="Measure 1, beat 3"] .bass`, `[aria-label^="Measure 2, beat 1"] .bass`)

    // The top edge is two semitones over E5, so D3 is 28 below it and C3 is 30, at 7 pixels each.
    expect tab.attribute(css("{d3} text"), "y") == "196"
      and tab.attribute(css("{c3} text"), "y") == "210"
    expect tab.attribute(css("{d3} line[x2='100%']"), "y2") == "203"
    expect tab.attribute(css("{c3} line[x2='0%']"), "y2") == "203"
  })
}

test "the melody still shows where the altos sing it too" with scenarios, test_tabs {
  play(() => {
    relay = rehearsal()
    expect relay.ann.send(relay.writing(0, "C5 C5 D5")) is :accepted
    tab = relay.tom.open_tab("/relays/{relay.id}")
    beat = `[aria-label^="Measure 1, beat 1"]`
    expect number_at(tab, "{beat} .soprano rect", "height")
      > number_at(tab, "{beat} .alto rect", "height")
  })
}

test "no part hides another, whichever voices share their notes" with scenarios, test_tabs {
  play(() => {
    entries =
      each(["G4 G4", "E4 E4", "C4 C4"], ["E4 E4", "E4 E4", "C4 C4"], ["E4 E4", "C4 C4", "C4 C4"])
    relay = rehearsal_of(Setup("Amen", "G4 G4", "C"), entries)

    // Lower voices are painted later, so each mark has to be above the next voice's, or larger.
    (tab, list) = (relay.ann.open_tab("/relays/{relay.id}"), relay.tom.open_tab("/"))
    for (upper, lower) in [("soprano", "alto"), ("alto", "tenor"), ("tenor", "bass")] {
      for beat in [`[aria-label*="beat 1"]`, `[aria-label*="beat 2"]`] {
        for (mark, y, size) in [("rect", "y", "height"), ("line", "y1", "stroke-width")] {
          (high, low) = ("{beat} .{upper} {mark}", "{beat} .{lower} {mark}")
          expect number_at(tab, high, y) < number_at(tab, low, y)
            or number_at(tab, high, size) > number_at(tab, low, size)
        }
      }

      expect list.bounding_box(css("[aria-label=Finished] polyline.{upper}")).y
        < list.bounding_box(css("[aria-label=Finished] polyline.{lower}")).y
    }
  })
}

fn number_at(tab: BrowserTab, selector: Str, attribute: Str) -> F64 {
  tab.attribute(css(selector), attribute)?.to_float() else panic("that isn't a number")
}

test "the director's limits are shown with the relay" with scenarios, test_tabs {
  play(() => {
    relay = rehearsal()
    tab = relay.tom.open_tab("/relays/{relay.id}")
    expect tab.texts(css(".chords li")) == ["C C E G", "F F A C", "G G B D"]
    expect tab.texts(css(".ranges li"))
      == ["Soprano C4 to G5", "Alto G3 to D5", "Tenor C3 to G4", "Bass E2 to C4"]
    expect tab.is_visible("Leap no more than a fifth.")

    lines = tab.texts(css(".card > p"))
    widest = lines.find("Leap no more than a fifth.") else never
    expect lines[widest + 1] == awkward_leap_line
  })
}

test "each section's points are shown, with who earned them, and then the winner"
    with scenarios, test_tabs {
  play(() => {
    relay = rehearsal(turns_taken: 4)
    tab = relay.ann.open_tab("/relays/{relay.id}")
    expect tab.texts(css(".scoreboard dd")) == ["14 of 15", "5 of 6", "3 of 6"]
    expect tab.texts(css(".turn-log td:nth-child(1)"))
      == ["2 · Altos", "1 · Basses", "1 · Tenors", "1 · Altos"]
    expect tab.texts(css(".turn-log td:nth-child(2)")) == ["ann", "ben", "tom", "ann"]
    expect tab.texts(css(".turn-log td:nth-child(3)"))
      == ["G4 G4 E4", "C3 F3 D3", "E4 C4 B3", "G4 A4 G4"]
    expect tab.texts(css(".turn-log td:nth-child(5)")) == ["8", "3", "5", "6"]

    for number in 4..6 { relay.take_turn(number) }
    expect becomes_true(15s, () => tab.is_visible("The altos win"))
    expect tab.texts(css(".scoreboard dd")) == ["14 of 15", "13 of 15", "8 of 15"]
    expect not tab.is_visible("Send measure")
  })
}

test "each turn is shown with the time that it was taken" with scenarios, test_tabs {
  play(() => {
    relay = rehearsal()
    for number in 0..2 {
      wait(2h)
      relay.take_turn(number)
    }

    tab = relay.ann.open_tab("/relays/{relay.id}")
    expect tab.texts(css(".turn-log td:nth-child(4)")) == ["now", "2 hours ago"]
  })
}

test "sections that tie are both shown as winners" with scenarios, test_tabs {
  play(() => {
    relay = rehearsal_of(Setup("Amen", "C5 C5", "C F"), ["A4 G4", "F4 E4", "F3 C3"])
    tab = relay.ben.open_tab("/relays/{relay.id}")
    expect tab.is_visible("The altos and tenors share the win")
    expect tab.texts(css(".lit dt")) == ["Altos", "Tenors"]
  })
}

// ## The list

test "the list begins with the relays that are waiting for you" with scenarios, test_tabs {
  play(() => {
    relay = rehearsal(turns_taken: 4)
    wait(2h)
    _ = relay.director.send(Server.directing.start(Setup { ..cadence, title: "Newer" }))
    (tom, ann) = (relay.tom.open_tab("/"), relay.ann.open_tab("/"))
    expect tom.texts(css("h3")) == ["Cadence", "Newer"]
      and tom.texts(css(".mine h3")) == ["Cadence"]
    expect ann.texts(css("h3")) == ["Newer", "Cadence"] and ann.texts(css(".mine h3")) == ["Newer"]
    expect tom.texts(css(".mine .totals span")) == ["Altos 14", "Tenors 5", "Basses 3"]
    expect tom.texts(css(".mine small")) == ["Started 2 hours ago"]
    expect tom.attribute(css(".mine polyline.tenor"), "points") == "0,12 1,16 2,17"

    for number in 4..6 { relay.take_turn(number) }
    expect becomes_true(15s, () => tom.texts(css("[aria-label=Finished] p")) == ["The altos win"])
    expect tom.texts(css("[aria-label='Under way'] h3")) == ["Newer"]
      and not tom.is_visible("Your turn")
  })
}

test "older finished relays are on a second page" with scenarios, test_tabs {
  play(() => {
    first = rehearsal(turns_taken: 6)
    for count in 1..=12 {
      id = first.director.send(Server.directing.start(Setup { ..cadence, title: "No. {count}" }))
      later = Rehearsal { ..first, id }
      for number in 0..6 { later.take_turn(number) }
    }

    tab = first.ann.open_tab("/")
    expect tab.count(css("h3")) == 12 and tab.has_text(css(".empty"), "No relay is under way.")
    tab.click("Older relays")
    expect tab.texts(css("h3")) == ["Cadence"] and not tab.is_visible("Older relays")
  })
}

// ## Listening

fn sounding_beat(tab: BrowserTab) -> Text? { tab.attribute(css(".sounding svg"), "aria-label") }

test "playing goes a beat at a time, carries on through a new entry, and ends"
    with scenarios, test_tabs {
  play(() => {
    relay = rehearsal(turns_taken: 3)
    tab = relay.ben.open_tab("/relays/{relay.id}")
    tab.type("Beats a minute", "40")
    tab.click("Play")
    expect sounding_beat(tab) == "Measure 1, beat 1: C5, G4, E4, C3"
    relay.take_turn(3)
    wait(5s)
    expect sounding_beat(tab) == "Measure 2, beat 1: E5, G4"
    wait(5s)
    expect tab.count(css(".sounding")) == 0

    tab.click("From measure 2")
    expect sounding_beat(tab) == "Measure 2, beat 1: E5, G4"
    tab.click("Stop")
    expect tab.count(css(".sounding")) == 0
  })
}
