import test_tabs { BrowserTab, css }
import server/scenarios { becomes_true, wait }
import ../share/setups { Setup }
import ./directing
import ./main { play }
import ./page_steps { awkward_leap_line }
import ./rehearsals { Rehearsal, cadence, rehearsal, rehearsal_of }

test "the director's limits are shown with the relay" with scenarios, test_tabs {
  play(() => {
    relay = rehearsal()
    tab = relay.tom.open_tab("/relays/{relay.id}")
    expect tab.texts(css(".chords li")) == ["C C E G", "F F A C", "G G B D"]
    expect tab.texts(css(".ranges li"))
      == ["Soprano C4 to G5", "Alto G3 to D5", "Tenor C3 to G4", "Bass E2 to C4"]
    expect tab.is_visible("Leap no more than a fifth.")

    lines = tab.texts(css(".card > p"))
    widest = lines.find("Leap no more than a fifth.") else never
    expect lines[widest + 1] == awkward_leap_line
  })
}

test "each section's points are shown, with who earned them, and then the winner"
    with scenarios, test_tabs {
  play(() => {
    relay = rehearsal(turns_taken: 4)
    tab = relay.ann.open_tab("/relays/{relay.id}")
    expect tab.texts(css(".scoreboard dd")) == ["14 of 15", "5 of 6", "3 of 6"]
    expect tab.texts(css(".turn-log td:nth-child(1)"))
      == ["2 · Altos", "1 · Basses", "1 · Tenors", "1 · Altos"]
    expect tab.texts(css(".turn-log td:nth-child(2)")) == ["ann", "ben", "tom", "ann"]
    expect tab.texts(css(".turn-log td:nth-child(3)"))
      == ["G4 G4 E4", "C3 F3 D3", "E4 C4 B3", "G4 A4 G4"]
    expect tab.texts(css(".turn-log td:nth-child(5)")) == ["8", "3", "5", "6"]

    for number in 4..6 { relay.take_turn(number) }
    expect becomes_true(15s, () => tab.is_visible("The altos win"))
    expect tab.texts(css(".scoreboard dd")) == ["14 of 15", "13 of 15", "8 of 15"]
    expect not tab.is_visible("Send measure")
  })
}

test "each turn is shown with the time that it was taken" with scenarios, test_tabs {
  play(() => {
    relay = rehearsal()
    for number in 0..2 {
      wait(2h)
      relay.take_turn(number)
    }

    tab = relay.ann.open_tab("/relays/{relay.id}")
    expect tab.texts(css(".turn-log td:nth-child(4)")) == ["now", "2 hours ago"]
  })
}

test "sections that tie are both shown as winners" with scenarios, test_tabs {
  play(() => {
    relay = rehearsal_of(Setup("Amen", "C5 C5", "C F"), ["A4 G4", "F4 E4", "F3 C3"])
    tab = relay.ben.open_tab("/relays/{relay.id}")
    expect tab.is_visible("The altos and tenors share the win")
    expect tab.texts(css(".lit dt")) == ["Altos", "Tenors"]
  })
}

// ## The list

test "the list begins with the relays that are waiting for you" with scenarios, test_tabs {
  play(() => {
    relay = rehearsal(turns_taken: 4)
    wait(2h)
    _ = relay.director.send(Server.directing.start(Setup { ..cadence, title: "Newer" }))
    (tom, ann) = (relay.tom.open_tab("/"), relay.ann.open_tab("/"))
    expect tom.texts(css("h3")) == ["Cadence", "Newer"]
      and tom.texts(css(".mine h3")) == ["Cadence"]
    expect ann.texts(css("h3")) == ["Newer", "Cadence"] and ann.texts(css(".mine h3")) == ["Newer"]
    expect tom.texts(css(".mine .totals span")) == ["Altos 14", "Tenors 5", "Basses 3"]
    expect tom.texts(css(".mine small")) == ["Started 2 hours ago"]
    expect tom.attribute(css(".mine polyline.tenor"), "points") == "0,12 1,16 2,17"

    for number in 4..6 { relay.take_turn(number) }
    expect becomes_true(15s, () => tom.texts(css("[aria-label=Finished] p")) == ["The altos win"])
    expect tom.texts(css("[aria-label='Under way'] h3")) == ["Newer"]
      and not tom.is_visible("Your turn")
  })
}

test "older finished relays are on a second page" with scenarios, test_tabs {
  play(() => {
    first = rehearsal(turns_taken: 6)
    for count in 1..=12 {
      id = first.director.send(Server.directing.start(Setup { ..cadence, title: "No. {count}" }))
      later = Rehearsal { ..first, id }
      for number in 0..6 { later.take_turn(number) }
    }

    tab = first.ann.open_tab("/")
    expect tab.count(css("h3")) == 12 and tab.has_text(css(".empty"), "No relay is under way.")
    tab.click("Older relays")
    expect tab.texts(css("h3")) == ["Cadence"] and not tab.is_visible("Older relays")
  })
}

// ## Listening

fn sounding_beat(tab: BrowserTab) -> Text? { tab.attribute(css(".sounding svg"), "aria-label") }

test "playing goes a beat at a time, carries on through a new entry, and ends"
    with scenarios, test_tabs {
  play(() => {
    relay = rehearsal(turns_taken: 3)
    tab = relay.ben.open_tab("/relays/{relay.id}")
    tab.type("Beats a minute", "40")
    tab.click("Play")
    expect sounding_beat(tab) == "Measure 1, beat 1: C5, G4, E4, C3"
    relay.take_turn(3)
    wait(5s)
    expect sounding_beat(tab) == "Measure 2, beat 1: E5, G4"
    wait(5s)
    expect tab.count(css(".sounding")) == 0

    tab.click("From measure 2")
    expect sounding_beat(tab) == "Measure 2, beat 1: E5, G4"
    tab.click("Stop")
    expect tab.count(css(".sounding")) == 0
  })
}

test "the tempo and the voices that are off carry over to another relay" with scenarios, test_tabs {
  play(() => {
    relay = rehearsal()
    _ = relay.director.send(Server.directing.start(Setup { ..cadence, title: "Another" }))
    tab = relay.ann.open_tab("/relays/{relay.id}")
    expect tab.has_text(css(".tempo"), "84 bpm")
    tab.type("Beats a minute", "120")
    tab.click(css(".voice.soprano input"))

    tab.click("Relays")
    tab.click("Another")
    expect tab.texts(css("h1")) == ["Another"] and tab.has_text(css(".tempo"), "120 bpm")
    expect not tab.is_checked(css(".voice.soprano input"))
    expect tab.is_checked(css(".voice.alto input"))
  })
}
