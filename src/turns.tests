import tasks
import test_tabs { BrowserTab, css }
import server/scenarios { anonymous, becomes_true, kill, start, wait }
import ../share/setups { Setup }
import ./account { joined }
import ./choir { singer }
import ./main { play }
import ./page_steps { choose, drawn_line }
import ./people { invited }
import ./rehearsals { answers, rehearsal, rehearsal_of }
import ./relays

test "the sections finish a relay in turn, and then nobody can add to it" with scenarios {
  play(() => {
    relay = rehearsal(turns_taken: 6)
    expect relay.ann.send(relay.writing(6, "E4")) fails e and e.message == "This relay is finished."
    kill()
    start([])
    expect relay.entries().join(", ") == answers.join(", ")
  })
}

test "only the section whose turn it is can write" with scenarios {
  play(() => {
    relay = rehearsal()
    writing = relay.writing(0, answers[0])
    for other in [relay.tom, relay.ben, relay.director, singer("sue", :soprano)] {
      expect other.send(writing) fails e
        and e.message == "It's the altos' turn, so only they can write."
    }

    expect relay.tom.send(relay.writing(1, answers[1])) fails e and e.kind is :forbidden
    expect relay.ann.send(relay.writing(3, answers[0])) fails e
      and e.message == "That turn hasn't come yet."
    expect joined("mal").send(writing) fails e and e.kind is :forbidden
    expect anonymous().send(writing) fails e and e.kind is :signed_out
    expect relay.entries().is_empty()
  })
}

test "a singer who has been moved can't write for their old section" with scenarios, test_tabs {
  play(() => {
    (relay, (amy, amy_id)) = (rehearsal(), invited("amy"))
    relay.director.send(Server.choir.seat(amy_id, :alto))
    tab = amy.open_tab("/relays/{relay.id}")
    choose(tab, answers[0])

    relay.director.send(Server.choir.seat(amy_id, :tenor))
    expect becomes_true(15s, () => tab.is_visible("Over to the altos"))
    expect drawn_line(tab, "alto") == ""
    expect amy.send(relay.writing(0, answers[0])) fails e and e.kind is :forbidden
  })
}

test "a refused measure isn't saved, and the section keeps its turn" with scenarios {
  play(() => {
    relay = rehearsal()
    expect relay.ann.send(relay.writing(0, "G4 A4 A4")) is :refused(objection)
      and objection.place.name() == "Measure 1, beat 3"
      and objection.rule == "no allowed chord"
    expect relay.ann.send(relay.writing(0, each("G4 A4", "G4 A4 G4 G4"))) fails e
      and e.message == "Measure 1 takes 3 notes, one for each beat."
    expect relay.entries().is_empty()
    relay.take_turn(0)
  })
}

test "a late entry neither replaces the first nor lands in the next measure" with scenarios {
  play(() => {
    relay = rehearsal(turns_taken: each(1, 3))
    before = relay.entries()
    expect singer("amy", :alto).send(relay.writing(0, "G4 G4 G4")) fails e
      and e.message
        == "ann has already written measure 1 for the altos, and the first accepted entry stands."
    expect relay.entries() == before
  })
}

test "of three altos who write at once, just one is accepted, and theirs stands" with scenarios {
  play(() => {
    relay = rehearsal()
    altos = [relay.ann, singer("amy", :alto), singer("ada", :alto)]
    offers: [Str] = ["G4 A4 G4", "G4 G4 G4", "G4 A4 B4"]
    simulate(only: [], () => {
      replies = tasks.map_index(3, i => altos[i].post_call(relay.writing(0, offers[i])))
      expect replies.count(reply => reply.status() == 200) == 1
      winner = replies.find_where(reply => reply.status() == 200) else never
      expect relay.entries() == [Text(offers[winner])]
    })
  })
}

test "an entry is saved once, even if the server crashes or its disk fails" with scenarios {
  play(() => {
    relay = rehearsal()
    same_call = relay.ann.with_header("idempotency-key", "first-entry")
    _ = simulate(() => same_call.post_call(relay.writing(0, answers[0])))
    expect same_call.send(relay.writing(0, answers[0])) is :accepted
    expect relay.entries().size == 1
  })
}

test "a disabled singer's entries stay, under their name" with scenarios {
  play(() => {
    relay = rehearsal(turns_taken: 3)
    ann = relay.director.send(Server.choir.singers()).first_where(it => it.name == "ann") else never
    relay.director.send(Server.people.set_disabled(ann.id, true))
    expect relay.ann.send(relay.writing(3, answers[3])) fails e and e.kind is :signed_out
    expect relay.tom.send(Server.relays.one(relay.id)).credits.map(it => it.author)
      == ["ann", "tom", "ben"]
  })
}

// ## Through the page

test "a singer is shown the beat and the rule, mends the note, and is accepted"
    with scenarios, test_tabs {
  play(() => {
    relay = rehearsal(turns_taken: 2)
    tab = relay.ben.open_tab("/relays/{relay.id}")
    choose(tab, "C3 F3")
    expect tab.is_disabled("Send measure") and drawn_line(tab, "bass") == "C3 F3"

    tab.click("G3 on beat 3")
    tab.click("Send measure")
    expect tab.is_visible("Measure 1, beat 3: parallel fifths.")
    expect tab.attribute(css(".beat.refused svg"), "aria-label")
      == "Measure 1, beat 3: D5, G4, B3, G3"
    expect tab.attribute(css(".beat-keys.refused"), "aria-label") == "Beat 3"

    choose(tab, "C3 F3 D3")
    expect tab.count(css(".refused")) == 0
    expect tab.texts(css(".earned")).join("") == "+1+2" and tab.is_visible("3 points")
    tab.click("Send measure")
    expect tab.is_visible("Measure 1 is accepted, for 3 points.")
      and tab.is_visible("Over to the altos")
    expect relay.entries()[2] == "C3 F3 D3" and not tab.is_visible("Send measure")
  })
}

test "a later measure shows its own upper notes, and where the section is coming from"
    with scenarios, test_tabs {
  play(() => {
    relay = rehearsal(turns_taken: 4)
    tab = relay.tom.open_tab("/relays/{relay.id}")
    expect tab.texts(css(".above span")).join(" ") == "E5 G4 D5 G4 C5 E4"
    expect tab.has_text(css(".composer"), "You're coming from B3.")

    // The shading runs from a semitone over G4 to one under C3.
    shading = css(`[aria-label^="Measure 2, beat 1"] .range`)
    expect tab.attribute(shading, "y") == "70" and tab.attribute(shading, "height") == "147"

    choose(tab, answers[4])
    expect tab.texts(css(".earned")) == ["+3", "+3", "+2"]
  })
}

test "the tinted notes are those that fit a chord beneath the voices above"
    with scenarios, test_tabs {
  play(() => {
    relay = rehearsal(turns_taken: 1)
    tinted = css(`[aria-label="Beat 1"] .fits`)
    expect relay.tom.open_tab("/relays/{relay.id}").texts(tinted)
      == ["G4", "E4", "C4", "G3", "E3", "C3"]

    // The chord still lacks its E, so that's all that the basses can sing.
    expect relay.tom.send(relay.writing(1, "C4 C4 B3")) is :accepted
    expect relay.ben.open_tab("/relays/{relay.id}").texts(tinted) == ["E3", "E2"]
  })
}

fn tinted(tab: BrowserTab, beat: Int) -> Text {
  tab.texts(css("[aria-label='Beat {beat}'] .fits")).join(" ")
}

test "a singer sees the set chord over its beat, and only its notes are tinted there"
    with scenarios, test_tabs {
  play(() => {
    relay =
      rehearsal_of(Setup("Set", "E5 D5[G] | C5[C/C] -", "C F G Am"), ["G4 G4", "C4 B3", "C3 G2"])
    altos = relay.ann.open_tab("/relays/{relay.id}")
    expect altos.texts(css("[aria-label='Beat 1'] .set-chord")) == ["C/C"]
    expect altos.count(css(".composer .set-chord")) == 1
    expect tinted(altos, 1) == "C5 G4 E4 C4 G3" and tinted(altos, 2) == "C5 A4 G4 F4 E4 C4 A3 G3"
    choose(altos, "A4 A4")
    altos.click("Send measure")
    expect altos.is_visible("Measure 2, beat 1: not the set chord.")

    expect relay.ann.send(relay.writing(3, "G4 A4")) is :accepted
    expect relay.tom.send(relay.writing(4, "E4 E4")) is :accepted
    expect tinted(relay.ben.open_tab("/relays/{relay.id}"), 1) == "C4 C3"
  })
}

test "with no set bass note, the basses' tinted notes are those that complete the set chord"
    with scenarios, test_tabs {
  play(() => {
    relay = rehearsal_of(Setup("Set", "D5[G7] -[G]", "C G G7"), ["G4 G4", "B3 B3"])
    tab = relay.ben.open_tab("/relays/{relay.id}")
    expect tinted(tab, 1) == "F3 F2" and tinted(tab, 2) == "B3 G3 D3 B2 G2"
  })
}

test "Check and Send both refuse notes that cut off a later set bass note"
    with scenarios, test_tabs {
  play(() => {
    setup = Setup { ..Setup("Set", "A4 | B4[G/G]", "C F G Am"), widest_leap: :third }
    relay = rehearsal_of(setup, ["F4"])
    tab = relay.tom.open_tab("/relays/{relay.id}")
    choose(tab, "A3")
    tab.click(each("Check", "Send measure"))
    expect tab.is_visible("Measure 2, beat 1: too large a leap.") and relay.entries() == ["F4"]

    choose(tab, "C4")
    tab.click("Send measure")
    expect relay.entries() == ["F4", "C4"]
  })
}

test "Check and Send both refuse a tritone, and name its section and notes"
    with scenarios, test_tabs {
  play(() => {
    relay = rehearsal_of(Setup("Tritone", "D5 D5", "G G7"), [])
    tab = relay.ann.open_tab("/relays/{relay.id}")
    choose(tab, "F4 B4")
    tab.click(each("Check", "Send measure"))
    expect tab.texts(css(".composer .alert"))
      == ["Measure 1, beat 2: awkward leap. The altos leap from F4 to B4, which is a tritone."]
    expect relay.entries().is_empty()

    choose(tab, "F4 G4")
    tab.click("Send measure")
    expect relay.entries() == ["F4 G4"]
  })
}

test "Check and Send both tell a singer whom they'd be forcing to leap" with scenarios, test_tabs {
  play(() => {
    relay = rehearsal_of(Setup("Tritone", "C5 | D5[G/B]", "C F G"), ["A4"])
    tab = relay.tom.open_tab("/relays/{relay.id}")
    choose(tab, "C4")
    tab.click(each("Check", "Send measure"))
    expect tab.texts(css(".composer .alert")) == [
      "Measure 2, beat 1: awkward leap. The basses would have no way to complete the set chord G/B there without leaping a tritone or a seventh.",
    ]
  })
}

test "a note that fits the chord is tinted, even if it's an awkward leap or forces one"
    with scenarios, test_tabs {
  play(() => {
    relay = rehearsal_of(Setup("Tritone", "C5 | D5[G/B]", "C F G"), ["A4", "F4"])
    tab = relay.ben.open_tab("/relays/{relay.id}")
    expect tinted(tab, 1) == "C4 A3 F3 C3 A2 F2"
    choose(tab, "F3")
    tab.click("Send measure")
    expect tab.is_visible("Measure 2, beat 1: awkward leap.")

    choose(tab, "A2")
    tab.click("Send measure")
    expect relay.entries() == ["A4", "F4", "A2"]

    // B3 is a tritone below the tenors' F4.
    expect relay.ann.send(relay.writing(3, "G4")) is :accepted
    expect tinted(relay.tom.open_tab("/relays/{relay.id}"), 1) == "G4 D4 B3 G3 D3"
  })
}

test "a measure is accepted once, whatever the network does" with scenarios, test_tabs {
  set_time_limit(3m)
  play(() => {
    relay = rehearsal()
    tab = relay.ann.open_tab("/relays/{relay.id}")
    choose(tab, answers[0])
    tab.set_network(each(:lost_request(1), :lost_reply(1), :repeat(5s)), only: "turns/write")
    tab.click("Send measure")
    expect becomes_true(45s, () => tab.is_visible("Measure 1 is accepted, for 6 points."))
    wait(45s)
    expect relay.entries().size == 1 and not tab.has_text(css("body"), "already written")
  })
}
