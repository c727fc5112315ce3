// The notes that a singer has chosen, but not sent.
import random
import test_tabs { BrowserTab, css }
import server/scenarios { becomes_true, wait }
import ./account { sign_in_by_form }
import ./choir { singer }
import ./directing
import ./main { play }
import ./page_steps { choose, drawn_line, leave_and_return }
import ./people { invited }
import ./rehearsals { answers, cadence, rehearsal }

test "a singer who is refused clears a note and gets a hint, by mouse, touch or keyboard"
    with scenarios, test_tabs {
  set_time_limit(3m)
  play(() => {
    relay = rehearsal()
    tab = relay.ann.open_tab("/relays/{relay.id}")
    tab.resize(390, 800)
    choose(tab, "G4 A4 A4")
    tab.click("Send measure")
    expect tab.is_visible("Measure 1, beat 3: no allowed chord.") and not tab.is_visible("Hint")

    match each("mouse", "touch", "keyboard") {
      "mouse" => tab.click("Clear beat 3")
      "touch" => tab.tap("Clear beat 3")
      else => {
        tab.press_in("A4 on beat 3", "tab")
        tab.press("enter")
        expect tab.is_focused("Clear beat 3")
      }
    }

    expect tab.count(css(".composer .alert, .refused")) == 0 and drawn_line(tab, "alto") == "G4 A4"
    expect tab.is_visible("3 points") and tab.is_disabled("Send measure")
    expect not tab.is_checked("A4 on beat 3") and not tab.overflows_horizontally(css("html"))
    tab.click("Hint")
    expect drawn_line(tab, "alto") == "G4 A4 G4" and relay.entries().is_empty()
  })
}

// ## After leaving

test "a sketch outlasts any way of leaving, with its gaps and hints, and can then be sent"
    with scenarios, test_tabs {
  set_time_limit(3m)
  play(() => {
    relay = rehearsal()
    first = relay.ann.open_tab("/relays/{relay.id}")
    first.click("G4 on beat 3")
    first.click("Hint")

    tab = leave_and_return(relay.ann, first)
    expect drawn_line(tab, "alto") == "E4 G4" and tab.is_checked("G4 on beat 3")
    tab.click("E4 on beat 2")
    tab.click("Send measure")
    expect relay.entries() == ["E4 E4 G4"]
  })
}

test "cleared notes stay cleared after any way of leaving" with scenarios, test_tabs {
  set_time_limit(3m)
  play(() => {
    relay = rehearsal()
    first = relay.ann.open_tab("/relays/{relay.id}")
    choose(first, "G4 A4 A4")
    for beat in 1..=3 { first.click("Clear beat {beat}") }

    tab = leave_and_return(relay.ann, first)
    expect drawn_line(tab, "alto") == "" and tab.count(css(".key :checked")) == 0
    tab.click("Hint")
    expect drawn_line(tab, "alto") == "E4" and tab.is_checked("E4 on beat 1")
  })
}

test "a sketch doesn't outlast a sign-out" with scenarios, test_tabs {
  play(() => {
    relay = rehearsal()
    tab = relay.ann.open_tab("/relays/{relay.id}")
    choose(tab, "E4 E4")
    tab.click("Sign out")
    sign_in_by_form(tab, "ann", "a-password")
    tab.click("Cadence")
    expect_chosen(tab, [none, none, none])
    tab.click("Hint")
    expect_chosen(tab, ["E4", none, none])
  })
}

test "a sketch that an earlier release kept still opens" with scenarios, test_tabs {
  play(() => {
    relay = rehearsal(turns_taken: 3)
    tab = relay.ann.open_tab("/")
    tab.store(:local, "sketch {relay.id}", `{"entry_count":3,"notes":[67,null,64]}`)
    tab.visit("/relays/{relay.id}")
    expect_chosen(tab, ["G4", none, "E4"])
  })
}

test "a sketch doesn't turn up in another relay, at a later turn or for a singer who was moved"
    with scenarios, test_tabs {
  set_time_limit(3m)
  play(() => {
    (relay, (amy, amy_id)) = (rehearsal(), invited("amy"))
    relay.director.send(Server.choir.seat(amy_id, :alto))
    tab = amy.open_tab("/relays/{relay.id}")
    choose(tab, "E4 E4")

    var id = copy relay.id
    match each("another relay", "a later turn", "moved") {
      "another relay" => id = relay.director.send(Server.directing.start(cadence))
      "a later turn" => for number in 0..3 { relay.take_turn(number) }
      else => relay.director.send(Server.choir.seat(amy_id, :tenor))
    }

    tab.visit("/relays/{id}")
    expect tab.has_text(css(".heading"), "Altos' turn") and tab.count(css(".draft")) == 0
  })
}

test "a singer who is beaten to it is told by whom, and their sketch goes"
    with scenarios, test_tabs {
  play(() => {
    relay = rehearsal()
    tab = singer("amy", :alto).open_tab("/relays/{relay.id}")
    choose(tab, "G4 G4 G4")
    tab.set_network(:late_request(2s))
    tab.click("Send measure")
    relay.take_turn(0)
    expect becomes_true(15s, () => tab.has_text(css("body"), "ann has already written measure 1"))
    expect becomes_true(15s, () => drawn_line(tab, "alto") == answers[0])
    expect drawn_line(tab, "tenor") == ""
  })
}

// ## Late answers

test "a late hint is dropped if the singer has chosen a note, or left the screen"
    with scenarios, test_tabs {
  set_time_limit(3m)
  play(() => {
    relay = rehearsal()
    tab = relay.ann.open_tab("/relays/{relay.id}")
    tab.set_network(:late_request(5s), only: "hints/ask")
    tab.click("Hint")

    (leaves, chooses) = each((false, false), (false, true), (true, false), (true, true))
    if leaves {
      tab.click("Relays")
      tab.click("Cadence")
    }

    if chooses { choose(tab, "G4") }
    wait(10s)
    expect drawn_line(tab, "alto") == if chooses { "G4" } else if leaves { "" } else { "E4" }
  })
}

// ## In several tabs

fn all_show(tabs: [BrowserTab], notes: Str) -> Bool {
  becomes_true(2s, () => tabs.all(tab => drawn_line(tab, "alto") == notes))
}

test "a singer's tabs show the same notes, and each changes only its own beat"
    with scenarios, test_tabs {
  play(() => {
    relay = rehearsal()
    address = "/relays/{relay.id}"
    (first, second) = (relay.ann.open_tab(address), relay.ann.open_tab(address))
    choose(first, "E4 E4")
    second.click("G4 on beat 3")
    expect all_show([first, second], "E4 E4 G4")

    second.click("Clear beat 2")
    expect all_show([first, second], "E4 G4") and not first.is_checked("E4 on beat 2")
    first.click("E4 on beat 2")
    first.reload()
    first.click("Send measure")
    expect relay.entries() == ["E4 E4 G4"]
  })
}

test "a tab that comes back doesn't undo what another has done meanwhile"
    with scenarios, test_tabs {
  play(() => {
    relay = rehearsal()
    address = "/relays/{relay.id}"
    (first, second) = (relay.ann.open_tab(address), relay.ann.open_tab(address))
    choose(first, "E4 E4 G4")
    first.click("Relays")
    second.click("G4 on beat 1")
    second.click("Clear beat 2")
    if each(true, false) { first.back() } else { first.click("Cadence") }
    wait(1s)
    for tab in [first, second] { expect_chosen(tab, ["G4", none, "G4"]) }
  })
}

test "a refusal shows only in the tab that asked, until a note is chosen in another"
    with scenarios, test_tabs {
  play(() => {
    relay = rehearsal()
    address = "/relays/{relay.id}"
    (first, second) = (relay.ann.open_tab(address), relay.ann.open_tab(address))
    choose(first, "G4 A4 A4")
    first.click("Send measure")
    expect all_show([first, second], "G4 A4 A4") and second.count(css(".composer .alert")) == 0
    expect first.is_visible("Measure 1, beat 3: no allowed chord.")

    choose(second, "E4")
    expect all_show([first, second], "E4 A4 A4") and first.count(css(".composer .alert")) == 0
  })
}

test "a refusal goes when its note is cleared in another tab, even if it's still on its way"
    with scenarios, test_tabs {
  play(() => {
    relay = rehearsal()
    address = "/relays/{relay.id}"
    (first, second) = (relay.ann.open_tab(address), relay.ann.open_tab(address))
    choose(first, "G4 A4 A4")
    is_late = each(false, true)
    if is_late { first.set_network(:late_request(2s)) }
    first.click("Send measure")
    expect first.is_visible("Measure 1, beat 3: no allowed chord.") != is_late

    second.click("Clear beat 3")
    wait(10s)
    expect all_show([first, second], "G4 A4") and first.count(css(".composer .alert")) == 0
  })
}

test "a tab that's still at an earlier turn leaves a later turn's notes alone"
    with scenarios, test_tabs {
  play(() => {
    relay = rehearsal()
    behind = relay.ann.open_tab("/relays/{relay.id}")
    behind.hide()  // A hidden tab doesn't follow the relay.
    for number in 0..3 { relay.take_turn(number) }
    current = relay.ann.open_tab("/relays/{relay.id}")
    choose(current, "G4 G4")

    behind.set_network(:offline)
    behind.show()
    expect behind.has_text(css(".composer"), "each beat of measure 1.")
    behind.click("E4 on beat 1")
    behind.set_network(:ok)
    current.reload()
    expect current.texts(css(".draft text")) == ["G4", "G4"]
  })
}

test "a singer can choose, clear and send, even if her browser can't keep the notes"
    with scenarios, test_tabs {
  play(() => {
    relay = rehearsal()
    tab = relay.ann.open_tab("/relays/{relay.id}")
    if each(true, false) {
      tab.set_storage_full(true)
    } else {
      // The server has gone back to a backup, so what's kept is for a turn that hasn't come.
      tab.store(:local, "sketch {relay.id}", `{"entry_count":3,"notes":[67,null,null]}`)
    }

    choose(tab, "G4 A4 A4")
    tab.click("Clear beat 3")
    tab.click("Hint")
    tab.click("Send measure")
    expect relay.entries() == ["G4 A4 G4"]
  })
}

// ## Against a plain list, which has a name for each beat that has a note

fn expect_chosen(tab: BrowserTab, chosen: [Text?]) {
  for i, note in chosen {
    expect tab.texts(css("[aria-label='Beat {i + 1}'] .key:has(:checked)"))
      == [note].filter_map(it => it)
  }

  expect tab.texts(css(".draft text")) == chosen.filter_map(it => it)
  expect tab.is_disabled("Send measure") == chosen.has(none)
}

fn take_random_step(edit rng: random.Rng, tab: BrowserTab, edit chosen: List<Text?>) {
  beat = rng.below(chosen.size)
  match rng.below(8) {
    0 | 1 => if chosen[beat] is not none {
      tab.click("Clear beat {beat + 1}")
      chosen[beat] = none
      expect tab.count(css(".composer .alert")) == 0
    }
    2 => if not chosen.has(none) { tab.click("Check") }
    3 => if rng.below(2) == 0 {
      tab.reload()
    } else {
      tab.click("Choir")
      tab.back()
    }
    else => {
      offered = tab.texts(css("[aria-label='Beat {beat + 1}'] .key"))
      note = offered[rng.below(offered.size)]
      tab.click("{note} on beat {beat + 1}")
      chosen[beat] = note
    }
  }
}

test "whatever a singer has chosen, clearing leads back to a hint that gives a note"
    with scenarios, test_tabs {
  set_time_limit(3m)
  play(() => {
    number = each(0, 2, 4)
    relay = rehearsal(turns_taken: number)
    tab = relay.writer(number).open_tab("/relays/{relay.id}")
    var rng = random.new(number), chosen: List<Text?> = [none, none, none]
    for _ in 0..30 {
      take_random_step(edit rng, tab, edit chosen)
      expect_chosen(tab, chosen)
    }

    for i, note in chosen {
      if note is not none { tab.click("Clear beat {i + 1}") }
    }

    tab.click("Hint")
    expect tab.count(css("[aria-label='Beat 1'] :checked")) == 1
    expect relay.entries().join(", ") == answers[..number].join(", ")
  })
}

test "whatever a singer does in any of her tabs, they all show the same notes"
    with scenarios, test_tabs {
  set_time_limit(3m)
  play(() => {
    relay = rehearsal()
    tabs = List.filled_by(3, _ => relay.ann.open_tab("/relays/{relay.id}"))
    var rng = random.new(1), chosen: List<Text?> = [none, none, none]
    for _ in 0..40 {
      // The others stay where they are, or one is on another screen and then comes Back.
      (acting, away) = (rng.below(3), rng.below(6))
      leaves = away < 3 and away != acting
      if leaves { tabs[away].click("Choir") }
      take_random_step(edit rng, tabs[acting], edit chosen)
      if leaves { tabs[away].back() }
      wait(1s)
      for tab in tabs { expect_chosen(tab, chosen) }
    }
  })
}
