// The setups that a director's browser keeps until they're started or canceled.
import random
import test_tabs { BrowserTab, css }
import server/scenarios { wait }
import ../share/notation { piece_of }
import ../share/pieces { Stricter }
import ../share/setups { Setup }
import ./account { sign_in_by_form, signed_in }
import ./choir { singer }
import ./directing
import ./main { play }
import ./page_steps { leave_and_return, switches }
import ./people { invited }
import ./rehearsals { cadence, deleting, rehearsal }
import ./relays

test "a melody is still there after a reload, though a range has been moved"
    with scenarios, test_tabs {
  play(() => {
    tab = signed_in("admin").open_tab("/relays/new")
    tab.type("Melody", "Bb4 | A4")
    tab.type("Lowest tenor note", "50")
    tab.reload()
    expect tab.value("Melody") == "Bb4 | A4" and tab.value("Lowest tenor note") == "50"
  })
}

test "every part of a setup outlasts any way of leaving, until it's started"
    with scenarios, test_tabs {
  set_time_limit(3m)
  play(() => {
    admin = signed_in("admin")
    earlier = admin.send(Server.directing.start(cadence))
    (address, first_title) = each(("/relays/new", ""), ("/relays/{earlier}/again", "Cadence"))
    first = admin.open_tab(address)
    first.type("Lowest tenor note", "50")
    first.type("Widest leap", "Up to a major sixth")
    first.click("Use a sample tune")
    first.click("A first cadence")
    first.type("Allowed chords", "C F G")
    first.press_in("Highest bass note", "left")

    tab = leave_and_return(admin, first)
    expect tab.value("Lowest tenor note") == "50" and tab.is_visible("E2 to B3")
    tab.click("Start the relay")

    var meant = piece_of(setups.samples[0].melody, "C F G", :sixth)
    meant.limits.ranges.tenor.low = 50
    meant.limits.ranges.bass.high = 59
    [started, _] = admin.send(Server.relays.overview(none)).under_way else never
    expect started.title == "A first cadence" and started.score.piece == meant

    tab.visit(address)
    expect tab.value("Title") == first_title and tab.value("Lowest tenor note") == "48"
  })
}

test "set chords and switches outlast a sample and a reload, and are offered again"
    with scenarios, test_tabs {
  set_time_limit(3m)
  play(() => {
    admin = signed_in("admin")
    first = admin.open_tab("/relays/new")
    for label in switches { first.click(label) }
    first.click("Use a sample tune")
    first.click("A cadence with set chords")

    tab = leave_and_return(admin, first)
    expect tab.value("Melody") == "C5[C/C] C5 D5 E5 | F5 E5[C/G] D5[G/G] - | C5[C/C] - - -[C/C]"
    expect tab.value("Allowed chords") == "C F G Am" and switches.all(it => tab.is_checked(it))
    tab.click("Start the relay")
    expect tab.texts(css(".stricter b")).join(", ") == switches.join(", ")

    tab.click("More")
    tab.click("Start a new relay from this")
    expect tab.value("Melody") == "C5[C/C] C5 D5 E5 | F5 E5[C/G] D5[G/G] D5 | C5[C/C] C5 C5 C5[C/C]"
    expect switches.all(it => tab.is_checked(it))
    tab.click("Start the relay")
    [again, earlier] = admin.send(Server.relays.overview(none)).under_way else never
    expect again.score == earlier.score
  })
}

test "a setup that's canceled doesn't come back" with scenarios, test_tabs {
  play(() => {
    tab = signed_in("admin").open_tab("/relays/new")
    tab.type("Melody", "Bb4 | A4")
    tab.click("Cancel")
    tab.click("Start a relay")
    expect tab.value("Melody") == ""
  })
}

test "the list leads back to a changed copy, until it's discarded" with scenarios, test_tabs {
  play(() => {
    relay = rehearsal()
    link = "Continue your setup from “Cadence”"
    tab = relay.director.open_tab("/relays/{relay.id}")
    tab.click("More")
    tab.click("Start a new relay from this")
    address = tab.address()
    tab.type("Title", "Second try")
    tab.click("Relays")
    tab.click(link)
    expect tab.value("Title") == "Second try"

    tab.click("Discard")
    expect tab.value("Title") == "Cadence"
    tab.click("Relays")
    expect tab.is_visible("Cadence") and not tab.is_visible(link)
    expect relay.ann.open_tab(address).is_visible("Only a director can start a relay.")
  })
}

// ## A setup that's copied from a relay, when that relay is deleted

const amen = Setup {
  ..Setup("Amen", "C5 C5 D5 | E5 D5 C5", "C F G"),
  stricter: Stricter { close_spacing: true },
}

const no_such_relay = "There's no such relay. It may have been deleted."
const way_back = "Continue your setup from “Amen”"

fn change_copy(tab: BrowserTab) {
  tab.type("Melody", "C5 C5 D5 | E5 D5 C5 | F5 E5 C5")
  tab.type("Lowest tenor note", "50")
  tab.type("Widest leap", "Up to a fourth")
}

fn expect_changed_copy(tab: BrowserTab) {
  expect tab.value("Title") == "Amen" and tab.value("Allowed chords") == "C F G"
  expect tab.value("Melody") == "C5 C5 D5 | E5 D5 C5 | F5 E5 C5"
  expect tab.texts(css(".panels output")) == ["C4 to G5", "G3 to D5", "D3 to G4", "E2 to C4"]
  expect tab.value("Widest leap") == "fourth"
  expect tab.is_checked("Close spacing") and tab.count(css("[role=switch]:checked")) == 1
}

test "a director deletes the relay that they copied, and the list leads back to their setup"
    with scenarios, test_tabs {
  set_time_limit(3m)
  play(() => {
    admin = signed_in("admin")
    id = admin.send(Server.directing.start(amen))
    first = admin.open_tab("/relays/new")
    first.type("Melody", "E4 F4")
    first.click("Relays")
    first.click("Amen")
    first.click("More")
    first.click("Start a new relay from this")
    change_copy(first)
    first.back()
    first.click("More")
    first.click("Delete this relay")
    first.click("Delete")
    first.close()

    tab = admin.open_tab("/")
    tab.click(way_back)
    expect_changed_copy(tab)
    tab.click("Start the relay")
    var meant = Setup { ..amen, melody: "C5 C5 D5 | E5 D5 C5 | F5 E5 C5", widest_leap: :fourth }
    meant.ranges.tenor.low = 50
    [started] = admin.send(Server.relays.overview(none)).under_way else never
    expect Setup.of_piece(started.title, started.score.piece) == meant

    tab.click("Relays")
    expect tab.is_visible("Amen") and not tab.is_visible(way_back)
    tab.click("Start a relay")
    expect tab.value("Melody") == "E4 F4"
    tab.visit("/relays/{id}/again")
    expect tab.is_visible(no_such_relay)
  })
}

test "an open setup stays when another director deletes its relay, until it's canceled"
    with scenarios, test_tabs {
  set_time_limit(3m)
  play(() => {
    (admin, (dee, _)) = (signed_in("admin"), invited("dee", :director))
    id = admin.send(Server.directing.start(amen))
    tab = admin.open_tab("/relays/{id}/again")
    change_copy(tab)
    tab.focus("Melody")
    dee.send(deleting(id))
    wait(2s)
    expect_changed_copy(tab)
    expect tab.is_focused("Melody")
    tab.reload()
    expect_changed_copy(tab)

    tab.click("Cancel")
    expect tab.is_visible("Start a relay") and not tab.is_visible(way_back)
    if each(true, false) { tab.back() } else { tab.visit("/relays/{id}/again") }
    expect tab.is_visible(no_such_relay) and not tab.is_visible("Melody")
  })
}

test "a setup whose relay has gone outlasts a sign-out" with scenarios, test_tabs {
  play(() => {
    admin = signed_in("admin")
    id = admin.send(Server.directing.start(amen))
    tab = admin.open_tab("/relays/{id}/again")
    change_copy(tab)
    admin.send(deleting(id))
    tab.click("Sign out")
    sign_in_by_form(tab, "admin", "a-password")
    tab.click(way_back)
    expect_changed_copy(tab)
  })
}

test "a copy that wasn't changed isn't kept" with scenarios, test_tabs {
  play(() => {
    admin = signed_in("admin")
    id = admin.send(Server.directing.start(amen))
    tab = admin.open_tab("/relays/{id}/again")
    tab.click("Relays")
    expect tab.is_visible("Amen") and not tab.is_visible(way_back)

    admin.send(deleting(id))
    tab.back()
    wait(2s)
    expect tab.is_visible(no_such_relay)
    for address in ["/relays/{id}", "/relays/{id}/again"] {
      tab.visit(address)
      expect tab.is_visible(no_such_relay) and tab.is_visible("Go to the relays")
    }

    expect singer("ann", :alto).open_tab("/relays/{id}/again").is_visible(no_such_relay)
  })
}

test "a form whose relay has gone stays open when its change is undone" with scenarios, test_tabs {
  play(() => {
    admin = signed_in("admin")
    id = admin.send(Server.directing.start(amen))
    tab = admin.open_tab("/relays/{id}/again")
    tab.click("No six-four chords")
    admin.send(deleting(id))
    tab.reload()
    tab.click("No six-four chords")
    wait(2s)
    change_copy(tab)
    tab.reload()
    expect_changed_copy(tab)
  })
}

test "canceling one tab's copy of a deleted relay leaves another tab's" with scenarios, test_tabs {
  play(() => {
    admin = signed_in("admin")
    id = admin.send(Server.directing.start(amen))
    (first, second) = (admin.open_tab("/relays/{id}/again"), admin.open_tab("/relays/{id}/again"))
    change_copy(first)
    second.type("Title", "Another")
    admin.send(deleting(id))
    second.click("Cancel")
    second.click(way_back)
    second.click("Continue here")
    expect_changed_copy(second)
  })
}

test "a setup that was kept without its original, as by an earlier release, is still whole"
    with scenarios, test_tabs {
  play(() => {
    admin = signed_in("admin")
    id = admin.send(Server.directing.start(amen))
    tab = admin.open_tab("/relays/{id}/again")
    change_copy(tab)
    tab.click("Relays")
    tab.store(:unsent, "original setups", none)
    admin.send(deleting(id))
    tab.reload()
    tab.click("Continue your setup from an earlier relay")
    tab.click("Continue here")
    expect_changed_copy(tab)
    tab.click("Start the relay")
    expect tab.is_visible("Measure 1 of 3 · Altos' turn")
  })
}

test "the way back to a setup fits a phone, whatever its title" with scenarios, test_tabs {
  play(() => {
    admin = signed_in("admin")
    id = admin.send(Server.directing.start(Setup { ..amen, title: "W".repeat(80) }))
    tab = admin.open_tab("/relays/{id}/again")
    change_copy(tab)
    tab.click("Relays")
    tab.resize(390, 800)
    expect tab.is_visible(css(".kept-setup")) and not tab.overflows_horizontally(css("html"))
  })
}

// Changes one part of the form, and the same part of `meant`.
fn change_part(part: Int, tab: BrowserTab, edit meant: Setup) {
  match part {
    0 => {
      meant.title += " again"
      tab.type("Title", meant.title)
    }
    1 => {
      meant.melody += " | C5[C/C]"
      tab.type("Melody", meant.melody)
    }
    2 => {
      meant.chords += " Am"
      tab.type("Allowed chords", meant.chords)
    }
    3 => {
      meant.ranges.bass.high -= 1
      tab.press_in("Highest bass note", "left")
    }
    4 => {
      meant.widest_leap = :full_octave
      tab.type("Widest leap", "Up to an octave")
    }
    else => {
      meant.stricter.close_spacing = false
      tab.click("Close spacing")
    }
  }
}

test "no deletion costs any changed setup, whatever was changed and however it was left"
    with scenarios, test_tabs {
  set_time_limit(5m)
  play(() => {
    admin = signed_in("admin")
    var rng = random.new(each(1, 2)), tab = admin.open_tab("/"), kept = List<(Text, Setup)>()
    for part in 0..6 {
      var setup = Setup { ..amen, title: "Amen {part}", widest_leap: :sixth }
      setup.ranges.alto.low = 53
      id = admin.send(Server.directing.start(setup))
      tab.visit("/relays/{id}/again")
      link = "Continue your setup from “{setup.title}”"

      // The relay goes before the change, after it, or once the form has been left.
      moment = rng.below(3)
      if moment == 0 {
        admin.send(deleting(id))
        wait(2s)
      }

      change_part(part, tab, edit setup)
      if moment == 1 {
        admin.send(deleting(id))
        wait(2s)
      }

      match rng.below(4) {
        0 => tab.click("Relays")
        1 => tab.visit("/choir")
        2 => {
          tab.click("Relays")
          tab = admin.open_tab("/")
        }
        else => {
          tab.close()
          tab = admin.open_tab("/")
        }
      }

      if moment == 2 { admin.send(deleting(id)) }
      kept.push((link, setup))
    }

    for done, (link, meant) in kept {
      tab.click("Relays")
      expect Set.of(tab.texts(css(".kept-setup"))) == Set.of(kept[done..].map(it => it.0))
      wait(1s)
      tab.click(link)
      tab.click("Start the relay")
      started = admin.send(Server.relays.overview(none)).under_way[0]
      expect Setup.of_piece(started.title, started.score.piece) == meant
    }
  })
}
