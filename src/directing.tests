import tasks
import test_tabs { css }
import server/scenarios { anonymous, becomes_true }
import ../share/pieces { Range, Stricter }
import ./account { joined, signed_in }
import ./choir { singer }
import ./main { play }
import ./page_steps { drawn_line, switches }
import ./people { invited }
import ./rehearsals { answers, cadence, deleting, rehearsal }
import ./relays

test "a director starts a relay, which only the choir can see" with scenarios {
  play(() => {
    (dee, _) = invited("dee", :director)
    opening = Server.relays.one(dee.send(Server.directing.start(cadence)))
    relay = singer("sue", :soprano).send(opening)
    expect relay.title == "Cadence" and notation.write_melody(relay.score.piece) == cadence.melody
    expect joined("mal").send(opening) fails e and e.kind is :forbidden
    expect anonymous().send(opening) fails e and e.kind is :signed_out
  })
}

test "a singer can't start or delete a relay" with scenarios {
  play(() => {
    (admin, ann) = (signed_in("admin"), singer("ann", :alto))
    expect ann.send(Server.directing.start(cadence)) fails e and e.kind is :forbidden

    id = admin.send(Server.directing.start(cadence))
    expect ann.send(deleting(id)) fails e and e.kind is :forbidden
    admin.send(deleting(id))
    expect ann.send(Server.relays.one(id)) fails e and e.kind is :not_found
  })
}

test "a director can't delete work that they haven't seen" with scenarios {
  play(() => {
    relay = rehearsal(turns_taken: 1)
    expect relay.director.send(deleting(relay.id)) fails e and e.code == "changed_elsewhere"
  })
}

test "if a measure is sent as its relay is deleted, just one of the two happens" with scenarios {
  play(() => {
    relay = rehearsal()
    simulate(only: [], () => {
      replies = tasks.map_index(2, i => {
        if i == 0 {
          relay.ann.post_call(relay.writing(0, answers[0]))
        } else {
          relay.director.post_call(deleting(relay.id))
        }
      })

      is_written = replies[0].status() == 200
      expect is_written != (replies[1].status() == 200)
      left = relay.director.send(Server.relays.overview(none)).under_way
      expect left.map(it => it.score.entries.size) == if is_written { [1] } else { [] }
    })
  })
}

test "a relay that nobody could finish isn't started" with scenarios {
  play(() => {
    // With these two held on C, the basses would have to sing both E and G.
    var setup = copy cadence
    setup.ranges.alto = Range { low: 60, high: 60 }
    setup.ranges.tenor = Range { low: 60, high: 60 }
    expect signed_in("admin").send(Server.directing.start(setup)) fails e
      and e.message.starts_with("Measure 1, beat 1: no allowed chord.")
  })
}

test "a range has to run upward, for two octaves at most" {
  var setup = copy cadence
  setup.ranges.bass = Range { low: 40, high: 64 }
  expect read_piece(setup).limits.ranges == setup.ranges
  setup.ranges.bass.high = each(39, 65)
  expect read_piece(setup) fails e and e.message.starts_with("The basses' range has to run upward")
}

test "a title has up to 80 characters, once the spaces round it are dropped" with scenarios {
  play(() => {
    admin = signed_in("admin")
    for (typed, saved) in [("W".repeat(80), "W".repeat(80)), ("  Amen ", "Amen")] {
      id = admin.send(Server.directing.start(Setup(typed, "C5", "C F G")))
      expect admin.send(Server.relays.one(id)).title == saved
    }

    for typed in ["W".repeat(81), "   "] {
      expect admin.send(Server.directing.start(Setup(typed, "C5", "C F G"))) fails e
        and e.message == "Enter a title of up to 80 characters."
    }
  })
}

test "a relay allows up to 16 chords, and one that's listed twice counts once" with scenarios {
  play(() => {
    admin = signed_in("admin")
    sixteen = "C Dm Em F G Am Bdim G7 C7 D7 E7 A7 Cmaj7 Fmaj7 Am7 Dm7"
    for allowed in [Text(sixteen), "{sixteen} C"] {
      id = admin.send(Server.directing.start(Setup("Amen", "C5", allowed)))
      expect admin.send(Server.relays.one(id)).score.piece.limits.chords.size == 16
    }

    expect admin.send(Server.directing.start(Setup("Amen", "C5", "{sixteen} Em7"))) fails e
      and e.message == "Allow 1 to 16 chords."
  })
}

test "a setup whose set chord can't be read, allowed or sung is refused at its beat"
    with scenarios, test_tabs {
  play(() => {
    tab = signed_in("admin").open_tab("/relays/new")
    tab.type("Title", "Amen")
    tab.type("Allowed chords", "C G Dm")
    for (melody, why) in [
      ("C5 C5[F]", "F isn't one of the allowed chords."),
      ("C5 C5[C/D]", "D isn't a note of the chord C."),
      ("C5 C5[]", "“[]” isn't a chord that this app knows."),
      ("C5 C5[C", "“[C” doesn't end with ]."),
      ("C5 D5[C]", "not the set chord. This beat has to be C, and the sopranos' D5 isn't in it."),
    ] {
      tab.type("Melody", melody)
      tab.click("Start the relay")
      expect tab.has_text(css(".field-error"), "Measure 1, beat 2: {why}")
      expect tab.value("Melody") == melody and tab.value("Allowed chords") == "C G Dm"
    }
  })
}

test "a relay starts with set chords that can be sung, however they're spelled" with scenarios {
  play(() => {
    (melody, allowed, shown) =
      each(("C5[C/C] D5[Dm/D]", "C G Dm", "C5[C/C] D5[Dm/D]"), ("F#4[Gb/Bb]", "F#", "F♯4[F♯/A♯]"))
    admin = signed_in("admin")
    id = admin.send(Server.directing.start(Setup("Amen", melody, allowed)))
    expect notation.write_melody(admin.send(Server.relays.one(id)).score.piece) == shown
  })
}

test "a setup that has no way but an awkward leap isn't started" with scenarios {
  play(() => {
    starting = Server.directing.start(Setup("Amen", "C5[F/F] D5[G/B]", "C F G"))
    expect signed_in("admin").send(starting) fails e
      and e.message.starts_with("Measure 1, beat 2: awkward leap. The basses would have no way")
  })
}

test "an earlier relay that's played again gets the rule on awkward leaps" {
  var earlier = read_piece(cadence)
  earlier.limits.no_awkward_leaps = false
  expect read_piece(Setup.of_piece("Again", earlier)).limits.no_awkward_leaps
}

test "each sample tune can be finished" {
  for sample in setups.samples {
    expect refusals.judge(Score { piece: read_piece(sample) }) is none
  }
}

// ## Through the page

test "a director's mistakes are explained, and what they set is what's played"
    with scenarios, test_tabs {
  play(() => {
    tab = signed_in("admin").open_tab("/")
    tab.click("Start a relay")
    tab.click("Start the relay")
    expect tab.is_visible("Enter a title of up to 80 characters.")

    tab.type("Title", "Amen")
    tab.type("Melody", "F4 | H4")
    tab.type("Allowed chords", "F Bb")
    tab.click("Start the relay")
    expect tab.has_text(css(".field-error"), "Measure 2, beat 1: “H4” isn't a note")

    tab.type("Melody", "F4 | G4")
    expect drawn_line(tab, "soprano") == "F4 G4"
    tab.click("Start the relay")
    expect tab.is_visible("Measure 2, beat 1: no allowed chord. None of the chords has G4.")

    tab.type("Melody", "Bb4 | A4")
    tab.type("Lowest tenor note", "50")
    tab.type("Highest bass note", "57")
    tab.type("Widest leap", "Up to a fourth")
    tab.click("Start the relay")
    expect tab.is_visible("Measure 1 of 2 · Altos' turn") and drawn_line(tab, "soprano") == "B♭4 A4"
    expect tab.texts(css(".ranges li"))
      == ["Soprano C4 to G5", "Alto G3 to D5", "Tenor D3 to G4", "Bass E2 to A3"]
    expect tab.is_visible("Leap no more than a fourth.")
  })
}

test "a range of over two octaves is warned of and refused, until it's narrowed"
    with scenarios, test_tabs {
  play(() => {
    admin = signed_in("admin")
    id = admin.send(Server.directing.start(cadence))
    tab = admin.open_tab("/relays/{id}/again")
    tab.type("Highest bass note", "65")
    expect tab.is_visible("E2 to F4") and tab.is_visible("That's over two octaves.")
    tab.click("Start the relay")
    expect tab.is_visible("The basses' range has to run upward, for two octaves at most.")

    tab.type("Highest bass note", "64")
    expect not tab.is_visible("That's over two octaves.")
    tab.click("Start the relay")
    expect tab.texts(css(".ranges .bass")) == ["Bass E2 to E4"]
  })
}

test "a director can start from a sample, and a singer isn't offered the form"
    with scenarios, test_tabs {
  play(() => {
    office = signed_in("admin").open_tab("/relays/new")
    office.click("Use a sample tune")
    office.click("Ode to Joy")
    office.click("Start the relay")

    tab = singer("ann", :alto).open_tab("/")
    expect tab.is_visible("Measure 1 of 8 · Altos' turn") and not tab.is_visible("Start a relay")
    tab.visit("/relays/new")
    expect tab.is_visible("Only a director can start a relay.")
  })
}

test "each switch is off at first, and gives the relay its own rule and no other"
    with scenarios, test_tabs {
  set_time_limit(3m)
  play(() => {
    admin = signed_in("admin")
    tab = admin.open_tab("/relays/new")
    expect switches.all(it => not tab.is_checked(it))
    tab.type("Title", "Amen")
    tab.type("Melody", "E5")
    tab.type("Allowed chords", "C")

    (chosen, meant) = each(
      (switches[..0], Stricter {}),
      (switches[0..1], Stricter { no_parallel_octaves: true }),
      (switches[1..2], Stricter { close_spacing: true }),
      (switches[2..3], Stricter { no_six_fours: true }),
    )
    for label in chosen { tab.click(label) }
    tab.click("Start the relay")
    expect tab.is_visible("The rules")
    expect tab.texts(css(".stricter b")).join(", ") == chosen.join(", ")
    [started] = admin.send(Server.relays.overview(none)).under_way else never
    expect started.score.piece.limits.stricter == meant
  })
}

test "the setup mentions awkward leaps beside the widest leap, and has no switch for them"
    with scenarios, test_tabs {
  play(() => {
    tab = signed_in("admin").open_tab("/relays/new")
    expect tab.texts(css("select + small")) == ["Never a leap of a tritone or a seventh."]
    expect tab.count(css("[role=switch]")) == switches.size
  })
}

test "a sample replaces a director's own melody only if they agree" with scenarios, test_tabs {
  play(() => {
    tab = signed_in("admin").open_tab("/relays/new")
    tab.type("Melody", "Bb4 | A4")
    tab.click("Use a sample tune")
    tab.click("Ode to Joy")
    expect tab.value(css("textarea")) == "Bb4 | A4"

    agrees = each(true, false)
    if agrees { tab.click("Replace") } else { tab.press("escape") }
    expect tab.value("Melody").starts_with(if agrees { "B4 B4 C5 D5" } else { "Bb4 | A4" })
  })
}

test "a relay that's played again has the same melody and limits" with scenarios, test_tabs {
  play(() => {
    admin = signed_in("admin")
    var setup = Setup { ..cadence, widest_leap: :sixth }
    setup.ranges.alto.low = 53
    id = admin.send(Server.directing.start(setup))
    tab = admin.open_tab("/relays/{id}")
    tab.click("More")
    tab.click("Start a new relay from this")
    tab.click("Start the relay")

    [second, first] = admin.send(Server.relays.overview(none)).under_way else never
    expect first.id == id and second.score == first.score and tab.address() == "/relays/{second.id}"
  })
}

test "a director deletes a relay, and a singer who has it open is told" with scenarios, test_tabs {
  play(() => {
    relay = rehearsal(turns_taken: 2)
    (office, tab) =
      (relay.director.open_tab("/relays/{relay.id}"), relay.ben.open_tab("/relays/{relay.id}"))
    expect not tab.is_visible("More")
    office.click("More")
    office.click("Delete this relay")
    expect office.is_visible("It has 2 accepted entries. This can't be undone.")
    office.click("Delete")
    expect office.address() == "/" and not office.is_visible("Cadence")
    expect becomes_true(
      15s,
      () => tab.is_visible("There's no such relay. It may have been deleted."),
    )
  })
}
