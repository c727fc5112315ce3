import server/scenarios { anonymous }
import ../share/pieces { Range, usual_ranges }
import ./account { joined, signed_in }
import ./choir { singer }
import ./main { play }
import ./people { invited }
import ./relays

pub const cadence = Setup {
  title: "Cadence",
  melody: "C5 C5 D5 | E5 D5 C5",
  chords: "C F G",
  ranges: usual_ranges,
  widest_leap: :fifth,
}

test "a director starts a relay, which only the choir can see" with scenarios {
  play(() => {
    (dee, _) = invited("dee", :director)
    opening = Server.relays.one(dee.send(Server.directing.start(cadence)))
    relay = singer("sue", :soprano).send(opening)
    expect relay.title == "Cadence" and notation.write_melody(relay.score.piece) == cadence.melody
    expect joined("mal").send(opening) fails e and e.kind is :forbidden
    expect anonymous().send(opening) fails e and e.kind is :signed_out
  })
}

test "a singer can't start or delete a relay" with scenarios {
  play(() => {
    (admin, ann) = (signed_in("admin"), singer("ann", :alto))
    expect ann.send(Server.directing.start(cadence)) fails e and e.kind is :forbidden

    id = admin.send(Server.directing.start(cadence))
    deleting = Server.directing.delete(Seen.of(Progress { id, entry_count: 0 }))
    expect ann.send(deleting) fails e and e.kind is :forbidden
    admin.send(deleting)
    expect ann.send(Server.relays.one(id)) fails e and e.kind is :not_found
  })
}

test "a relay that nobody could finish isn't started" with scenarios {
  play(() => {
    // With these two held on C, the basses would have to sing both E and G.
    var setup = copy cadence
    setup.ranges.alto = Range { low: 60, high: 60 }
    setup.ranges.tenor = Range { low: 60, high: 60 }
    expect signed_in("admin").send(Server.directing.start(setup)) fails e
      and e.message.starts_with("Measure 1, beat 1: no allowed chord.")
  })
}

test "a range has to run upward, for two octaves at most" {
  var setup = copy cadence
  setup.ranges.bass = Range { low: 40, high: 64 }
  expect read_piece(setup).limits.ranges == setup.ranges
  setup.ranges.bass.high = each(39, 65)
  expect read_piece(setup) fails e and e.message.starts_with("The basses' range has to run upward")
}
