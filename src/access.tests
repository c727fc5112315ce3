import server/access_test { Customer }
import server/scenarios { anonymous }
import server/two_worlds
import ../share/pitches { notes }
import ../share/scores { nth_turn }
import ./account { joined, signed_in }
import ./choir { singer }
import ./directing
import ./hints
import ./main { play }
import ./people { invited }
import ./rehearsals { answers, cadence, deleting, rehearsal }
import ./turns

// This finds each export by itself, and fails if one lets a singer see or change what's another's,
// or use what's only for directors. What the whole choir shares is listed here.
test "each route keeps users apart" with scenarios {
  set_time_limit(5m)
  access_test.run(play, set_up_users, [
    :shared("/_calls/account/join"),
    :shared("/_calls/reset/*"),
    :shared("/_calls/choir/singers"),
    :shared("/_calls/hints/*"),
    :shared("/_calls/relays/*"),
    :shared("/_calls/turns/*"),
  ])
}

// The test above lets a `:shared` route send anything. The next four play a scene twice, changing
// only a secret, and fail if any route then sends an outsider something different.
test "only the choir can tell what has been written in a relay" with scenarios {
  set_time_limit(5m)
  two_worlds.run(play, worlds => {
    (relay, stranger) = (rehearsal(), joined("mal"))
    _ = worlds.secretly(
      owner: relay.ann,
      outsiders: [copy stranger, anonymous()],
      () => relay.ann.post_call(relay.writing(0, answers[0])),
    )

    for outsider in [stranger, anonymous()] {
      _ = outsider.post_call(relay.writing(0, answers[0]))
      _ = outsider.post_call(Server.hints.ask(relay.id, nth_turn(0), []))
      _ = outsider.post_call(Server.directing.start(cadence))
    }
  })
}

test "only the choir can tell that there's a relay" with scenarios {
  set_time_limit(5m)
  two_worlds.run(play, worlds => {
    // Both worlds start one, or the id that it draws would shift the random session tokens in one.
    relay = rehearsal()
    outsiders = [joined("mal"), anonymous()]
    _ = worlds.secretly(
      owner: relay.director,
      outsiders: outsiders,
      () => relay.director.post_call(deleting(relay.id)),
    )
    for outsider in outsiders {
      _ = outsider.post_call(relay.writing(0, answers[0]))
      _ = outsider.post_call(Server.hints.ask(relay.id, nth_turn(0), []))
      _ = outsider.post_call(deleting(relay.id))
    }
  })
}

test "only directors can tell that someone has been invited, and has no section yet"
    with scenarios {
  set_time_limit(5m)
  two_worlds.run(play, worlds => {
    (admin, tom) = (signed_in("admin"), singer("tom", :tenor))
    outsiders = [tom, joined("mal"), anonymous()]
    _ = worlds.secretly(
      owner: admin,
      outsiders: outsiders,
      () => admin.post_call(Server.people.invite("Ann", "ann@example.com", :singer)),
    )

    for outsider in outsiders { _ = outsider.post_call(Server.directing.start(cadence)) }
  })
}

test "only directors can tell what a member's email address is" with scenarios {
  set_time_limit(5m)
  two_worlds.run(play, worlds => {
    (admin, (bo, _)) = (signed_in("admin"), invited("bo"))
    outsiders = [bo, singer("tom", :tenor), anonymous()]
    _ = worlds.secretly_either(
      owner: admin,
      outsiders: outsiders,
      () => admin.post_call(Server.people.invite("Ann", "ann@example.com", :singer)),
      () => admin.post_call(Server.people.invite("Ann", "amy@example.com", :singer)),
    )

    // Once she has a section, the choir sees her name.
    ann = admin.send(Server.choir.newcomers()).first_where(it => it.name == "Ann") else never
    admin.send(Server.choir.seat(ann.id, :alto))
    for outsider in outsiders { _ = outsider.post_call(Server.directing.start(cadence)) }
  })
}

// List what a lower role may use after `except`, so that a route that's added later is refused too.
const only_for_admins = """
  /_calls/people/* except /_calls/people/list /_calls/people/invite /_calls/people/withdraw
  /_calls/people/set_disabled
  """

const only_for_the_choir = """
  /_calls/* except /_calls/account/* /_calls/reset/* /_calls/session /_calls/sign_out
  /_calls/choir/me /_calls/choir/ask_for
  """

// This is called for each of two users, on one server. If the test can't make an export work, it
// prints a line to add here, and a release waits for that.
fn set_up_users(name: Str) -> Customer {
  (user, signed_out, admin) = (singer(name, :alto), joined("old-{name}"), signed_in("admin"))
  expect signed_out.post("/_calls/sign_out", "").status() == 204
  ((clerk, _), (leaver, leaver_id)) =
    (invited("clerk-{name}", :director), invited("left-{name}", :director))
  relay_id = admin.send(Server.directing.start(cadence))
  waiting_id = admin.send(Server.directing.start(cadence))
  _ = user.send(Server.hints.ask(waiting_id, nth_turn(0), []))
  _ = user.send(Server.turns.write(relay_id, nth_turn(0), notes(answers[0])))

  // Each lower section gets a hint and writes too.
  lower = [singer("tenor-{name}", :tenor), singer("bass-{name}", :bass)]
  for at, writer in lower {
    (turn, answer) = (nth_turn(at + 1), notes(answers[at + 1]))
    _ = writer.send(Server.hints.ask(relay_id, turn, [answer[0], answer[1]]))
    expect writer.send(Server.turns.write(relay_id, turn, answer)) is :accepted
  }

  Customer {
    people: [user, lower[0], lower[1]],
    staff: [copy admin, copy clerk],  // They may see every user's data.
    staff_only: [
      "/_calls/people/*", "/_calls/directing/*", "/_calls/choir/seat", "/_calls/choir/newcomers",
    ],
    refused: [
      (signed_out, "/_calls/choir/me"),
      (joined("new-{name}"), only_for_the_choir),
      (clerk, only_for_admins),
    ],
    leavers: [(leaver, admin.new_call(Server.people.set_disabled(leaver_id, true)))],
  }
}
