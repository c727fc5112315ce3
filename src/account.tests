// Scenes get their users from `joined`, `signed_in` and `join_by_form`, and from people.tests.
import calls { Edit, ExportCall }
import tasks
import test_tabs { BrowserTab, css, open_tab }
import server/scenarios {
  Checkpoint, Reply, TestClient, anonymous, as_user, becomes_true, checkpoint, kill, last_as_reply,
  start, wait,
}
import ../share/setups { Setup }
import ../share/voices { Voice }
import ./choir { Me, singer }
import ./main { play }
import ./people { invited }
import ./rehearsals { rehearsal, rehearsal_of }
import ./relays

// `Server.FILE.NAME(…)` makes the call that the page would. A client's `send` sends it and returns
// the result, or fails as it would on the page. `post_call` returns the whole reply.
pub fn joined(name: Str) -> TestClient {
  if not anyone_may_join { return invited(name).0 }
  since = checkpoint()
  _ = post_join(name, none)
  as_user(name).with_login(post_join(name, mailed_code(name, since)))
}

fn post_join(name: Str, code: Text?) -> Reply {
  anonymous().post_call(Server.account.join(name, "{name}@example.com", "a-password", code))
}

// Returns the code in the newest mail to them, which starts with that or with a link that ends in
// it.
pub fn mailed_code(name: Str, since: Checkpoint) -> Text {
  to_them: Text = "MAIL {name.lower_ascii()}@example.com"
  expect becomes_true(20s, () => not since.outgoing_calls(to_them).is_empty())
  line = copy last_as_reply(since.outgoing_calls(to_them)).body.lines()[0]
  Text(line.cut('#').1 else line)
}

// The settings in `play` add an admin, who is `signed_in("admin")`.
pub fn signed_in(name: Str) -> TestClient {
  signing_in = Server.account.sign_in("{name}@example.com", "a-password")
  as_user(name).with_login(anonymous().post_call(signing_in))
}

pub fn join_by_form(tab: BrowserTab, name: Str) {
  if not anyone_may_join {
    _ = invited(name)
    return sign_in_by_form(tab, name, "a-password")
  }

  tab.click("Create an account")
  tab.type("Email", "{name}@example.com")
  tab.type("Name", name)
  tab.type("Password", "a-password")
  since = checkpoint()
  tab.click("Join")
  tab.type("Code", mailed_code(name, since))
  tab.click("Join")
}

pub fn sign_in_by_form(tab: BrowserTab, name: Str, password: Str) {
  tab.type("Email", "{name}@example.com")
  tab.type("Password", password)
  tab.click("Sign in")
}

test "signing in takes the right password, which its owner can change" with scenarios, test_tabs {
  play(() => {
    (_, tab) = (joined("ann"), open_tab("/"))
    sign_in_by_form(tab, "ann", "a-wrong-one")
    expect tab.is_visible("Those details don't match an account.")
    sign_in_by_form(tab, "ann", "a-password")
    tab.visit("/account")
    tab.type("Current password", "a-password")
    tab.type("New password", "another-password")
    tab.click("Change password")
    expect tab.is_visible("Your password has been changed.")
  })
}

test "nobody joins without the code that was mailed to their address" with scenarios {
  play(() => {
    since = checkpoint()
    _ = post_join("ann", none)
    code = if anyone_may_join { mailed_code("ann", since) } else { "" }
    refusal = if anyone_may_join { "That code is wrong" } else { "You need an invitation" }
    expect post_join("bo", code).contains(refusal)
    expect anonymous().send(Server.account.sign_in("bo@example.com", "a-password")) fails _
  })
}

// ## Changing one's name

pub fn renaming(was: UserName, now: UserName) -> ExportCall<UserName> {
  Server.account.change_name(Edit.of(was, now))
}

// Everyone's name, in the order of their addresses.
fn names() -> List<Text> {
  signed_in("admin").send(Server.people.list()).sorted_by(it => it.email).map(it => it.name)
}

test "a newcomer may take a name that's in use, and learns nothing by it" with scenarios {
  play(() => {
    (relay, mal) = (rehearsal(), joined("mal"))
    mal.send(Server.choir.ask_for(:bass))
    name: UserName = each("ann", "unused")
    expect mal.send(renaming("mal", name)) == name
    expect mal.send(Server.choir.me())
      == Me { name, section: none, asked_for: :bass, is_director: false }
    expect mal.send(Server.relays.one(relay.id)) fails e and e.kind is :forbidden
    expect mal.send(Server.relays.overview(none)) fails e and e.kind is :forbidden
    expect mal.send(Server.choir.singers()) fails e and e.kind is :forbidden

    waiting = relay.director.send(Server.choir.newcomers()).filter(it => not it.is_director)
    expect waiting.map(it => (it.name, it.email, it.asked_for))
      == [(Text(name), "mal@example.com", some(Voice.bass))]
    expect names() == ["Admin", "ann", "ben", name, "tom"]
  })
}

test "a visitor can't change a name" with scenarios {
  play(() => {
    _ = joined("ann")
    expect anonymous().send(renaming(each("ann", "Admin"), "Mal")) fails e and e.kind is :signed_out
    expect names() == ["Admin", "ann"]
  })
}

test "naming someone else as who you were changes nobody's name" with scenarios {
  play(() => {
    (_, mal) = (joined("ann"), joined("mal"))
    expect each(mal, signed_in("admin")).send(renaming("ann", "Fool")) fails e
      and e.code == "changed_elsewhere"
    expect names() == ["Admin", "ann", "mal"]
  })
}

test "people who change their names at once each get their own, even with one name between them"
    with scenarios {
  play(() => {
    people = [singer("ann", :alto), singer("bo", :alto), joined("cy")]
    _ = people[1].send(renaming("bo", "ann"))
    changes = [renaming("ann", "Anna"), renaming("ann", "Bo"), renaming("cy", "Cyril")]
    simulate(only: [], () => {
      _ = tasks.map_index(3, i => people[i].post_call(changes[i]))
      expect names() == ["Admin", "Anna", "Bo", "Cyril"]
    })
  })
}

fn rename_by_form(tab: BrowserTab, name: Str) {
  tab.type("Name", name)
  tab.click("Change name")
}

test "a new name shows on earlier turns and in the choir, and all else stays"
    with scenarios, test_tabs {
  play(() => {
    relay = rehearsal_of(Setup("Close", "C5 G4 G4 | A4 C5", "Cmaj7 Fmaj7 C F"), [])
    admin = relay.director
    admin.send(Server.choir.seat(admin.send(Server.choir.newcomers())[0].id, :alto))
    expect admin.send(relay.writing(0, "B4 E4 E4")) is :accepted
    (watching, own) = (relay.tom.open_tab("/relays/{relay.id}"), admin.open_tab("/"))
    authors = css(".turn-log td:nth-child(2)")
    expect watching.texts(authors) == ["Admin"]

    own.click("Your account")
    expect own.value("Name") == "Admin"
    rename_by_form(own, "Maestro")
    expect own.is_visible("Your name has been changed.") and own.value("Name") == "Maestro"
    expect own.has_text(css(".account-link"), "Maestro")
    expect becomes_true(15s, () => watching.texts(authors) == ["Maestro"])

    kill()
    start([])
    tab = relay.tom.open_tab("/relays/{relay.id}")
    expect tab.texts(authors) == ["Maestro"] and tab.is_visible("Measure 1 of 2 · Tenors' turn")
    expect tab.texts(css(".scoreboard dd b")) == ["3", "0", "0"] and relay.entries() == ["B4 E4 E4"]
    tab.click("Choir")
    expect tab.texts(css(".alto .name")) == ["ann", "Maestro"]
    expect admin.send(Server.account.is_admin()) and names() == ["Maestro", "ann", "ben", "tom"]
    expect relay.ann.send(relay.writing(0, "B4 E4 E4")) fails e
      and e.message.starts_with("Maestro has already written")
  })
}

const name_refusal = "Enter a name of up to 100 characters."

test "a blank or overlong name is refused, and one of 100 letters is accepted"
    with scenarios, test_tabs {
  play(() => {
    tab = each(singer("ann", :alto), joined("amy")).open_tab("/account")
    (before, own) = (names(), tab.value("Name"))
    for bad in [" ".repeat(3), "a".repeat(101)] {
      rename_by_form(tab, bad)
      expect tab.is_visible(name_refusal) and not tab.is_visible("Your name has been changed.")
      tab.reload()
      expect tab.value("Name") == own and names() == before
    }

    longest = "é".repeat(100)
    rename_by_form(tab, longest)
    expect names() == before.map(name => if name == own { longest } else { name })
  })
}

test "the server refuses a bad name too, whatever the page does" with scenarios {
  play(() => {
    ann = joined("ann")
    for bad in [Text(""), " ".repeat(3), "a".repeat(101)] {
      reply =
        ann.post("/_calls/account/change_name", `{"change":{"was":"ann","now":"` + bad + `"}}`)
      expect reply.contains(name_refusal) and names() == ["Admin", "ann"]
    }
  })
}

test "a name is changed once, whatever the network does, and can be changed again"
    with scenarios, test_tabs {
  play(() => {
    tab = joined("ann").open_tab("/account")
    tab.set_network(each(:lost_request(1), :lost_reply(1), :repeat(5s)), only: "change_name")
    for name in ["Anna", "Annie"] {
      rename_by_form(tab, name)
      expect becomes_true(45s, () => tab.is_visible("Your name has been changed."))
    }

    wait(45s)
    expect names() == ["Admin", "Annie"] and tab.value("Name") == "Annie"
  })
}
