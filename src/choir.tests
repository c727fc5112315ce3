import test_tabs
import server/scenarios { TestClient }
import ./account { signed_in }
import ./main { play }
import ./people { invited }

// Returns someone whom the admin has put in a section.
pub fn singer(name: Str, section: Voice) -> TestClient {
  (client, id) = invited(name)
  signed_in("admin").send(Server.choir.seat(id, section))
  client
}

test "a singer is shown the section that a director gave them" with scenarios, test_tabs {
  play(() => {
    expect singer("ann", :tenor).open_tab("/").is_visible("You sing with the tenors.")
  })
}

test "a singer can't choose their own section" with scenarios {
  play(() => {
    (ann, id) = invited("ann")
    expect ann.send(Server.choir.seat(id, :alto)) fails e and e.kind is :forbidden
    expect ann.send(Server.choir.me()).section is none
  })
}
