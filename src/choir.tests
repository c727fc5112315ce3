import test_tabs { css }
import server/scenarios { TestClient, becomes_true }
import ./account { joined, signed_in }
import ./main { play }
import ./people { invited }

// Returns someone whom the admin has put in a section.
pub fn singer(name: Str, section: Voice) -> TestClient {
  (client, id) = invited(name)
  signed_in("admin").send(Server.choir.seat(id, section))
  client
}

test "a singer is shown the section that a director gave them" with scenarios, test_tabs {
  play(() => {
    expect singer("ann", :tenor).open_tab("/").is_visible("You sing with the tenors.")
  })
}

test "a singer can't choose their own section" with scenarios {
  play(() => {
    (ann, id) = invited("ann")
    expect ann.send(Server.choir.seat(id, :alto)) fails e and e.kind is :forbidden
    expect ann.send(Server.choir.me()).section is none
  })
}

test "a newcomer asks for a section, and is let in by a director" with scenarios, test_tabs {
  play(() => {
    ann = joined("ann")
    tab = ann.open_tab("/")
    tab.click("Alto")
    expect tab.attribute("Alto", "aria-pressed") == "true" and not tab.is_visible("Choir")
    expect ann.send(Server.choir.singers()) fails e and e.kind is :forbidden

    office = signed_in("admin").open_tab("/choir")
    expect office.texts(css(".newcomers .badge")) == ["Director", "Sings alto"]
    office.click("Put ann@example.com in the altos")
    expect office.texts(css(".alto .name")) == ["ann"]
    expect office.texts(css(".newcomers small")) == ["admin@example.com"]
    expect becomes_true(15s, () => tab.is_visible("You sing with the altos."))
  })
}

test "a director moves a singer, and takes them out of the choir" with scenarios, test_tabs {
  play(() => {
    (tom, _) = (singer("tom", :tenor), singer("ben", :bass))
    office = signed_in("admin").open_tab("/choir")
    office.click("Move tom")
    office.click("Move to the basses")
    expect office.texts(css(".bass .name")) == ["ben", "tom"]
    expect office.has_text(css("section.tenor"), "Nobody yet")

    office.click("Move tom")
    office.click("Take out of the basses")
    expect tom.send(Server.choir.singers()) fails e and e.kind is :forbidden
  })
}

test "a singer sees the sections, but not who is waiting" with scenarios, test_tabs {
  play(() => {
    (ann, _) = (singer("ann", :alto), joined("mal"))
    tab = ann.open_tab("/choir")
    expect tab.texts(css(".name")) == ["ann"] and not tab.is_visible("Move ann")
    expect ann.send(Server.choir.newcomers()) fails e and e.kind is :forbidden
  })
}

test "a withdrawn invitation leaves no seat behind" with scenarios {
  play(() => {
    admin = signed_in("admin")
    admin.send(Server.people.invite("Cy", "cy@example.com", :singer))
    cy = admin.send(Server.choir.newcomers()).first_where(it => it.name == "Cy") else never
    admin.send(Server.choir.seat(cy.id, :bass))
    admin.send(Server.people.withdraw(cy.id))
    expect admin.send(Server.choir.singers()).is_empty()
    expect admin.send(Server.choir.seat(cy.id, :bass)) fails e and e.kind is :not_found
  })
}

test "a director is told who is waiting, and which sections are empty" with scenarios, test_tabs {
  play(() => {
    _ = (singer("tom", :tenor), joined("ann"))
    office = signed_in("admin").open_tab("/")
    expect office.has_text(
      css(".alert"),
      "1 singer is waiting for a section. The altos and basses have nobody",
    )

    office.click("Arrange the choir")
    office.click("Put ann@example.com in the altos")
    office.click("Put admin@example.com in the basses")
    office.click("Relays")
    expect office.is_visible("You sing with the basses.") and office.count(css(".alert")) == 0
  })
}

test "someone whose account is disabled is no longer in a section" with scenarios {
  play(() => {
    (admin, (_, id)) = (signed_in("admin"), invited("ann"))
    admin.send(Server.choir.seat(id, :alto))
    admin.send(Server.people.set_disabled(id, true))
    expect admin.send(Server.choir.singers()).is_empty()
  })
}

test "a director's stale page can't give a section to a disabled account" with scenarios {
  play(() => {
    (admin, (dee, _), (_, id)) = (signed_in("admin"), invited("dee", :director), invited("ann"))
    admin.send(Server.people.set_disabled(id, true))
    expect dee.send(Server.choir.seat(id, :alto)) fails e
      and e.message == "That person's account has been disabled."
    expect dee.send(Server.choir.singers()).is_empty()

    admin.send(Server.people.set_disabled(id, false))
    dee.send(Server.choir.seat(id, :alto))
    expect signed_in("ann").send(Server.choir.me()).section == :alto
  })
}
