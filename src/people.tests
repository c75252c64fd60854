import test_tabs
import server/scenarios { anonymous, becomes_true, checkpoint }
import ./helpers { id_of, invited, joined, mailed_code, signed_in }
import ./main { play }
import ./reset

test "an admin invites another, demotes them, and disables them" with scenarios, test_tabs {
  play(() => {
    (office, since) = (signed_in("admin").open_tab("/account"), checkpoint())
    office.click("People")
    office.type("Their name", "ann")
    office.type("Their email", "ann@example.com")
    office.type("Their role", "admin")
    office.click("Invite")
    anonymous().send(Server.reset.set_password(mailed_code("ann", since), "a-password"))

    ann = signed_in("ann")
    expect ann.send(Server.people.list()).size == 2
    office.click("Role of ann@example.com")
    office.click("Engineer")
    expect ann.send(Server.people.list()) fails e and e.kind is :forbidden
    office.click("Disable ann@example.com")
    expect ann.send(Server.people.list()) fails e and e.kind is :signed_out
  })
}

test "someone who joins sees nothing until an admin lets them in" with scenarios, test_tabs {
  play(() => {
    tab = joined("ann").open_tab("/")
    expect tab.is_visible("You've joined. Now ask an admin to let you in.")
    office = signed_in("admin").open_tab("/people")
    office.click("Role of ann@example.com")
    office.click("Support")
    expect becomes_true(15s, () => tab.is_visible("Glossary"))
    expect not tab.is_visible("People")
  })
}

test "only an admin can invite someone, give a role or disable an account" with scenarios {
  play(() => {
    (ann, _) = invited("ann", each(Role.support, Role.engineer))
    inviting = Server.people.invite("cy", "cy@example.com", :support)
    expect ann.send(inviting) fails e and e.kind is :forbidden
    for person in signed_in("admin").send(Server.people.list()) {
      expect ann.send(Server.people.set_role(person.id, :admin)) fails e and e.kind is :forbidden
      expect ann.send(Server.people.set_disabled(person.id, true)) fails e and e.kind is :forbidden
    }
  })
}

test "an admin can disable another, even the first, but not themselves" with scenarios {
  play(() => {
    ((ann, ann_id), first) = (invited("ann", :admin), signed_in("admin"))
    ann.send(Server.people.set_disabled(id_of(ann, "admin"), true))
    expect first.send(Server.people.list()) fails e and e.kind is :signed_out
    expect ann.send(Server.people.set_disabled(ann_id, true)) fails e and e.kind is :forbidden
  })
}
