// The admins' list of people.
import test_tabs
import server/scenarios { anonymous, becomes_true, checkpoint }
import ../helpers { joined, mailed_code, signed_in }
import ../main { play }
import ../people
import ../reset

with scenarios, test_tabs

test "an admin invites another, demotes them, and disables them" {
  play(() => {
    (office, since) = (signed_in("admin").open_tab("/account"), checkpoint())
    office.click("People")
    office.type("Their name", "ann")
    office.type("Their email", "ann@example.com")
    office.type("Their role", "admin")
    office.click("Invite")
    anonymous().send(Server.reset.set_password(mailed_code("ann", since), "a-password"))

    ann = signed_in("ann")
    expect ann.send(Server.people.list()).size == 2
    office.click("Role of ann@example.com")
    office.click("Engineer")
    expect ann.send(Server.people.list()) fails e and e.kind is :forbidden
    office.click("Disable ann@example.com")
    expect ann.send(Server.people.list()) fails e and e.kind is :signed_out
  })
}

test "someone who joins sees nothing until an admin lets them in" {
  play(() => {
    tab = joined("ann").open_tab("/")
    expect tab.is_visible("You've joined. Now ask an admin to let you in.")
    office = signed_in("admin").open_tab("/people")
    office.click("Role of ann@example.com")
    office.click("Support")
    expect becomes_true(15s, () => tab.is_visible("Glossary"))
    expect not tab.is_visible("People")
  })
}
