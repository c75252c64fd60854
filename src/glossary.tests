import test_tabs { css }
import server/scenarios { TestClient, anonymous }
import ./account { joined }
import ./main { play }
import ./people { engineer, support }

with scenarios

// Adds the states and events that most scenes use.
pub fn add_terms(author: TestClient) {
  for name in ["Trial", "Active", "Past due", "Canceled"] {
    author.send(Server.glossary.add(:state, name, Description {}))
  }

  for name in ["Pays", "Fails", "Cancels"] {
    author.send(Server.glossary.add(:event, name, Description {}))
  }
}

test "an engineer adds states and events, which support can read" with test_tabs {
  play(() => {
    (tab, reader) = (engineer("eve").open_tab("/"), support("sam").open_tab("/"))
    for name in ["Trial", "Active"] {
      tab.click("Add a state")
      tab.type("Name", name)
      tab.click("Add")
    }

    tab.click("Add an event")
    tab.type("Name", "Payment fails")
    tab.type("Meaning", "The bank declines a charge.")
    tab.click("Add")

    reader.reload()
    expect reader.texts(css("#all-states .term-name")) == ["Trial", "Active"]
    expect reader.texts(css("#all-events .term-name")) == ["Payment fails"]
    expect reader.is_visible("The bank declines a charge.") and not reader.is_visible("Add a state")
  })
}

test "no two terms share a name, whatever its capitals or spacing" {
  play(() => {
    eve = engineer("eve")
    eve.send(Server.glossary.add(:state, " Past  due", Description {}))
    again = Server.glossary.add(each(Kind.state, Kind.event), "past due ", Description {})
    expect eve.send(again) fails e and e.message == "“Past due” is already in the glossary."
  })
}

test "support can't add a term, and someone who hasn't been let in can't read them" {
  play(() => {
    adding = Server.glossary.add(:state, "Trial", Description {})
    expect support("sam").send(adding) fails e and e.kind is :forbidden
    expect joined("mal").send(Server.glossary.list()) fails e and e.kind is :forbidden
    expect anonymous().send(Server.glossary.list()) fails e and e.kind is :signed_out
  })
}
