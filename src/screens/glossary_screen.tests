// The glossary, and its dialogs.
import test_tabs { css }
import server/scenarios
import ../../share/terms { Description }
import ../glossary
import ../helpers { add_terms, engineer, support }
import ../main { play }

with scenarios, test_tabs

test "an engineer adds states and events, which support can read" {
  play(() => {
    (tab, reader) = (engineer("eve").open_tab("/glossary"), support("sam").open_tab("/glossary"))
    for name in ["Trial", "Active"] {
      tab.click("Add a state")
      tab.type("Name", name)
      tab.click("Add")
    }

    tab.click("Add an event")
    tab.type("Name", "Payment fails")
    tab.type("Meaning", "The bank declines a charge.")
    tab.click("Add")

    reader.reload()
    expect reader.texts(css("#all-states .term-name")) == ["Trial", "Active"]
    expect reader.texts(css("#all-events .term-name")) == ["Payment fails"]
    expect reader.is_visible("The bank declines a charge.") and not reader.is_visible("Add a state")
  })
}

test "an engineer describes, moves and removes a state" {
  play(() => {
    eve = engineer("eve")
    add_terms(eve)
    tab = eve.open_tab("/glossary")
    tab.click("Edit Trial")
    tab.type("Meaning", "Two free weeks.")
    tab.type("Color", "teal")
    tab.click("Save")
    expect tab.is_visible("Two free weeks.") and tab.texts(css(".color-teal")) == ["Trial"]

    tab.focus("Move Trial")
    for key in ["space", "down", "down", "space"] { tab.press(key) }
    tab.click("Edit Active")
    tab.click("Remove")
    tab.reload()
    expect tab.texts(css("#all-states .term-name")) == ["Past due", "Trial", "Canceled"]
  })
}

test "an engineer adds, describes, moves and removes actions, and support can't" {
  play(() => {
    (sam, eve) = (support("sam"), engineer("eve"))
    expect sam.send(Server.glossary.add(:action, "Refund", Description {})) fails e
      and e.kind is :forbidden
    tab = eve.open_tab("/glossary")
    for name in ["Refund", "Late fee", "Send reminder"] {
      tab.click("Add an action")
      tab.type("Name", name)
      tab.click("Add")
    }

    tab.click("Edit Refund")
    tab.type("Meaning", "The money goes back.")
    tab.click("Save")
    tab.focus("Move Refund")
    for key in ["space", "down", "down", "space"] { tab.press(key) }
    tab.click("Edit Late fee")
    tab.click("Remove")

    reader = sam.open_tab("/glossary")
    expect reader.texts(css("#all-actions .term-name")) == ["Send reminder", "Refund"]
    expect reader.is_visible("The money goes back.") and not reader.is_visible("Add an action")
  })
}
