import test_tabs { BrowserTab, css }
import server/scenarios
import ./cases
import ./helpers { details_of, engineer, expecting, support, with_example, write_case }
import ./main { play }

with scenarios, test_tabs

fn column(tab: BrowserTab, number: Int) -> List<Text> {
  tab.texts(css("tbody td:nth-child({number})"))
}

test "the list puts unsettled cases first, beside what the rules say" {
  play(() => {
    _ = with_example()
    tab = support("sam").open_tab("/cases")
    expect tab.texts(css("tbody a"))[..3] == [
      "Asks for a break while behind",
      "Pays after being canceled",
      "Cancels, then thinks again",
    ]
    expect column(tab, 2) == ["Stops early", "Disagrees", "Agrees", "Agrees", "Agrees", "Agrees"]
    expect column(tab, 3) == ["Paused", "Active", "Active", "Active", "Canceled", "Active"]
    expect column(tab, 4) == ["No rule", "Canceled", "Active", "Active", "Canceled", "Active"]

    tab.visit("/cases?search=retries")
    expect tab.texts(css("tbody a")) == ["Pays after being canceled", "Never updates their card"]
  })
}

test "an empty list says so" {
  play(() => {
    expect support("sam").open_tab("/cases").is_visible("Nobody has saved a case yet.")
  })
}

test "a case that disagrees is drawn ending in another lane than the one that it expects" {
  play(() => {
    tab = with_example().open_tab("/cases")
    tab.click("Pays after being canceled")
    expect tab.texts(css(".finding p"))
      == ["Customers are told Active, but the rules end in Canceled."]
    expect tab.texts(css(".steps .move")) == [
      "Active → Past due Send reminder",
      "Past due → Canceled",
      "stays Canceled Take payment Refund",
    ]

    expect tab.texts(css(".steps small")) == [
      "We retry after 1, 3, 7 and 14 days.",
      "The open invoice is written off.",
      "The payment is refunded.",
    ]

    // The lanes' middles are at 20, 60 and 100.
    expect tab.texts(css(".lanes .state")) == ["Active", "Past due", "Canceled"]
    expect tab.attribute(css("path.current"), "d")
      == "M0 20 C55 20 45 60 100 60 C155 60 145 100 200 100 C255 100 245 100 300 100"
    expect place_of(tab, ".target") == "left: 100%; top: 20px;"
    expect place_of(tab, ".dot:last-child") == "left: 100%; top: 100px;"
  })
}

fn place_of(tab: BrowserTab, selector: Str) -> Text {
  tab.attribute(css(selector), "style") else ""
}

test "a case that stops is drawn up to the missing rule, and no further" {
  play(() => {
    tab = with_example().open_tab("/cases")
    tab.click("Asks for a break while behind")
    expect tab.has_text(css(".finding"), "but there's no rule for “Customer pauses” in Past due.")
    expect tab.texts(css(".lanes .state")) == ["Active", "Past due", "Paused"]
    expect tab.attribute(css("path.current"), "d") == "M0 20 C55 20 45 60 100 60 h50"
    expect place_of(tab, ".stop") == "left: 50%; top: 60px;" and tab.count(css(".dot")) == 2
    expect tab.texts(css(".unreached")) == ["Period ends"]
    expect tab.count(css(".steps li")) == 3
      and tab.has_text(css(".steps li:last-child"), "Not reached")
  })
}

fn route(tab: BrowserTab) -> Text { tab.attribute(css(".chart"), "aria-label") else "" }

test "support sees a case's path while writing it, and can save one that disagrees" {
  play(() => {
    _ = with_example()
    tab = support("sam").open_tab("/cases")
    tab.click("New case")
    write_case(
      tab,
      "Second thoughts",
      "Active",
      ["Period ends", "Payment fails", "Customer cancels"],
      "Leaving",
    )
    expect route(tab) == "Active → Active → Past due → Canceled" and tab.is_visible("Disagrees")
    tab.click("Remove event 2")
    expect route(tab) == "Active → Active → Leaving" and tab.is_visible("Agrees")

    tab.focus(css(".events-field li:last-child button:not(.ghost)"))
    for key in ["space", "up", "space"] { tab.press(key) }
    expect tab.texts(css(".entry")) == ["1. Customer cancels", "2. Period ends"]
    tab.click("Save case")
    expect tab.texts(css("h1")) == ["Second thoughts"] and tab.is_visible("A case by sam")
    expect route(tab) == "Active → Leaving → Canceled" and tab.is_visible("Disagrees")
  })
}

test "a case with no events is refused, and what was typed stays" {
  play(() => {
    tab = with_example().open_tab("/cases/new")
    write_case(tab, "Nothing happens", "Active", [], "Active")
    tab.click("Save case")
    expect tab.has_text(css("form"), "Give the case from 1 to 40 events.")
    expect tab.value("Title") == "Nothing happens"
  })
}

test "a case is saved once, whatever the network does" {
  play(() => {
    admin = with_example()
    tab = admin.open_tab("/cases/new")
    write_case(tab, "Renews", "Active", ["Period ends"], "Active")
    tab.set_network(each(:lost_request(1), :lost_reply(1), :repeat(5s)))
    tab.click("Save case")
    scenarios.wait(45s)
    expect admin.send(Server.cases.list()).count(case => case.details.title == "Renews") == 1
  })
}

test "only its author is offered Edit and Delete for a case" {
  play(() => {
    tab = with_example().open_tab("/cases")
    tab.click("Pays after being canceled")
    other = engineer("eve").open_tab(tab.address())
    expect not other.is_visible("Edit") and not other.is_visible("Delete")
    other.visit("{tab.address()}/edit")
    expect other.is_visible("Only Admin can change this case.")

    tab.click("Edit")
    tab.type("We tell them it ends in", "Canceled")
    tab.click("Save case")
    expect tab.is_visible("Agrees")
    tab.click("Delete")
    expect tab.has_text(css("dialog"), "A record of it and its discussion stays")
    tab.click("Delete case")
    expect tab.address() == "/cases" and tab.count(css("tbody a")) == 5
  })
}

test "an event can be moved past several others" {
  play(() => {
    tab = with_example().open_tab("/cases/new")
    write_case(
      tab,
      "Moves",
      "Active",
      ["Period ends", "Payment fails", "Customer cancels"],
      "Active",
    )
    tab.focus("Move Period ends")
    for key in ["space", "down", "down", "space"] { tab.press(key) }
    expect tab.texts(css(".entry")) == ["1. Payment fails", "2. Customer cancels", "3. Period ends"]
  })
}

test "unsaved edits to a case outlast a look at another screen, and a reload" {
  play(() => {
    tab = with_example().open_tab("/cases")
    tab.click("Never updates their card")
    tab.click("Edit")
    tab.click("Remove event 2")
    tab.click("Add Customer cancels")
    tab.type("We tell them it ends in", "Leaving")
    if each(true, false) {
      tab.click("Glossary")
      tab.back()
    } else {
      tab.reload()
    }

    expect tab.texts(css(".entry")) == ["1. Payment fails", "2. Customer cancels"]
    tab.click("Save case")
    expect tab.texts(css(".finding p"))
      == ["Customers are told Leaving, but the rules end in Canceled."]

    // Once they're saved or canceled, they don't come back.
    tab.click("Edit")
    expect not tab.is_visible("Discard")
    tab.click("Add Period ends")
    tab.click("Cancel")
    tab.click("Edit")
    expect tab.texts(css(".entry")) == ["1. Payment fails", "2. Customer cancels"]
  })
}

test "a kept edit doesn't undo what was saved from another device meanwhile" {
  play(() => {
    admin = with_example()
    case = copy admin.send(Server.cases.list())[1]
    tab = admin.open_tab("/cases/{case.id}/edit")
    tab.click("Add Period ends")
    tab.click("Glossary")
    _ = admin.send(Server.cases.update(case.id, expecting(case.details, "Paused")))
    tab.back()
    tab.click("Save case")
    script = details_of(admin, case.id).script
    expect script.events.size == 3 and script.expected == "Paused"
  })
}

test "a double click on Remove takes one event, even if the next is the same" {
  play(() => {
    tab = with_example().open_tab("/cases")
    tab.click("Card expires, then is replaced")
    tab.click("Edit")
    tab.double_click("Remove event 1")
    expect tab.texts(css(".entry")) == ["1. Payment fails", "2. Payment succeeds"]
  })
}
