// The form for a new case, or for editing one.
import test_tabs { BrowserTab, css }
import server/scenarios { wait }
import ../../share/terms { Description }
import ../cases
import ../glossary
import ../helpers {
  add_terms, case_of, details_of, engineer, expecting, promise, promising, rewrite, route, support,
  two_failures, with_example, write_case,
}
import ../main { play }

with scenarios, test_tabs

// ## Writing a case

test "support sees a case's path while writing it, and can save one that disagrees" {
  play(() => {
    _ = with_example()
    tab = support("sam").open_tab("/cases")
    tab.click("New case")
    write_case(
      tab,
      "Second thoughts",
      "Active",
      ["Period ends", "Payment fails", "Customer cancels"],
      "Leaving",
    )
    expect route(tab) == "Active → Active → Past due → Canceled" and tab.is_visible("Disagrees")
    tab.click("Remove event 2")
    expect route(tab) == "Active → Active → Leaving" and tab.is_visible("Agrees")

    tab.focus(css(".events-field li:last-child button:not(.ghost)"))
    for key in ["space", "up", "space"] { tab.press(key) }
    expect tab.texts(css(".entry")) == ["1. Customer cancels", "2. Period ends"]
    tab.click("Save case")
    expect tab.texts(css("h1")) == ["Second thoughts"] and tab.is_visible("A case by sam")
    expect route(tab) == "Active → Leaving → Canceled" and tab.is_visible("Disagrees")
  })
}

test "the editor shows a case's totals as it's written" {
  play(() => {
    tab = with_example().open_tab("/cases/new")
    write_case(tab, "Pays twice", "Trial", ["Payment succeeds", "Payment succeeds"], "Active")
    expect tab.texts(css(".totals li")) == ["Take payment 2"]
    for event in ["Retries run out", "Payment succeeds"] { tab.click("Add {event}") }
    expect tab.texts(css(".totals li")) == ["Take payment 2 so far"]
  })
}

test "a case with no events is refused, and what was typed stays" {
  play(() => {
    tab = with_example().open_tab("/cases/new")
    write_case(tab, "Nothing happens", "Active", [], "Active")
    tab.click("Save case")
    expect tab.has_text(css("form"), "Give the case from 1 to 40 events.")
    expect tab.value("Title") == "Nothing happens"
  })
}

test "a case is saved once, whatever the network does" {
  play(() => {
    admin = with_example()
    tab = admin.open_tab("/cases/new")
    write_case(tab, "Renews", "Active", ["Period ends"], "Active")
    tab.set_network(each(:lost_request(1), :lost_reply(1), :repeat(5s)))
    tab.click("Save case")
    scenarios.wait(45s)
    expect admin.send(Server.cases.list()).count(case => case.details.title == "Renews") == 1
  })
}

test "an event can be moved past several others" {
  play(() => {
    tab = with_example().open_tab("/cases/new")
    write_case(
      tab,
      "Moves",
      "Active",
      ["Period ends", "Payment fails", "Customer cancels"],
      "Active",
    )
    tab.focus("Move Period ends")
    for key in ["space", "down", "down", "space"] { tab.press(key) }
    expect tab.texts(css(".entry")) == ["1. Payment fails", "2. Customer cancels", "3. Period ends"]
  })
}

test "a double click on Remove takes one event, even if the next is the same" {
  play(() => {
    tab = with_example().open_tab("/cases")
    tab.click("Card expires, then is replaced")
    tab.click("Edit")
    tab.double_click("Remove event 1")
    expect tab.texts(css(".entry")) == ["1. Payment fails", "2. Payment succeeds"]
  })
}

// ## Promises

fn promise_exactly(tab: BrowserTab, action: Str, times: Str) {
  tab.click("Promise {action}")
  tab.type("How often: {action}", "exactly")
  tab.type("Times: {action}", times)
}

test "support makes promises in the editor, and sees the verdict on them before saving" {
  play(() => {
    (_, sam) = (with_example(), support("sam"))
    tab = sam.open_tab("/cases/new")
    write_case(tab, "Two failures", "Active", ["Payment fails", "Payment fails"], "Past due")
    promise_exactly(tab, "Send reminder", "41")
    expect tab.is_disabled("Promise Send reminder") and tab.count(css(".finding")) == 0
    tab.click("Save case")
    expect tab.has_text(css("form"), "Enter a whole number from 0 to 40.")

    tab.type("Times: Send reminder", "1")
    promise_exactly(tab, "Refund", "0")
    tab.click("Promise Take payment")
    expect tab.texts(css(".promise .action")) == ["Take payment", "Refund", "Send reminder"]
    expect tab.is_visible("Disagrees")
      and tab.texts(css(".unkept li")) == [
        "Unkept: Take payment at least once, but the total is 0.",
        "Unkept: Send reminder exactly once, but the total is 2.",
      ]

    tab.click("Drop the promise of Take payment")
    tab.click("Save case")
    expect tab.texts(css(".totals li"))
      == ["Refund 0 (promised: never)", "Send reminder 2 (promised: exactly once)"]
    expect sam.send(Server.cases.list())[6].details == two_failures()
  })
}

test "a promise that's made in two editors at once is saved once" {
  play(() => {
    (_, sam) = (with_example(), support("sam"))
    id = sam.send(Server.cases.add(two_failures()))
    tab = sam.open_tab("/cases/{id}/edit")
    tab.click("Promise Take payment")
    wanted = promising(
      two_failures(),
      two_failures().script.promises + [promise("Take payment", :at_least_once)],
    )
    rewrite(sam, id, wanted)
    scenarios.wait(5s)
    expect tab.texts(css(".promise .action")) == ["Take payment", "Refund", "Send reminder"]
    tab.click("Save case")
    expect details_of(sam, id) == wanted
  })
}

// ## Unsaved drafts

test "unsaved edits to a case outlast a look at another screen, and a reload" {
  play(() => {
    tab = with_example().open_tab("/cases")
    tab.click("Never updates their card")
    tab.click("Edit")
    tab.click("Remove event 2")
    tab.click("Add Customer cancels")
    tab.type("We tell them it ends in", "Leaving")
    if each(true, false) {
      tab.click("Glossary")
      tab.back()
    } else {
      tab.reload()
    }

    expect tab.texts(css(".entry")) == ["1. Payment fails", "2. Customer cancels"]
    tab.click("Save case")
    expect tab.texts(css(".finding p"))
      == ["Customers are told Leaving, but the rules end in Canceled."]

    // Once they're saved or canceled, they don't come back.
    tab.click("Edit")
    expect not tab.is_visible("Discard")
    tab.click("Add Period ends")
    tab.click("Cancel")
    tab.click("Edit")
    expect tab.texts(css(".entry")) == ["1. Payment fails", "2. Customer cancels"]
  })
}

test "a new case and an edited one have their own drafts, and Cancel discards just one" {
  play(() => {
    (_, sam) = (with_example(), support("sam"))
    id = sam.send(Server.cases.add(case_of("Lapses", "Trial", ["Period ends"], "Canceled")))
    tab = sam.open_tab("/cases/new")
    tab.type("Title", "Half written")
    tab.click("Add Payment fails")

    for label in ["Cases", "Lapses", "Edit"] { tab.click(label) }
    expect tab.value("Title") == "Lapses"
    for label in ["Add Payment succeeds", "Cancel"] { tab.click(label) }
    expect tab.address() == "/cases/{id}" and tab.texts(css(".steps a")) == ["Period ends"]

    for label in ["Cases", "New case"] { tab.click(label) }
    expect tab.value("Title") == "Half written" and tab.texts(css(".entry")) == ["1. Payment fails"]
    tab.click("Cancel")
    expect tab.address() == "/cases"
    tab.click("New case")
    expect tab.value("Title") == "" and tab.count(css(".entry")) == 0
  })
}

test "a kept edit doesn't undo what was saved from another device meanwhile" {
  play(() => {
    admin = with_example()
    case = copy admin.send(Server.cases.list())[1]
    tab = admin.open_tab("/cases/{case.id}/edit")
    tab.click("Add Period ends")
    tab.click("Glossary")
    _ = admin.send(Server.cases.update(case.id, expecting(case.details, "Paused")))
    tab.back()
    tab.click("Save case")
    script = details_of(admin, case.id).script
    expect script.events.size == 3 and script.expected == "Paused"
  })
}

test "an unsaved draft keeps its promises through a look at another screen, and a reload" {
  play(() => {
    (_, sam) = (with_example(), support("sam"))
    tab = sam.open_tab("/cases/new")
    if each(true, false) {
      write_case(tab, "Two failures", "Active", ["Payment fails", "Payment fails"], "Past due")
      promise_exactly(tab, "Send reminder", "2")
    } else {
      tab.visit("/cases/{sam.send(Server.cases.add(two_failures()))}/edit")
      tab.click("Drop the promise of Refund")
      tab.type("Times: Send reminder", "2")
    }

    tab.click("Promise Take payment")
    if each(true, false) {
      tab.click("Glossary")
      tab.back()
    } else {
      tab.reload()
    }

    tab.click("Save case")
    expect sam.send(Server.cases.list())[6].details == promising(two_failures(), [
      promise("Send reminder", :exactly(2)), promise("Take payment", :at_least_once),
    ])
  })
}

test "a draft's promise can be dropped after its action has left the glossary" {
  play(() => {
    admin = with_example()
    admin.send(Server.glossary.add(:action, "Late fee", Description {}))
    tab = admin.open_tab("/cases/new")
    write_case(tab, "Renews", "Active", ["Period ends"], "Active")
    tab.click("Promise Late fee")
    admin.send(Server.glossary.remove("Late fee"))
    tab.reload()
    tab.click("Save case")
    expect tab.has_text(css("form"), "no longer in the glossary")
    tab.click("Drop the promise of Late fee")
    tab.click("Save case")
    expect tab.texts(css("h1")) == ["Renews"]
  })
}

// ## Generated presses, whose events are compared with a plain list

// With only two events, most lists repeat one.
const events: List<Text> = ["Pays", "Fails"]

type Event = Int where 0 <= it < 2
type Position = Int where 0 <= it < 4
type Press = click | double_click | enter

type Step = add(Event) | remove(Position, Press) | look_away | reload

type Steps = List<Step> where it.size <= 8

// The last event is never removed, so that the case can still be saved.
fn perform(step: Step, tab: BrowserTab, edit wanted: List<Text>) {
  match step {
    :add(event) => {
      tab.click("Add {events[event]}")
      wanted.push(events[event])
    }
    :remove(position, press) => if position < wanted.size - 1 {
      button: Text = "Remove event {position + 1}"
      match press {
        :click => tab.click(button)
        :double_click => tab.double_click(button)
        :enter => tab.press_in(button, "enter")
      }

      _ = wanted.remove(position)
    }
    :look_away => {
      tab.click("Glossary")
      tab.back()
    }
    :reload => tab.reload()
  }
}

test "a case is saved with just the events that its author left in it" (steps: Steps) {
  set_time_limit(5m)
  play(() => {
    eve = engineer("eve")
    add_terms(eve)
    var wanted: List<Text> = ["Fails", "Fails", "Fails", "Pays", "Pays"]
    id = eve.send(Server.cases.add(case_of("Struggles", "Active", wanted, "Active")))
    tab = eve.open_tab("/cases/{id}/edit")
    for step in steps {
      perform(step, tab, edit wanted)
      wait(1s)
      expect tab.texts(css(".entry")).map(it => Text(it.cut(' ').1 else "")) == wanted
    }

    tab.click("Save case")
    expect details_of(eve, id).script.events == wanted
  })
}
