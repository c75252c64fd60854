import test_tabs { BrowserTab, css }
import server/scenarios { TestClient }
import ../share/rulebook { Outcome, Trigger }
import ../share/terms { Description }
import ./glossary
import ./helpers { counts, engineer, propose, retries_address, set_rule, support, with_example }
import ./main { play }
import ./proposals
import ./rules

with scenarios, test_tabs

// What the grid says for one event, in each state from left to right.
fn outcomes_in(tab: BrowserTab, row: Int) -> List<Text> {
  tab.texts(css("tbody tr[aria-rowindex='{row + 1}'] .rule-cell > span:nth-child(2)"))
}

fn counts_in(tab: BrowserTab, row: Int) -> List<Text> {
  tab.texts(css("tbody tr[aria-rowindex='{row + 1}'] .rule-cell > small"))
}

test "the grid has each outcome, and how many cases come to it" {
  play(() => {
    _ = with_example()
    tab = support("sam").open_tab("/rules")
    expect tab.texts(css("th"))[1..4] == ["In Trial", "In Active", "In Past due"]
    expect outcomes_in(tab, 2) == ["Stays", "Past due", "Stays", "No rule", "No rule", "No rule"]
    expect counts_in(tab, 2) == ["4 cases", "1 case"]
    expect outcomes_in(tab, 4) == ["No rule", "Paused", "No rule", "No rule", "No rule", "No rule"]
    expect counts_in(tab, 4) == ["1 case", "stops 1 case"]

    // The case that stops never comes to its last event.
    expect counts_in(tab, 7) == ["1 case", "1 case"]
  })
}

test "a rule's screen has its note, its cases and its own history" {
  play(() => {
    (_, eve) = (with_example(), engineer("eve"))
    tab = support("sam").open_tab("/rules/one?state=Past%20due&event=Retries%20run%20out")
    expect tab.texts(css("#today p"))
      == ["Past due + Retries run out → Canceled", "The open invoice is written off."]
    expect tab.texts(css("#visitors a"))
      == ["Never updates their card", "Pays after being canceled"]

    set_rule(eve, "Past due", "Retries run out", :to("Paused"))
    set_rule(eve, "Trial", "Period ends", :to("Paused"))
    _ = propose(eve, "Past due", "Retries run out", :to("Trial"))
    tab.reload()
    expect tab.texts(css("#past .state")) == ["Paused", "Canceled"]
    expect tab.texts(css(".alert"))
      == ["eve proposes Trial here, in Past due, Retries run out: Trial."]

    tab.visit("/rules/one?state=Frozen&event=Period%20ends")
    expect tab.has_text(css("h1"), "in the glossary")
  })
}

test "with an empty glossary, the grid says what's needed" {
  play(() => {
    tab = support("sam").open_tab("/rules")
    expect tab.is_visible("There are no rules until the glossary has states and events.")
  })
}

test "support can see what another outcome would do, but isn't offered a proposal" {
  play(() => {
    _ = with_example()
    tab = support("sam").open_tab("/rules/one?state=Active&event=Payment%20fails")
    expect tab.is_checked("Past due") and counts(tab) == []
    tab.click("No rule")
    expect counts(tab) == ["2", "0", "2", "0", "0"]
    tab.click("Trial")
    expect counts(tab) == ["1", "0", "2", "0", "1"]
    expect not tab.is_visible("Propose this")
  })
}

test "an engineer fills the gap that stops a case, adds a second rule, and saves both" {
  play(() => {
    _ = with_example()
    (tab, watching) = (engineer("eve").open_tab("/cases"), support("sam").open_tab("/cases"))
    tab.click("Asks for a break while behind")
    tab.click("Customer pauses")
    expect tab.is_disabled("Propose this")
    tab.click("Paused")
    expect counts(tab) == ["0", "1", "0", "0", "0"]
    tab.type("What else happens", "The debt waits.")
    tab.click("Propose this")
    expect tab.texts(css("h1")) == ["“Customer pauses” in Past due → Paused"]
    expect tab.is_visible("The debt waits.")

    tab.click("Change another rule")
    expect tab.has_text(css(".edited"), "“Customer pauses” in Past due")
      and tab.count(css(".proposed")) == 1
    tab.click(css("tbody tr[aria-rowindex='2'] td:last-child a"))
    tab.click("Active")
    expect counts(tab) == ["0", "2", "0", "0", "0"]
    tab.click("Add to the proposal")
    expect watching.count(css("tbody .badge.success")) == 4

    tab.click("Save this change")
    expect scenarios.becomes_true(15s, () => watching.count(css("tbody .badge.success")) == 6)
  })
}

test "names that mean something in an address still lead to their own rule" {
  play(() => {
    (eve, state, event) = (engineer("eve"), each("50% off & more?", "..", "event"), "a/b #1+2")
    eve.send(Server.glossary.add(:state, state, Description {}))
    eve.send(Server.glossary.add(:event, event, Description {}))
    tab = eve.open_tab("/rules")
    tab.click(css(".rule-cell"))
    tab.click(state)
    tab.click("Propose this")
    tab.click("Save this change")
    expect eve.send(Server.rules.list()).map(rule => rule.trigger) == [Trigger { state, event }]
  })
}

fn proposed_by(author: TestClient) -> List<Outcome?> {
  author.send(Server.proposals.list()).flat_map(it => it.changes).map(change => copy change.after)
}

test "a form that was already open doesn't put back a note that a colleague has replaced" {
  play(() => {
    (_, eve, ian) = (with_example(), engineer("eve"), engineer("ian"))
    tab = eve.open_tab(retries_address)
    note = "It goes to collections."
    set_rule(ian, "Past due", "Retries run out", :outcome(Outcome { next: "Canceled", note }))
    scenarios.wait(5s)
    tab.click("Paused")
    tab.click("Propose this")
    expect proposed_by(eve) == [some(Outcome { next: "Paused", note })]
  })
}

test "choosing another outcome for a rule that's in a proposal keeps the proposal's note" {
  play(() => {
    (_, eve, note) = (with_example(), engineer("eve"), "The debt waits.")
    _ = propose(
      eve,
      "Past due",
      "Retries run out",
      :outcome(Outcome { next: "Paused", note }),
      title: "Be patient",
    )
    tab = eve.open_tab(retries_address)
    tab.click("Leaving")
    tab.type("Put it in", "Be patient")
    tab.click("Add to the proposal")
    expect proposed_by(eve) == [some(Outcome { next: "Leaving", note })]
  })
}

test "a rule's form comes back whole after a look at a case, or a reload" {
  play(() => {
    (_, eve) = (with_example(), engineer("eve"))
    (tab, note) = (eve.open_tab(retries_address), each("The debt waits.", ""))
    tab.click("Paused")
    tab.type("What else happens", note)
    if each(true, false) {
      tab.click(css(".difference a", text: "Never updates their card"))
      tab.back()
    } else {
      tab.reload()
    }

    tab.click("Propose this")
    expect proposed_by(eve) == [some(Outcome { next: "Paused", note })]
  })
}

test "a colleague who is sent an engineer's link to a rule is told of that engineer's proposal" {
  play(() => {
    _ = with_example()
    id = propose(engineer("eve"), "Past due", "Retries run out", :to("Paused"), title: "Be patient")
    tab = support("sam").open_tab("{retries_address}&proposal={id}")
    expect tab.texts(css(".alert")) == ["eve proposes Paused here, in Be patient."]
  })
}

test "a rule's screen lists just its open proposals, whoever asks and by whichever link" {
  play(() => {
    (eve, ian) = (engineer("eve"), engineer("ian"))
    readers = [with_example(), support("sam"), copy eve, copy ian]
    ids = [
      propose(eve, "Past due", "Retries run out", :to("Paused"), title: "Be patient"),
      propose(ian, "Past due", "Retries run out", :no_rule, title: "Drop it"),
      propose(eve, "Trial", "Period ends", :to("Paused")),
      "",
    ]

    for reader in readers {
      for id in ids {
        expect reader.open_tab("{retries_address}&proposal={id}").texts(css(".alert a"))
          == ["Drop it", "Be patient"]
      }
    }
  })
}

test "the suggested title is accepted, even if the names are long" {
  play(() => {
    eve = engineer("eve")
    (state, event) =
      ("Past due, waiting for a new card number", "The customer's bank declines the retry")
    eve.send(Server.glossary.add(:state, state, Description {}))
    eve.send(Server.glossary.add(:event, event, Description {}))
    tab = eve.open_tab("/rules")
    tab.click(css(".rule-cell"))
    tab.click(state)
    tab.click("Propose this")
    expect eve.send(Server.proposals.list()).size == 1
  })
}
