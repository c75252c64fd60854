// The form on a rule's screen, which tries another outcome and proposes it.
import test_tabs { css }
import server/scenarios { TestClient, wait }
import ../../share/rulebook { Outcome }
import ../../share/terms { Description }
import ../glossary
import ../helpers {
  counts, engineer, figures, late_payment_address, propose, retries_address, set_rule, support,
  when, with_example,
}
import ../main { play }
import ../proposals

with scenarios, test_tabs

fn proposed_by(author: TestClient) -> List<Outcome?> {
  author.send(Server.proposals.list()).flat_map(it => it.changes).map(change => copy change.after)
}

// ## Trying and proposing

test "support can see what another outcome would do, but isn't offered a proposal" {
  play(() => {
    _ = with_example()
    tab = support("sam").open_tab("/rules/one?state=Active&event=Payment%20fails")
    expect tab.is_checked("Past due") and counts(tab) == []
    tab.click("No rule")
    expect counts(tab) == ["2", "0", "2", "0", "0"]
    tab.click("Trial")
    expect counts(tab) == ["1", "0", "2", "0", "1"]
    expect not tab.is_visible("Propose this")
  })
}

test "any colleague can try other actions, and an engineer can propose just that" {
  play(() => {
    (_, eve) = (with_example(), engineer("eve"))
    (sams_tab, eves_tab) =
      (support("sam").open_tab(late_payment_address), eve.open_tab(late_payment_address))
    expect eves_tab.is_disabled("Propose this")
    for tab in [sams_tab, eves_tab] {
      expect tab.is_checked("Refund") and not tab.is_checked("Send reminder") and counts(tab) == []
      tab.click("Refund")
      expect counts(tab) == ["0", "0", "0", "1", "0"]
        and tab.texts(css(".totals li")) == ["Refund 1 → 0"]
    }

    eves_tab.click("Propose this")
    expect eves_tab.texts(css("#edited-rules .move"))
      == ["was Canceled Take payment Refund becomes Canceled Take payment"]
  })
}

// README.md takes a newcomer through this.
test "the admin lets a late payment bring a customer back, which repairs that case" {
  play(() => {
    tab = with_example().open_tab(late_payment_address)
    for label in ["Active", "Refund", "Propose this"] { tab.click(label) }
    expect tab.texts(css(".difference h3")) == ["Pays after being canceled"]
    expect tab.texts(css(".difference .badge")) == ["Repaired"]
    expect tab.texts(css(".totals li")) == ["Refund 1 → 0"]
    expect tab.is_visible("6 cases replayed, 5 unaffected.")

    tab.click("Save this change")
    expect tab.count(css("dialog")) == 0 and tab.is_visible("Change 2")
    tab.click(css("header nav a", showing: "Overview"))
    expect figures(tab) == ["5", "0", "1", "19 of 42"]
  })
}

test "an engineer fills the gap that stops a case, adds a second rule, and saves both" {
  play(() => {
    _ = with_example()
    (tab, watching) = (engineer("eve").open_tab("/cases"), support("sam").open_tab("/cases"))
    tab.click("Asks for a break while behind")
    tab.click("Customer pauses")
    expect tab.is_disabled("Propose this")
    tab.click("Paused")
    expect counts(tab) == ["0", "1", "0", "0", "0"]
    tab.type("What else happens", "The debt waits.")
    tab.click("Propose this")
    expect tab.texts(css("h1")) == ["“Customer pauses” in Past due → Paused"]
    expect tab.is_visible("The debt waits.")

    tab.click("Change another rule")
    expect tab.has_text(css(".edited"), "“Customer pauses” in Past due")
      and tab.count(css(".proposed")) == 1
    tab.click(css("tbody tr[aria-rowindex='2'] td:last-child a"))
    tab.click("Active")
    expect counts(tab) == ["0", "2", "0", "0", "0"]
    tab.click("Add to the proposal")
    expect watching.count(css("tbody .badge.success")) == 4

    tab.click("Save this change")
    expect scenarios.becomes_true(15s, () => watching.count(css("tbody .badge.success")) == 6)
  })
}

// ## What the form points out and suggests

test "the form points out the note and the actions that another next state would carry over" {
  play(() => {
    tab = with_example().open_tab(late_payment_address)
    expect tab.count(css(".carried")) == 0
    tab.click("Active")
    expect tab.texts(css(".carried p")) == [
      "Carried over from when it led to Canceled. Does this still apply?",
      "“The payment is refunded.”",
      "Take payment Refund",
    ]

    for action in ["Refund", "Send reminder"] { tab.click(action) }
    tab.type("What else happens", "They're welcomed back.")
    expect tab.texts(css(".carried p"))[1..] == ["Take payment"]
    tab.click(each("Take payment", "No rule", "Canceled"))
    expect tab.count(css(".carried")) == 0
  })
}

test "the form points out the note that other actions would carry over" {
  play(() => {
    tab = with_example().open_tab(late_payment_address)
    action = each("Refund", "Send reminder")
    tab.click(action)
    expect tab.texts(css(".carried p")) == [
      "Carried over from before its actions changed. Does this still apply?",
      "“The payment is refunded.”",
    ]

    if each(true, false) { tab.click(action) } else { tab.type("What else happens", "It's kept.") }
    expect tab.count(css(".carried")) == 0
  })
}

test "the suggested title says so when the actions change and the next state doesn't" {
  play(() => {
    tab = with_example().open_tab(late_payment_address)
    for (choice, title) in [
      ("Refund", "“Payment succeeds” in Canceled: change its actions"),
      ("Active", "“Payment succeeds” in Canceled → Active"),
      ("No rule", "No rule for “Payment succeeds” in Canceled"),
      ("Canceled", "“Payment succeeds” in Canceled: change its actions"),
      ("Refund", "“Payment succeeds” in Canceled → Canceled"),
    ] {
      tab.click(choice)
      expect tab.value("Title of the proposal") == title
    }
  })
}

test "the suggested title is accepted, even if the names are long" {
  play(() => {
    eve = engineer("eve")
    (state, event) =
      ("Past due, waiting for a new card number", "The customer's bank declines the retry")
    eve.send(Server.glossary.add(:state, state, Description {}))
    eve.send(Server.glossary.add(:event, event, Description {}))
    tab = eve.open_tab("/rules")
    tab.click(css(".rule-cell"))
    tab.click(state)
    tab.click("Propose this")
    expect eve.send(Server.proposals.list()).size == 1
  })
}

// ## Coming back to it

test "a rule's form comes back whole after a look at a case, or a reload" {
  play(() => {
    (_, eve) = (with_example(), engineer("eve"))
    (tab, note) = (eve.open_tab(retries_address), each("The debt waits.", ""))
    tab.click("Paused")
    tab.type("What else happens", note)
    if each(true, false) {
      tab.click(css(".difference a", text: "Never updates their card"))
      tab.back()
    } else {
      tab.reload()
    }

    tab.click("Propose this")
    expect proposed_by(eve) == [some(Outcome { next: "Paused", note })]
  })
}

test "a rule's form comes back with its actions after a look at a case, or a reload" {
  play(() => {
    (_, eve) = (with_example(), engineer("eve"))
    tab = eve.open_tab(late_payment_address)
    for action in ["Refund", "Send reminder"] { tab.click(action) }
    tab.type("What else happens", "The payment is kept.")
    if each(true, false) {
      tab.click(css(".difference a"))
      tab.back()
    } else {
      tab.reload()
    }

    tab.click("Propose this")
    expect eve.send(Server.proposals.list())[0].changes[0].after == Outcome {
      next: "Canceled",
      note: "The payment is kept.",
      actions: Set.of(["Take payment", "Send reminder"]),
    }
  })
}

test "a rule's form comes back with the last of several picks, even if that's no rule" {
  play(() => {
    tab = with_example().open_tab(retries_address)
    (first, last) = each(("Paused", "Trial"), ("Paused", "No rule"), ("No rule", "Paused"))
    for label in [first, last] { tab.click(label) }
    tab.type("Why", "Finance asked.")
    if each(true, false) {
      tab.click("Glossary")
      tab.back()
    } else {
      tab.reload()
    }

    expect tab.is_checked(last) and tab.value("Why") == "Finance asked."
  })
}

// ## When things change while it is open

test "a form that was already open doesn't put back a note that a colleague has replaced" {
  play(() => {
    (_, eve, ian) = (with_example(), engineer("eve"), engineer("ian"))
    tab = eve.open_tab(retries_address)
    note = "It goes to collections."
    set_rule(ian, "Past due", "Retries run out", :outcome(Outcome { next: "Canceled", note }))
    scenarios.wait(5s)
    tab.click("Paused")
    tab.click("Propose this")
    expect proposed_by(eve) == [some(Outcome { next: "Paused", note })]
  })
}

test "choosing another outcome for a rule that's in a proposal keeps the proposal's note" {
  play(() => {
    (_, eve, note) = (with_example(), engineer("eve"), "The debt waits.")
    _ = propose(
      eve,
      "Past due",
      "Retries run out",
      :outcome(Outcome { next: "Paused", note }),
      title: "Be patient",
    )
    tab = eve.open_tab(retries_address)
    tab.click("Leaving")
    tab.type("Put it in", "Be patient")
    tab.click("Add to the proposal")
    expect proposed_by(eve) == [some(Outcome { next: "Leaving", note })]
  })
}

test "an action that's removed after it was ticked doesn't hold up the form" {
  play(() => {
    (_, eve) = (with_example(), engineer("eve"))
    eve.send(Server.glossary.add(:action, "Late fee", Description {}))
    tab = eve.open_tab(late_payment_address)
    for action in ["Late fee", "Refund"] { tab.click(action) }
    eve.send(Server.glossary.remove("Late fee"))
    scenarios.wait(5s)
    tab.click("Propose this")
    expect eve.send(Server.proposals.list())[0].changes[0].after?.actions
      == Set.of(["Take payment"])
  })
}

// ## Generated steps
// Whatever the engineer hasn't touched has to be as it now stands, in the proposal that they've
// chosen or else in the rules.

const states: List<Text> = ["Trial", "Paused", "Canceled"]
const actions: List<Text> = ["Refund", "Send reminder"]

type Stage = Int where 0 <= it < 3
type Action = Int where 0 <= it < 2

type Step =
  | pick(Stage)
  | type_note
  | toggle(Action)
  | put_in_proposal(Bool)
  | colleague_saves(Stage, Action?)
  | edit_in_another_tab(Stage, Action?)

type Steps = List<Step> where it.size <= 6

data Form {
  today: Outcome = Outcome { next: "Canceled", note: "The open invoice is written off." },
  proposed: Outcome = Outcome { next: "Paused", note: "The debt waits." },
  is_in_proposal: Bool,
  picked: Text? = none,
  typed: Text? = none,
  toggled: Map<Text, Bool> = Map(),
}

fn just(action: Action?) -> Set<Text> {
  if action is some(position) { Set.of([actions[position]]) } else { Set() }
}

fn Form.wanted(self) -> Outcome {
  standing = if @is_in_proposal { @proposed } else { @today }
  ticked = actions.filter(name => @toggled.get(name) else standing.actions.has(name))
  Outcome {
    next: @picked else standing.next,
    note: @typed else standing.note,
    actions: Set.of(ticked),
  }
}

test "the form only proposes what the engineer entered" (is_in_proposal: Bool, steps: Steps) {
  set_time_limit(5m)
  play(() => {
    (_, eve, ian) = (with_example(), engineer("eve"), engineer("ian"))
    var form = Form { is_in_proposal }
    id = propose(eve, "Past due", "Retries run out", :outcome(form.proposed), title: "Be patient")
    tab = eve.open_tab(
      if is_in_proposal { "{retries_address}&proposal={id}" } else { retries_address }
    )
    for i, step in steps {
      note: Text = "Note {i}"
      match step {
        :pick(stage) => if states[stage] != form.wanted().next {
          tab.click(states[stage])
          form.picked = states[stage]
        }
        :type_note => {
          tab.type("What else happens", note)
          form.typed = note
        }
        :toggle(action) => {
          tab.click(actions[action])
          form.toggled[actions[action]] = not form.wanted().actions.has(actions[action])
        }
        :put_in_proposal(is_chosen) => {
          tab.type("Put it in", if is_chosen { "Be patient" } else { "A new proposal" })
          form.is_in_proposal = is_chosen
        }
        :colleague_saves(stage, action) => {
          form.today = Outcome { next: states[stage], note, actions: just(action) }
          set_rule(ian, "Past due", "Retries run out", :outcome(form.today))
        }
        :edit_in_another_tab(stage, action) => {
          form.proposed = Outcome { next: states[stage], note, actions: just(action) }
          eve.send(Server.proposals.extend(id, when("Past due", "Retries run out"), form.proposed))
        }
      }

      wait(2s)
      expect tab.is_checked(form.wanted().next)
      expect tab.value("What else happens") == form.wanted().note
      expect Set.of(actions.filter(name => tab.is_checked(name))) == form.wanted().actions
    }

    button = if form.is_in_proposal { "Add to the proposal" } else { "Propose this" }
    expect tab.is_disabled(button) == (form.wanted() == form.today)
    if form.wanted() != form.today {
      tab.click(button)
      expect eve.send(Server.proposals.list())[0].changes.map(it => it.after)
        == [some(form.wanted())]
    }
  })
}
