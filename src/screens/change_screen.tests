// A proposal's page, which becomes a saved change's. Its button for accepting new endings is
// tested in accept_endings.tests.
import test_tabs { css }
import server/scenarios { TestClient, becomes_true, kill, start, wait }
import ../../share/rulebook { Outcome }
import ../cases { Details }
import ../changes
import ../helpers {
  case_of, counts, engineer, late_payer, promising, propose, retries_address, rewrite, route,
  saved_case, saving, set_rule, support, when, with_actions, with_example,
}
import ../main { play }
import ../proposals

with scenarios, test_tabs

// Eve proposes to pause the example's customers who never pay, and to let a payment bring them
// back. That breaks "Never updates their card", and repairs "Pays after being canceled".
fn pause_proposal(eve: TestClient) -> Text {
  _ = with_example()
  id = propose(eve, "Past due", "Retries run out", :to("Paused"))
  eve.send(Server.proposals.extend(id, when("Paused", "Payment succeeds"), Outcome {
    next: "Active",
  }))

  id
}

// ## The replay

test "a proposal shows each case that would end differently, with both of its paths" {
  play(() => {
    tab = support("sam").open_tab("/changes/{pause_proposal(engineer("eve"))}")
    expect counts(tab) == ["1", "1", "0", "0", "0"]
      and tab.is_visible("6 cases replayed, 4 unaffected.")
    expect tab.texts(css("#edited-rules .move"))
      == ["was Canceled becomes Paused", "was No rule becomes Active"]
    expect tab.texts(css("#edited-rules del")) == ["The open invoice is written off."]
    expect tab.texts(css(".difference h3"))
      == ["Never updates their card", "Pays after being canceled"]
    expect tab.texts(css(".difference .badge")) == ["Broken", "Repaired"]
    expect tab.texts(css(".endings dd"))
      == ["Canceled", "Paused", "Canceled", "Canceled", "Active", "Active"]

    tab.click("Paths of Pays after being canceled")
    expect tab.texts(css(".lanes .state")) == ["Active", "Past due", "Paused", "Canceled"]
    expect tab.attribute(css("path.earlier"), "d")
      == "M0 20 C55 20 45 60 100 60 C155 60 145 140 200 140"
    expect tab.attribute(css("path.current"), "d")
      == "M0 20 C55 20 45 60 100 60 C155 60 145 100 200 100"
    expect not tab.is_visible("Save this change") and not tab.is_visible("Withdraw")
  })
}

test "moving an action to another rule lists just the cases whose totals change" {
  play(() => {
    (admin, eve) = (with_example(), engineer("eve"))
    id = propose(eve, "Active", "Payment fails", :actions([]), title: "New actions")
    reminding = with_actions(eve, "Past due", "Retries run out", ["Send reminder"])
    eve.send(Server.proposals.extend(id, when("Past due", "Retries run out"), reminding))
    tab = eve.open_tab("/changes/{id}")
    expect counts(tab) == ["0", "0", "0", "2", "0"]
      and tab.is_visible("6 cases replayed, 4 unaffected.")
    expect tab.texts(css(".difference h3"))
      == ["Card expires, then is replaced", "Asks for a break while behind"]
    expect tab.texts(css(".difference .badge")) == ["Different actions", "Different actions"]
    expect tab.texts(css(".totals li"))
      == ["Send reminder 2 → 1", "Send reminder 1 so far → 0 so far"]

    case_tab = admin.open_tab("/cases/{admin.send(Server.cases.list())[0].id}")
    expect case_tab.has_text(css(".alert"), "it will change this case's totals.")
    tab.click("Save this change")
    tab.click("Changes")
    expect tab.texts(css("tbody tr:first-child .badge")) == ["2 different actions"]
    case_tab.reload()
    expect case_tab.texts(css(".thread p")).last()
      == "Changed this case's totals, by saving New actions."
  })
}

test "taking a refund away breaks the case that promises one, until it's put back" {
  play(() => {
    (_, sam, eve) = (with_example(), support("sam"), engineer("eve"))
    expect saved_case(sam, sam.send(Server.cases.add(late_payer()))).verdict is :agrees
    id = propose(eve, "Canceled", "Payment succeeds", :actions(["Take payment"]))
    tab = eve.open_tab("/changes/{id}")
    for button in ["Save this change", "Save anyway"] { tab.click(button) }
    if each(false, true) {
      kill()
      start([])
    }

    unkept = "Unkept: Refund at least once, but the total is 0."
    tab.reload()
    expect tab.is_visible("Change 2") and tab.is_visible("7 cases replayed, 5 unaffected.")
    expect counts(tab) == ["1", "0", "0", "1", "0"]
    expect tab.texts(css(".difference h3")) == ["Late payer", "Pays after being canceled"]
    expect tab.texts(css(".difference .badge")) == ["Broken", "Different actions"]
    expect tab.texts(css(".totals li")) == ["Refund 1 → 0", "Refund 1 → 0"]
    expect tab.texts(css(".unkept li")) == [unkept]

    overview = sam.open_tab("/")
    expect overview.texts(css("nav .badge")) == ["3 unsettled"]
    expect overview.texts(css("#unsettled h3"))[0] == "Late payer"
    expect overview.texts(css("#unsettled article:first-child .unkept li")) == [unkept]

    back = propose(eve, "Canceled", "Payment succeeds", :actions(["Take payment", "Refund"]))
    tab.visit("/changes/{back}")
    expect tab.texts(css(".difference .badge")) == ["Repaired", "Different actions"]
    expect tab.texts(css(".totals li")) == ["Refund 0 → 1", "Refund 0 → 1"]
      and tab.count(css(".unkept")) == 0
  })
}

test "a change to only a note affects no case, and shows on the steps that follow that rule" {
  play(() => {
    tab = with_example().open_tab(retries_address)
    tab.type("What else happens", "It goes to collections.")
    tab.click("Propose this")
    expect tab.texts(css("#edited-rules del")) == ["The open invoice is written off."]
    expect counts(tab) == ["0", "0", "0", "0", "0"]
      and tab.is_visible("6 cases replayed, 6 unaffected.")

    for label in ["Save this change", "Changes"] { tab.click(label) }
    expect tab.texts(css("tbody tr:first-child .tally")) == ["No case affected"]
    for label in ["Cases", "Never updates their card"] { tab.click(label) }
    expect tab.texts(css(".steps small"))[1] == "It goes to collections."
    expect tab.texts(css(".thread p"))
      == ["Repaired this case, by saving Record the example's rules."]
  })
}

test "a case that ends the same by another route is listed as New path, and still agrees" {
  play(() => {
    admin = with_example()
    tab = admin.open_tab("/rules/one?state=Active&event=Customer%20cancels")
    for label in ["Paused", "Propose this"] { tab.click(label) }
    expect tab.texts(css(".difference h3")) == ["Cancels, then thinks again"]
    expect tab.texts(css(".difference .badge")) == ["New path"]
    case_tab = admin.open_tab("/cases")
    case_tab.click("Cancels, then thinks again")
    expect case_tab.has_text(css(".alert"), "will change this case's path")

    tab.click("Save this change")
    wait(5s)
    expect route(case_tab) == "Active → Paused → Active → Active" and case_tab.is_visible("Agrees")
    expect case_tab.texts(css(".thread p")).last()
      == "Changed this case's path, by saving “Customer cancels” in Active → Paused."
  })
}

// ## Saving, taking back and withdrawing

test "an engineer is asked before breaking a case, and the change then joins the history" {
  play(() => {
    eve = engineer("eve")
    tab = eve.open_tab("/changes/{pause_proposal(eve)}")
    tab.click("Reword")
    tab.type("Title", "Pause instead of canceling")
    tab.click("Done")
    tab.click("Save this change")
    expect tab.is_visible("Break 1 case?") and eve.send(Server.changes.history()).size == 1
    tab.set_network(each(:ok, :lost_reply(1)))
    tab.click("Save anyway")
    wait(45s)
    expect tab.is_visible("Change 2") and not tab.is_visible("Save this change")

    tab.click("Changes")
    expect tab.texts(css("tbody a"))
      == ["2. Pause instead of canceling", "1. Record the example's rules"]
    expect tab.texts(css("tbody .badge"))
      == ["1 broken", "1 repaired", "4 repaired", "2 still unsettled"]
    expect tab.count(css("#proposals li")) == 0
  })
}

test "a case that arrives while an engineer is deciding stops their save" {
  play(() => {
    (sam, eve) = (support("sam"), engineer("eve"))
    _ = with_example()
    tab = eve.open_tab("/changes/{propose(eve, "Trial", "Period ends", :to("Paused"))}")
    expect counts(tab) == ["0", "0", "0", "0", "0"]

    // The case either overtakes Eve's press, or is drawn just before it.
    is_overtaken = each(true, false)
    if is_overtaken {
      tab.set_network(:late_request(2s))
      tab.click("Save this change")
    }

    _ = sam.send(Server.cases.add(case_of("Lets it lapse", "Trial", ["Period ends"], "Canceled")))
    expect becomes_true(15s, () => counts(tab) == ["1", "0", "0", "0", "0"])
    if not is_overtaken {
      tab.click("Save this change")
      tab.click("Save anyway")
    }

    wait(10s)
    expect tab.has_text(css("body"), "changed since")
      and eve.send(Server.changes.history()).size == 1
  })
}

test "a new promise stops a save and a new title doesn't, and the history keeps the promise" {
  play(() => {
    (_, sam, eve) = (with_example(), support("sam"), engineer("eve"))
    case_id = sam.send(Server.cases.add(late_payer()))
    id = propose(
      eve,
      "Canceled",
      "Payment succeeds",
      :actions(["Take payment"]),
      title: "New actions",
    )
    late = saving(eve, id)
    once = late_payer(frequency: :exactly(1))
    rewrite(sam, case_id, once)
    expect eve.send(late) fails e and e.code == "changed_elsewhere"

    again = saving(eve, id)
    rewrite(sam, case_id, Details { ..once, title: "Pays too late" })
    eve.send(again)
    scenarios.wait(1m)
    rewrite(sam, case_id, promising(once, []))
    tab = sam.open_tab("/cases/{case_id}")
    expect tab.is_visible("Agrees")
      and tab.texts(css(".thread p")) == [
        "Changed the promises from Refund at least once to Refund exactly once.",
        "Broke this case, by saving New actions.",
        "Changed the promises from Refund exactly once to none.",
      ]

    tab.visit("/changes/{id}")
    expect tab.texts(css(".difference .badge"))[0] == "Broken"
    expect tab.texts(css(".unkept li")) == ["Unkept: Refund exactly once, but the total is 0."]
  })
}

test "an engineer takes back an edit, is told of one that's overtaken, and withdraws" {
  play(() => {
    eve = engineer("eve")
    tab = eve.open_tab("/changes/{pause_proposal(eve)}")
    tab.click("Take back “Payment succeeds” in Paused")
    expect counts(tab) == ["1", "0", "1", "0", "0"]

    set_rule(engineer("ian"), "Past due", "Retries run out", :to("Paused"))
    expect becomes_true(15s, () => tab.is_visible("Another change has already done this."))
    expect not tab.is_visible("Save this change")
    tab.click("Withdraw")
    expect tab.has_text(css("dialog"), "A record of it and its discussion stays")
    tab.click("Withdraw it")
    expect tab.address() == "/changes" and tab.count(css("#proposals li")) == 0
  })
}
