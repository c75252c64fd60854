import test_tabs { css }
import server/scenarios { TestClient, becomes_true, wait }
import ../share/rulebook { Outcome }
import ./cases
import ./changes
import ./helpers { case_of, counts, engineer, propose, set_rule, support, when, with_example }
import ./main { play }
import ./proposals

with scenarios, test_tabs

// Eve proposes to pause the example's customers who never pay, and to let a payment bring them
// back. That breaks "Never updates their card", and repairs "Pays after being canceled".
fn pause_proposal(eve: TestClient) -> Text {
  _ = with_example()
  id = propose(eve, "Past due", "Retries run out", :to("Paused"))
  eve.send(Server.proposals.extend(id, when("Paused", "Payment succeeds"), Outcome {
    next: "Active",
  }))

  id
}

test "a proposal shows each case that would end differently, with both of its paths" {
  play(() => {
    tab = support("sam").open_tab("/changes/{pause_proposal(engineer("eve"))}")
    expect counts(tab) == ["1", "1", "0", "0", "0"]
      and tab.is_visible("6 cases replayed, 4 unaffected.")
    expect tab.texts(css("#edited-rules .move"))
      == ["was Canceled becomes Paused", "was No rule becomes Active"]
    expect tab.texts(css("#edited-rules del")) == ["The open invoice is written off."]
    expect tab.texts(css(".difference h3"))
      == ["Never updates their card", "Pays after being canceled"]
    expect tab.texts(css(".difference .badge")) == ["Broken", "Repaired"]
    expect tab.texts(css(".endings dd"))
      == ["Canceled", "Paused", "Canceled", "Canceled", "Active", "Active"]

    tab.click("Paths of Pays after being canceled")
    expect tab.texts(css(".lanes .state")) == ["Active", "Past due", "Paused", "Canceled"]
    expect tab.attribute(css("path.earlier"), "d")
      == "M0 20 C55 20 45 60 100 60 C155 60 145 140 200 140"
    expect tab.attribute(css("path.current"), "d")
      == "M0 20 C55 20 45 60 100 60 C155 60 145 100 200 100"
    expect not tab.is_visible("Save this change") and not tab.is_visible("Withdraw")
  })
}

test "an engineer is asked before breaking a case, and the change then joins the history" {
  play(() => {
    eve = engineer("eve")
    tab = eve.open_tab("/changes/{pause_proposal(eve)}")
    tab.click("Reword")
    tab.type("Title", "Pause instead of canceling")
    tab.click("Done")
    tab.click("Save this change")
    expect tab.is_visible("Break 1 case?") and eve.send(Server.changes.history()).size == 1
    tab.set_network(each(:ok, :lost_reply(1)))
    tab.click("Save anyway")
    wait(45s)
    expect tab.is_visible("Change 2") and not tab.is_visible("Save this change")

    tab.click("Changes")
    expect tab.texts(css("tbody a"))
      == ["2. Pause instead of canceling", "1. Record the example's rules"]
    expect tab.texts(css("tbody .badge"))
      == ["1 broken", "1 repaired", "4 repaired", "2 still unsettled"]
    expect tab.count(css("#proposals li")) == 0
  })
}

test "a case that arrives while an engineer is deciding stops their save" {
  play(() => {
    (sam, eve) = (support("sam"), engineer("eve"))
    _ = with_example()
    tab = eve.open_tab("/changes/{propose(eve, "Trial", "Period ends", :to("Paused"))}")
    expect counts(tab) == ["0", "0", "0", "0", "0"]

    // The case either overtakes Eve's press, or is drawn just before it.
    is_overtaken = each(true, false)
    if is_overtaken {
      tab.set_network(:late_request(2s))
      tab.click("Save this change")
    }

    _ = sam.send(Server.cases.add(case_of("Lets it lapse", "Trial", ["Period ends"], "Canceled")))
    expect becomes_true(15s, () => counts(tab) == ["1", "0", "0", "0", "0"])
    if not is_overtaken {
      tab.click("Save this change")
      tab.click("Save anyway")
    }

    wait(10s)
    expect tab.has_text(css("body"), "changed since")
      and eve.send(Server.changes.history()).size == 1
  })
}

test "an engineer takes back an edit, is told of one that's overtaken, and withdraws" {
  play(() => {
    eve = engineer("eve")
    tab = eve.open_tab("/changes/{pause_proposal(eve)}")
    tab.click("Take back “Payment succeeds” in Paused")
    expect counts(tab) == ["1", "0", "1", "0", "0"]

    set_rule(engineer("ian"), "Past due", "Retries run out", :to("Paused"))
    expect becomes_true(15s, () => tab.is_visible("Another change has already done this."))
    expect not tab.is_visible("Save this change")
    tab.click("Withdraw")
    expect tab.has_text(css("dialog"), "A record of it and its discussion stays")
    tab.click("Withdraw it")
    expect tab.address() == "/changes" and tab.count(css("#proposals li")) == 0
  })
}
