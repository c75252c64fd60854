import calls { Edit, Seen }
import test_tabs { css }
import server/scenarios { becomes_true, wait }
import ./cases { Details, Standing }
import ./helpers {
  case_of, details_of, joined, one_rule_and_case, propose, saved_case, saving, set_rule,
}
import ./main { play }
import ./proposals

with scenarios

test "a disagreement is discussed, and settled when its author accepts the rules" with test_tabs {
  play(() => {
    (sam, eve, id) = one_rule_and_case()
    set_rule(eve, "Active", "Fails", :to("Canceled"))
    wait(1m)
    (eves_tab, tab) = (eve.open_tab("/cases/{id}"), sam.open_tab("/cases/{id}"))
    expect not eves_tab.is_visible("Expect Canceled instead")
    eves_tab.type("Your comment", "Finance asked for this.")
    eves_tab.click("Comment")
    expect becomes_true(15s, () => tab.is_visible("Finance asked for this."))

    tab.click("Expect Canceled instead")
    expect tab.is_visible("Agrees")
      and tab.texts(css(".thread p")) == [
        "Broke this case, by saving Active, Fails: Canceled.",
        "Finance asked for this.",
        "Changed the expected ending from Past due to Canceled.",
      ]
  })
}

test "only its author accepts a case's ending, and only the one that they saw" {
  play(() => {
    (sam, eve, id) = one_rule_and_case()
    set_rule(eve, "Active", "Fails", :to("Canceled"))
    seen = Standing { script: details_of(sam, id).script, ending: :reached("Canceled") }
    accepting = Server.cases.accept_ending(id, Seen.of(seen))
    expect eve.send(accepting) fails e and e.message == "Only sam can change this case."
    set_rule(eve, "Active", "Fails", :to("Trial"))
    expect sam.send(accepting) fails e and e.code == "changed_elsewhere"
    expect details_of(sam, id).script.expected == "Past due"
  })
}

test "a case that stops has no ending to accept" {
  play(() => {
    (sam, _, _) = one_rule_and_case()
    id = sam.send(Server.cases.add(case_of("Converts", "Trial", ["Pays"], "Active")))
    case = saved_case(sam, id)
    seen = Standing { script: case.details.script, ending: case.trail.ending }
    expect sam.send(Server.cases.accept_ending(id, Seen.of(seen))) fails e
      and e.message.contains("stops at a missing rule")
  })
}

test "a new title isn't noted in the discussion, but new events are" with test_tabs {
  play(() => {
    (sam, _, id) = one_rule_and_case()
    old_details = details_of(sam, id)
    renamed = Details { ..old_details, title: "Falls behind" }
    _ = sam.send(Server.cases.update(id, Edit.of(old_details, renamed)))
    longer = case_of("Falls behind", "Trial", ["Pays", "Fails"], "Past due")
    _ = sam.send(Server.cases.update(id, Edit.of(renamed, longer)))
    expect sam.open_tab("/cases/{id}").texts(css(".thread p"))
      == ["Changed the start from Active to Trial. Changed the events, which were: Fails."]
  })
}

test "an objection stays with a proposal, whether it's saved or withdrawn" {
  play(() => {
    (sam, eve, _) = one_rule_and_case()
    (kept, dropped) = (
      propose(eve, "Active", "Fails", :to("Canceled")),
      propose(eve, "Trial", "Pays", :to("Active")),
    )
    for id in [copy kept, copy dropped] {
      sam.send(Server.discussions.comment(id, "Please don't."))
    }

    expect joined("mal").send(Server.discussions.comment(kept, "Hello")) fails e
      and e.kind is :forbidden

    eve.send(saving(eve, kept))
    eve.send(Server.proposals.withdraw(dropped))
    expect sam.send(Server.discussions.thread(kept)).map(it => it.happening)
      == [:commented("Please don't.")]
    expect sam.send(Server.discussions.thread(dropped)).map(it => it.happening)
      == [:commented("Please don't.")]
    expect sam.send(Server.discussions.comment(dropped, "Thanks")) fails e and e.kind is :not_found
  })
}

test "a deleted case keeps its discussion, and leaves others alone" {
  play(() => {
    (sam, eve, id) = one_rule_and_case()
    other = sam.send(Server.cases.add(case_of("Converts", "Trial", ["Pays"], "Active")))
    for subject in [copy id, copy other] { eve.send(Server.discussions.comment(subject, "Why?")) }
    sam.send(Server.cases.delete(id, Seen.of(details_of(sam, id))))
    expect eve.send(Server.discussions.thread(id)).map(it => it.happening) == [:commented("Why?")]
    expect eve.send(Server.discussions.thread(other)).size == 1
  })
}
