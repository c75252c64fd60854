import tasks
import server/scenarios { TestClient, kill, start }
import ../share/replay { Verdict }
import ./cases
import ./changes
import ./discussions
import ./glossary
import ./helpers {
  add_terms, case_of, details_of, effects, engineer, expecting, invited, late_payer,
  one_rule_and_case, promising, propose, review_of, saved_case, saving, set_rule, support, when,
  with_actions, with_example,
}
import ./main { play }
import ./roles { Role }
import ./rules

with scenarios

// ## Proposing and trying out

test "a proposal's edits are replayed together, against the cases as they are now" {
  play(() => {
    (sam, eve) = (support("sam"), engineer("eve"))
    add_terms(eve)
    id = propose(eve, "Trial", "Pays", :to("Active"))
    expect effects(sam, id) == []

    _ = sam.send(Server.cases.add(case_of("Lapses", "Trial", ["Pays", "Fails"], "Past due")))
    expect effects(sam, id) == [("Lapses", :shifted)]

    (failing, lapse) = (when("Active", "Fails"), Outcome { next: "Past due" })
    expect eve.send(Server.proposals.try_out(none, failing, lapse)).differences.is_empty()
    expect eve.send(Server.proposals.try_out(id, failing, lapse)).tally().repaired == 1
    expect effects(sam, id) == [("Lapses", :shifted)]

    eve.send(Server.proposals.extend(id, failing, lapse))
    expect effects(sam, id) == [("Lapses", :repaired)]
    eve.send(Server.proposals.take_back(id, when("Trial", "Pays")))
    expect effects(sam, id) == []
  })
}

test "a second outcome for the same state and event replaces the first" {
  play(() => {
    eve = engineer("eve")
    add_terms(eve)
    id = propose(eve, "Active", "Fails", :to("Past due"))
    eve.send(Server.proposals.extend(id, when("Active", "Fails"), Outcome { next: "Canceled" }))
    changes = review_of(eve, id).impact.changes
    expect changes.map(it => it.after?.next) == [some("Canceled")]
  })
}

test "a proposal has to change something, in the glossary's words" {
  play(() => {
    eve = engineer("eve")
    add_terms(eve)
    expect propose(eve, "Trial", "Pays", :no_rule) fails e
      and e.message == "That's how the rule is already."
    expect propose(eve, "Trial", "Pays", :to("Frozen")) fails e and e.message.contains("glossary")
    expect propose(eve, "Pays", "Trial", :to("Active")) fails e and e.message.contains("glossary")
    expect eve.send(Server.proposals.list()).is_empty()
  })
}

test "a rule as it stands, with its actions in another order, changes nothing" {
  play(() => {
    (_, eve) = (with_example(), engineer("eve"))
    expect propose(eve, "Canceled", "Payment succeeds", :actions([
      "Refund", "Take payment",
    ])) fails e and e.message == "That's how the rule is already."
  })
}

test "only an action from the glossary can be tried or proposed" {
  play(() => {
    (_, eve, name) =
      (with_example(), engineer("eve"), each(Text("Late fee"), "Paused", "Period ends"))
    expect propose(eve, "Trial", "Period ends", :actions(["Refund", name])) fails e
      and e.message.contains("in the glossary")
    outcome = with_actions(eve, "Trial", "Period ends", [name])
    expect eve.send(Server.proposals.try_out(none, when("Trial", "Period ends"), outcome)) fails e
      and e.message.contains("in the glossary")
  })
}

test "an outcome that isn't in the glossary can't be tried out" {
  play(() => {
    (sam, eve) = (support("sam"), engineer("eve"))
    add_terms(eve)
    _ = sam.send(Server.cases.add(case_of("Converts", "Trial", ["Pays"], "Active")))
    eve.send(Server.glossary.remove("Canceled"))
    next = each(Text("Canceled"), "x".repeat(10_000))
    expect sam.send(Server.proposals.try_out(none, when("Trial", "Pays"), Outcome { next })) fails e
      and e.message.contains("in the glossary")
  })
}

test "only its author changes a proposal, and support can't make one" {
  play(() => {
    eve = engineer("eve")
    add_terms(eve)
    id = propose(eve, "Trial", "Pays", :to("Active"))
    summary = review_of(eve, id).summary
    (other, _) = invited("bo", each(Role.support, Role.engineer, Role.admin))
    expect not review_of(other, id).is_mine
    for call in [
      Server.proposals.extend(id, when("Active", "Pays"), Outcome { next: "Active" }),
      Server.proposals.take_back(id, when("Trial", "Pays")),
    ] {
      expect other.send(call) fails e and e.kind is :forbidden
    }

    rewording = Server.proposals.reword(id, Edit.of(summary, Summary { title: "Mine" }))
    expect other.send(rewording) fails e and e.kind is :forbidden
    expect propose(support("sam"), "Trial", "Pays", :to("Active")) fails e and e.kind is :forbidden
  })
}

// ## Saving

fn verdicts(reader: TestClient) -> List<Verdict> {
  reader.send(Server.cases.list()).map(case => case.verdict)
}

test "a proposal changes nothing until it's saved, and then what it broke stays broken" {
  play(() => {
    (sam, eve, case_id) = one_rule_and_case()
    id = propose(eve, "Active", "Fails", :to("Canceled"))
    expect effects(eve, id) == [("Lapses", :broken)] and verdicts(sam) == [:agrees]

    eve.send(saving(eve, id))
    kill()
    start([])
    expect verdicts(sam) == [:disagrees] and eve.send(Server.proposals.list()).is_empty()
    expect eve.send(Server.rules.list()).map(rule => rule.outcome.next) == ["Canceled"]

    // The history goes on saying what happened at the time.
    _ = sam.send(Server.cases.update(case_id, expecting(details_of(sam, case_id), "Canceled")))
    expect verdicts(sam) == [:agrees] and effects(sam, id) == [("Lapses", :broken)]
    expect sam.send(Server.changes.history()).map(it => (it.number, it.author, it.tally.broken))
      == [(2, "eve", 1), (1, "eve", 0)]
  })
}

test "a removed rule stops its cases" {
  play(() => {
    (sam, eve, _) = one_rule_and_case()
    set_rule(eve, "Active", "Fails", :no_rule)
    expect verdicts(sam) == [:stops] and eve.send(Server.rules.list()).is_empty()
  })
}

type Meanwhile = case_added | ending_edited | rule_changed | proposal_extended

test "a change isn't saved if its replay is out of date" {
  play(() => {
    (sam, eve, case_id) = one_rule_and_case()
    id = propose(eve, "Active", "Fails", :to("Canceled"))
    late = saving(eve, id)
    match each(Meanwhile.case_added, :ending_edited, :rule_changed, :proposal_extended) {
      :case_added => _ = sam.send(Server.cases.add(case_of("Too", "Active", ["Fails"], "Past due")))
      :ending_edited =>
        _ = sam.send(Server.cases.update(case_id, expecting(details_of(sam, case_id), "Trial")))
      :rule_changed => set_rule(engineer("ian"), "Active", "Fails", :to("Active"))
      :proposal_extended => eve.send(
        Server.proposals.extend(id, when("Trial", "Pays"), rulebook.Outcome { next: "Active" })
      )
    }

    expect eve.send(late) fails e and e.message.contains("Read the replay again")
    expect eve.send(Server.rules.list()).all(rule => rule.outcome.next != "Canceled")
    eve.send(saving(eve, id))
  })
}

test "a save is out of date if an affected case's totals have changed, before or after" {
  play(() => {
    (_, sam, eve, ian) = (with_example(), support("sam"), engineer("eve"), engineer("ian"))
    _ = sam.send(
      Server.cases.add(
        case_of("Returns", "Leaving", ["Period ends", "Payment succeeds"], "Canceled")
      )
    )
    id = propose(eve, "Leaving", "Period ends", :to("Trial"))
    late = saving(eve, id)

    // Sam's case pays in Canceled before Eve's change, and in Trial after it.
    set_rule(ian, each("Canceled", "Trial"), "Payment succeeds", :actions([]))
    expect eve.send(late) fails e and e.code == "changed_elsewhere"
    eve.send(saving(eve, id))
  })
}

test "a case or a rule that has nothing to do with a change doesn't hold it up" {
  play(() => {
    (sam, eve, _) = one_rule_and_case()
    late = saving(eve, propose(eve, "Active", "Fails", :to("Canceled")))
    _ = sam.send(Server.cases.add(case_of("Converts", "Trial", ["Pays"], "Active")))
    set_rule(engineer("ian"), "Trial", "Pays", :to("Active"))
    eve.send(late)
  })
}

test "nobody saves someone else's proposal, or one that no longer changes anything" {
  play(() => {
    ((sam, eve, _), ian) = (one_rule_and_case(), engineer("ian"))
    id = propose(eve, "Active", "Fails", :to("Canceled"))
    expect sam.send(saving(sam, id)) fails e and e.kind is :forbidden
    expect ian.send(saving(ian, id)) fails e and e.kind is :forbidden

    set_rule(ian, "Active", "Fails", :to("Canceled"))
    expect review_of(eve, id).overtaken == [when("Active", "Fails")]
    expect eve.send(saving(eve, id)) fails e and e.message.contains("doesn't change any rule")
  })
}

// ## Saving in a race or a crash

test "of three engineers who save an outcome for one rule at once, exactly one succeeds" {
  play(() => {
    simulate(only: [], () => {
      (sam, eve, _) = one_rule_and_case()
      (authors, outcomes) =
        ([eve, engineer("ian"), engineer("jo")], ["Trial", "Active", "Canceled"])
      saves =
        [0, 1, 2].map(i => saving(sam, propose(authors[i], "Active", "Fails", :to(outcomes[i]))))
      statuses = tasks.map_index(3, i => authors[i].post_call(saves[i]).status())
      expect statuses.count(status => status == 200) == 1
      winner = statuses.find(200) else never
      expect sam.send(Server.rules.list()).map(rule => rule.outcome.next) == [outcomes[winner]]
    })
  })
}

test "a case that's saved at the same time as a change either stops it, or comes after it" {
  play(() => {
    (sam, eve, _) = one_rule_and_case()
    id = propose(eve, "Active", "Fails", :to("Canceled"))
    (save, adding) =
      (saving(eve, id), Server.cases.add(case_of("Too", "Active", ["Fails"], "Past due")))
    simulate(only: [], () => {
      replies =
        tasks.map_index(2, i => if i == 0 { eve.post_call(save) } else { sam.post_call(adding) })
      expect replies[1].status() == 200
      if replies[0].status() == 200 {
        expect effects(sam, id) == [("Lapses", :broken)]
          and verdicts(sam) == [:disagrees, :disagrees]
        expect review_of(sam, id).impact.replayed == 1
      } else {
        expect replies[0].text_at("code") == "changed_elsewhere"
          and verdicts(sam) == [:agrees, :agrees]
      }
    })
  })
}

test "a promise that's made just as a change would break it either stops it, or comes after it" {
  play(() => {
    (_, sam, eve) = (with_example(), support("sam"), engineer("eve"))
    case_id = sam.send(Server.cases.add(promising(late_payer(), [])))
    id = propose(eve, "Canceled", "Payment succeeds", :actions(["Take payment"]))
    (save, update) = (
      saving(eve, id),
      Server.cases.update(case_id, Edit.of(promising(late_payer(), []), late_payer())),
    )
    simulate(only: [], () => {
      replies =
        tasks.map_index(2, i => if i == 0 { eve.post_call(save) } else { sam.post_call(update) })
      expect replies[1].status() == 200
      if replies[0].status() == 200 {
        expect effects(sam, id)[1] == ("Late payer", :recounted)
          and saved_case(sam, case_id).verdict is :disagrees
      } else {
        expect replies[0].text_at("code") == "changed_elsewhere"
          and saved_case(sam, case_id).verdict is :agrees
      }
    })
  })
}

test "a change is saved whole and once, even if the server crashes or its disk fails" {
  play(() => {
    (sam, eve, _) = one_rule_and_case()
    id = propose(eve, "Active", "Fails", :to("Canceled"))
    eve.send(Server.proposals.extend(id, when("Trial", "Pays"), rulebook.Outcome {
      next: "Active",
    }))

    (same_call, save) = (eve.with_header("idempotency-key", "k1"), saving(eve, id))
    _ = simulate(() => same_call.post_call(save))
    same_call.send(save)
    expect sam.send(Server.rules.list()).map(rule => rule.outcome.next) == ["Canceled", "Active"]
    expect sam.send(Server.changes.history()).size == 2
  })
}

// ## Withdrawing

test "only its author or an admin withdraws a proposal" {
  play(() => {
    eve = engineer("eve")
    add_terms(eve)
    withdrawing = Server.proposals.withdraw(propose(eve, "Trial", "Pays", :to("Active")))
    for other in [support("sam"), engineer("ian")] {
      expect other.send(withdrawing) fails e and e.kind is :forbidden
    }

    (if each(true, false) { copy eve } else { invited("ada", :admin).0 }).send(withdrawing)
    expect eve.send(Server.proposals.list()).is_empty()
  })
}

test "nobody edits, replays or withdraws a withdrawn proposal" {
  play(() => {
    (_, eve, lapse) = (with_example(), engineer("eve"), when("Past due", "Retries run out"))
    id = propose(eve, lapse.state, lapse.event, :no_rule)
    summary = review_of(eve, id).summary
    eve.send(Server.proposals.withdraw(id))
    for call in [
      Server.proposals.extend(id, lapse, Outcome { next: "Paused" }),
      Server.proposals.take_back(id, lapse),
      Server.proposals.withdraw(id),
    ] {
      expect eve.send(call) fails e and e.kind is :not_found
    }

    expect eve.send(Server.proposals.reword(id, Edit.of(summary, Summary { title: "New" }))) fails e
      and e.kind is :not_found
    expect eve.send(Server.proposals.try_out(id, lapse, none)) fails e and e.kind is :not_found
  })
}

test "of a save, a withdrawal and a comment at once, nothing that's accepted is lost" {
  play(() => {
    simulate(only: [], () => {
      clients = [engineer("eve"), with_example(), support("sam")]
      id = propose(clients[0], "Past due", "Retries run out", :to("Paused"))
      presses = [
        saving(clients[0], id),
        Server.proposals.withdraw(id),
        Server.discussions.comment(id, "No"),
      ]

      statuses = tasks.map_index(3, i => clients[i].post_call(presses[i]).status())
      (reader, is_saved) = (clients[2], statuses[0] == 200)
      expect statuses[..2].sorted() == [200, 404]
      expect (reader.send(Server.changes.review(id)) is :withdrawn(_)) == not is_saved
      expect reader.send(Server.changes.history()).size == if is_saved { 2 } else { 1 }
      expect reader.send(Server.discussions.thread(id)).size
        == if statuses[2] == 200 { 1 } else { 0 }
      expect statuses[2] == 200 or (statuses[2] == 404 and not is_saved)
    })
  })
}
