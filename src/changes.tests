import tasks
import server/scenarios { TestClient, kill, start }
import ../share/replay { Verdict }
import ./cases
import ./helpers {
  case_of, details_of, effects, engineer, expecting, one_rule_and_case, propose, review_of, saving,
  set_rule, when,
}
import ./main { play }
import ./rules

with scenarios

fn verdicts(reader: TestClient) -> List<Verdict> {
  reader.send(Server.cases.list()).map(case => case.verdict)
}

test "a proposal changes nothing until it's saved, and then what it broke stays broken" {
  play(() => {
    (sam, eve, case_id) = one_rule_and_case()
    id = propose(eve, "Active", "Fails", :to("Canceled"))
    expect effects(eve, id) == [("Lapses", :broken)] and verdicts(sam) == [:agrees]

    eve.send(saving(eve, id))
    kill()
    start([])
    expect verdicts(sam) == [:disagrees] and eve.send(Server.proposals.list()).is_empty()
    expect eve.send(Server.rules.list()).map(rule => rule.outcome.next) == ["Canceled"]

    // The history goes on saying what happened at the time.
    _ = sam.send(Server.cases.update(case_id, expecting(details_of(sam, case_id), "Canceled")))
    expect verdicts(sam) == [:agrees] and effects(sam, id) == [("Lapses", :broken)]
    expect sam.send(Server.changes.history()).map(it => (it.number, it.author, it.tally.broken))
      == [(2, "eve", 1), (1, "eve", 0)]
  })
}

test "a removed rule stops its cases" {
  play(() => {
    (sam, eve, _) = one_rule_and_case()
    set_rule(eve, "Active", "Fails", :no_rule)
    expect verdicts(sam) == [:stops] and eve.send(Server.rules.list()).is_empty()
  })
}

type Meanwhile = case_added | ending_edited | rule_changed | proposal_extended

test "a change isn't saved if its replay is out of date" {
  play(() => {
    (sam, eve, case_id) = one_rule_and_case()
    id = propose(eve, "Active", "Fails", :to("Canceled"))
    late = saving(eve, id)
    match each(Meanwhile.case_added, :ending_edited, :rule_changed, :proposal_extended) {
      :case_added => _ = sam.send(Server.cases.add(case_of("Too", "Active", ["Fails"], "Past due")))
      :ending_edited =>
        _ = sam.send(Server.cases.update(case_id, expecting(details_of(sam, case_id), "Trial")))
      :rule_changed => set_rule(engineer("ian"), "Active", "Fails", :to("Active"))
      :proposal_extended => eve.send(
        Server.proposals.extend(id, when("Trial", "Pays"), rulebook.Outcome { next: "Active" })
      )
    }

    expect eve.send(late) fails e and e.message.contains("Read the replay again")
    expect eve.send(Server.rules.list()).all(rule => rule.outcome.next != "Canceled")
    eve.send(saving(eve, id))
  })
}

test "a case or a rule that has nothing to do with a change doesn't hold it up" {
  play(() => {
    (sam, eve, _) = one_rule_and_case()
    late = saving(eve, propose(eve, "Active", "Fails", :to("Canceled")))
    _ = sam.send(Server.cases.add(case_of("Converts", "Trial", ["Pays"], "Active")))
    set_rule(engineer("ian"), "Trial", "Pays", :to("Active"))
    eve.send(late)
  })
}

test "nobody saves someone else's proposal, or one that no longer changes anything" {
  play(() => {
    ((sam, eve, _), ian) = (one_rule_and_case(), engineer("ian"))
    id = propose(eve, "Active", "Fails", :to("Canceled"))
    expect sam.send(saving(sam, id)) fails e and e.kind is :forbidden
    expect ian.send(saving(ian, id)) fails e and e.kind is :forbidden

    set_rule(ian, "Active", "Fails", :to("Canceled"))
    expect review_of(eve, id).overtaken == [when("Active", "Fails")]
    expect eve.send(saving(eve, id)) fails e and e.message.contains("doesn't change any rule")
  })
}

test "of three engineers who save an outcome for one rule at once, exactly one succeeds" {
  play(() => {
    simulate(only: [], () => {
      (sam, eve, _) = one_rule_and_case()
      (authors, outcomes) =
        ([eve, engineer("ian"), engineer("jo")], ["Trial", "Active", "Canceled"])
      saves =
        [0, 1, 2].map(i => saving(sam, propose(authors[i], "Active", "Fails", :to(outcomes[i]))))
      statuses = tasks.map_index(3, i => authors[i].post_call(saves[i]).status())
      expect statuses.count(status => status == 200) == 1
      winner = statuses.find(200) else never
      expect sam.send(Server.rules.list()).map(rule => rule.outcome.next) == [outcomes[winner]]
    })
  })
}

test "a case that's saved at the same time as a change either stops it, or comes after it" {
  play(() => {
    (sam, eve, _) = one_rule_and_case()
    id = propose(eve, "Active", "Fails", :to("Canceled"))
    (save, adding) =
      (saving(eve, id), Server.cases.add(case_of("Too", "Active", ["Fails"], "Past due")))
    simulate(only: [], () => {
      replies =
        tasks.map_index(2, i => if i == 0 { eve.post_call(save) } else { sam.post_call(adding) })
      expect replies[1].status() == 200
      if replies[0].status() == 200 {
        expect effects(sam, id) == [("Lapses", :broken)]
          and verdicts(sam) == [:disagrees, :disagrees]
        expect review_of(sam, id).impact.replayed == 1
      } else {
        expect replies[0].text_at("code") == "changed_elsewhere"
          and verdicts(sam) == [:agrees, :agrees]
      }
    })
  })
}

test "a change is saved whole and once, even if the server crashes or its disk fails" {
  play(() => {
    (sam, eve, _) = one_rule_and_case()
    id = propose(eve, "Active", "Fails", :to("Canceled"))
    eve.send(Server.proposals.extend(id, when("Trial", "Pays"), rulebook.Outcome {
      next: "Active",
    }))

    (same_call, save) = (eve.with_header("idempotency-key", "k1"), saving(eve, id))
    _ = simulate(() => same_call.post_call(save))
    same_call.send(save)
    expect sam.send(Server.rules.list()).map(rule => rule.outcome.next) == ["Canceled", "Active"]
    expect sam.send(Server.changes.history()).size == 2
  })
}
