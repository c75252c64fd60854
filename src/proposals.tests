import server/scenarios
import ./cases
import ./glossary
import ./helpers {
  add_terms, case_of, effects, engineer, invited, propose, review_of, support, when,
}
import ./main { play }
import ./roles { Role }

with scenarios

test "a proposal's edits are replayed together, against the cases as they are now" {
  play(() => {
    (sam, eve) = (support("sam"), engineer("eve"))
    add_terms(eve)
    id = propose(eve, "Trial", "Pays", :to("Active"))
    expect effects(sam, id) == []

    _ = sam.send(Server.cases.add(case_of("Lapses", "Trial", ["Pays", "Fails"], "Past due")))
    expect effects(sam, id) == [("Lapses", :shifted)]

    (failing, lapse) = (when("Active", "Fails"), Outcome { next: "Past due" })
    expect eve.send(Server.proposals.try_out(none, failing, lapse)).differences.is_empty()
    expect eve.send(Server.proposals.try_out(id, failing, lapse)).tally().repaired == 1
    expect effects(sam, id) == [("Lapses", :shifted)]

    eve.send(Server.proposals.extend(id, failing, lapse))
    expect effects(sam, id) == [("Lapses", :repaired)]
    eve.send(Server.proposals.take_back(id, when("Trial", "Pays")))
    expect effects(sam, id) == []
  })
}

test "a second outcome for the same state and event replaces the first" {
  play(() => {
    eve = engineer("eve")
    add_terms(eve)
    id = propose(eve, "Active", "Fails", :to("Past due"))
    eve.send(Server.proposals.extend(id, when("Active", "Fails"), Outcome { next: "Canceled" }))
    changes = review_of(eve, id).impact.changes
    expect changes.map(it => it.after?.next) == [some("Canceled")]
  })
}

test "a proposal has to change something, in the glossary's words" {
  play(() => {
    eve = engineer("eve")
    add_terms(eve)
    expect propose(eve, "Trial", "Pays", :no_rule) fails e
      and e.message == "That's how the rule is already."
    expect propose(eve, "Trial", "Pays", :to("Frozen")) fails e and e.message.contains("glossary")
    expect propose(eve, "Pays", "Trial", :to("Active")) fails e and e.message.contains("glossary")
    expect eve.send(Server.proposals.list()).is_empty()
  })
}

test "only its author changes a proposal, and support can't make one" {
  play(() => {
    eve = engineer("eve")
    add_terms(eve)
    id = propose(eve, "Trial", "Pays", :to("Active"))
    summary = review_of(eve, id).summary
    (other, _) = invited("bo", each(Role.support, Role.engineer, Role.admin))
    expect not review_of(other, id).is_mine
    for call in [
      Server.proposals.extend(id, when("Active", "Pays"), Outcome { next: "Active" }),
      Server.proposals.take_back(id, when("Trial", "Pays")),
    ] {
      expect other.send(call) fails e and e.kind is :forbidden
    }

    rewording = Server.proposals.reword(id, Edit.of(summary, Summary { title: "Mine" }))
    expect other.send(rewording) fails e and e.kind is :forbidden
    expect propose(support("sam"), "Trial", "Pays", :to("Active")) fails e and e.kind is :forbidden
  })
}

test "only its author or an admin withdraws a proposal" {
  play(() => {
    eve = engineer("eve")
    add_terms(eve)
    withdrawing = Server.proposals.withdraw(propose(eve, "Trial", "Pays", :to("Active")))
    for other in [support("sam"), engineer("ian")] {
      expect other.send(withdrawing) fails e and e.kind is :forbidden
    }

    (if each(true, false) { copy eve } else { invited("ada", :admin).0 }).send(withdrawing)
    expect eve.send(Server.proposals.list()).is_empty()
  })
}

test "an outcome that isn't in the glossary can't be tried out" {
  play(() => {
    (sam, eve) = (support("sam"), engineer("eve"))
    add_terms(eve)
    _ = sam.send(Server.cases.add(case_of("Converts", "Trial", ["Pays"], "Active")))
    eve.send(Server.glossary.remove("Canceled"))
    next = each(Text("Canceled"), "x".repeat(10_000))
    expect sam.send(Server.proposals.try_out(none, when("Trial", "Pays"), Outcome { next })) fails e
      and e.message.contains("in the glossary")
  })
}
