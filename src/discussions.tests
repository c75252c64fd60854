import calls { Seen }
import server/scenarios
import ./cases
import ./helpers { case_of, details_of, joined, one_rule_and_case, propose, saving }
import ./main { play }
import ./proposals

with scenarios

test "an objection stays with a proposal, whether it's saved or withdrawn" {
  play(() => {
    (sam, eve, _) = one_rule_and_case()
    (kept, dropped) = (
      propose(eve, "Active", "Fails", :to("Canceled")),
      propose(eve, "Trial", "Pays", :to("Active")),
    )
    for id in [copy kept, copy dropped] {
      sam.send(Server.discussions.comment(id, "Please don't."))
    }

    expect joined("mal").send(Server.discussions.comment(kept, "Hello")) fails e
      and e.kind is :forbidden

    eve.send(saving(eve, kept))
    eve.send(Server.proposals.withdraw(dropped))
    expect sam.send(Server.discussions.thread(kept)).map(it => it.happening)
      == [:commented("Please don't.")]
    expect sam.send(Server.discussions.thread(dropped)).map(it => it.happening)
      == [:commented("Please don't.")]
    expect sam.send(Server.discussions.comment(dropped, "Thanks")) fails e and e.kind is :not_found
  })
}

test "a deleted case keeps its discussion, and leaves others alone" {
  play(() => {
    (sam, eve, id) = one_rule_and_case()
    other = sam.send(Server.cases.add(case_of("Converts", "Trial", ["Pays"], "Active")))
    for subject in [copy id, copy other] { eve.send(Server.discussions.comment(subject, "Why?")) }
    sam.send(Server.cases.delete(id, Seen.of(details_of(sam, id))))
    expect eve.send(Server.discussions.thread(id)).map(it => it.happening) == [:commented("Why?")]
    expect eve.send(Server.discussions.thread(other)).size == 1
  })
}
