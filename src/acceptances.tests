// The calls that accept the rules' endings. That includes `cases.accept_ending`, which accepts one.
import calls { Edit }
import tasks
import server/scenarios { TestClient, kill, start }
import ../share/replay { Verdict }
import ../share/terms { Description }
import ./cases { Details }
import ./glossary
import ./helpers {
  Aftermath, accepting, accepting_one, aftermath, case_of, details_of, effects, engineer, expecting,
  fails_then_cancels, five_cases, gives_up, invited, notes_on, one_rule_and_case, promise, propose,
  review_of, save_canceling, saved_case, saving, set_rule, support, two_failures, with_example,
  with_reminder,
}
import ./main { play }
import ./proposals
import ./rules

with scenarios

// ## One ending

test "only its author accepts a case's ending, and only the one that they saw" {
  play(() => {
    (sam, eve, id) = one_rule_and_case()
    set_rule(eve, "Active", "Fails", :to("Canceled"))
    seen = Standing { script: details_of(sam, id).script, ending: :reached("Canceled") }
    late = Server.cases.accept_ending(id, Seen.of(seen))
    expect eve.send(late) fails e and e.message == "Only sam can change this case."
    set_rule(eve, "Active", "Fails", :to("Trial"))
    expect sam.send(late) fails e and e.code == "changed_elsewhere"
    expect details_of(sam, id).script.expected == "Past due"
  })
}

test "a case that stops has no ending to accept" {
  play(() => {
    (sam, _, _) = one_rule_and_case()
    id = sam.send(Server.cases.add(case_of("Converts", "Trial", ["Pays"], "Active")))
    expect sam.send(accepting_one(sam, id)) fails e
      and e.message.contains("stops at a missing rule")
  })
}

test "an acceptance is refused if any total has changed since it was shown, promised or not" {
  play(() => {
    (_, sam, eve) = (with_example(), support("sam"), engineer("eve"))
    id = sam.send(Server.cases.add(two_failures()))
    late = accepting_one(sam, id)
    expect eve.send(late) fails e and e.kind is :forbidden
    taken = each(List<Text>(), ["Send reminder", "Take payment"])
    set_rule(eve, "Past due", "Payment fails", :actions(taken))
    expect sam.send(late) fails e and e.code == "changed_elsewhere"
    expect details_of(sam, id) == two_failures()
  })
}

// ## What a change has left unsettled

fn left_by(reader: TestClient, change_id: Str) -> List<(Text, Verdict)> {
  reader.send(Server.acceptances.left_unsettled(change_id))
    .map(it => (it.details.title, it.verdict))
}

test "a change leaves unsettled the cases that it broke, until they agree again or are deleted" {
  play(() => {
    Aftermath { sam, eve, case_ids, change_id } = aftermath()
    expect effects(sam, change_id).map(it => it.1)
      == [:broken, :broken, :broken, :repaired, :shifted]
    expect sam.send(Server.cases.count_unsettled()) == 6
    expect left_by(each(copy sam, copy eve), change_id) == [
      ("Gives up", :disagrees),
      ("Fails, then cancels", :disagrees),
      ("Cancels, then pays", :stops),
    ]

    _ = sam.send(Server.cases.update(case_ids[0], expecting(gives_up(), "Leaving")))
    sam.send(Server.cases.delete(case_ids[1], Seen.of(fails_then_cancels())))
    expect left_by(sam, change_id) == [("Cancels, then pays", :stops)]
  })
}

test "what a change has left goes by today's rules, and each case as it is now" {
  play(() => {
    Aftermath { sam, eve, case_ids, change_id } = aftermath()
    rewritten = case_of("Gives up early", "Trial", ["Customer cancels"], "Paused")
    _ = sam.send(Server.cases.update(case_ids[0], Edit.of(gives_up(), rewritten)))
    _ = sam.send(Server.cases.add(gives_up()))
    set_rule(eve, "Leaving", "Payment succeeds", :to("Active"))
    left = sam.send(Server.acceptances.left_unsettled(change_id))
    expect left.map(it => it.details) == [rewritten, five_cases()[1], five_cases()[2]]
    expect left.map(it => it.trail.ending)
      == [:reached("Canceled"), :reached("Leaving"), :reached("Active")]
  })
}

test "a proposal leaves nothing unsettled, whether it's open or withdrawn" {
  play(() => {
    Aftermath { sam, eve, .. } = aftermath()
    id = propose(eve, "Past due", "Customer cancels", with_reminder("Paused"))
    expect effects(sam, id).has(("Cancels and waits", :broken)) and left_by(sam, id) == []
    eve.send(Server.proposals.withdraw(id))
    expect left_by(sam, id) == []
  })
}

// ## Several endings in one go

fn all_details(reader: TestClient) -> List<Details> {
  reader.send(Server.cases.list()).map(it => it.details)
}

test "accepting changes just the ticked cases, with the result and the note of doing so singly" {
  play(() => {
    Aftermath { sam, case_ids, change_id, .. } = aftermath()
    var wanted = all_details(sam)
    (book, change) = (sam.send(Server.rules.list()), review_of(sam, change_id))
    if each(true, false) {
      sam.send(accepting(sam, case_ids[..2]))
    } else {
      for id in case_ids[..2] { sam.send(accepting_one(sam, id)) }
    }

    kill()
    start([])
    wanted[6].script.expected = "Leaving"
    wanted[7].script.expected = "Leaving"
    wanted[7].script.promises[0].frequency = :exactly(2)
    expect all_details(sam) == wanted and sam.send(Server.cases.count_unsettled()) == 4
    expect case_ids.map(id => notes_on(sam, id)) == [
      [:rewrote(gives_up().script, wanted[6].script)],
      [:rewrote(fails_then_cancels().script, wanted[7].script)],
      [],
      [],
      [],
    ]

    expect sam.send(Server.rules.list()) == book and review_of(sam, change_id) == change
  })
}

type Meanwhile = start | events | expected | promises | ending | totals | deletion

test "nothing is accepted if one of the ticked cases has changed since it was shown" {
  play(() => {
    Aftermath { sam, eve, case_ids, .. } = aftermath()
    late = accepting(sam, case_ids[..2])
    var edited = fails_then_cancels()
    match each(Meanwhile.all) {
      // Neither of these two changes its ending or its totals.
      :start => edited.script.start = "Past due"
      :events => edited.script.events = ["Period ends", "Payment fails", "Customer cancels"]
      :expected => edited.script.expected = "Leaving"
      :promises => edited.script.promises = [promise("Send reminder", :exactly(1))]
      :ending => _ = save_canceling(eve, "Paused")
      :totals => set_rule(eve, "Active", "Payment fails", :actions(["Refund", "Send reminder"]))
      :deletion => sam.send(Server.cases.delete(case_ids[1], Seen.of(edited)))
    }

    if edited != fails_then_cancels() {
      _ = sam.send(Server.cases.update(case_ids[1], Edit.of(fails_then_cancels(), edited)))
    }

    before = all_details(sam)
    expect sam.send(late) fails e
      and e.code == "changed_elsewhere"
      and e.message.contains("Look at the list again")
    expect all_details(sam) == before and notes_on(sam, case_ids[0]) == []
  })
}

test "a new title or story is kept, and doesn't stop an acceptance, nor does an unticked case" {
  play(() => {
    Aftermath { sam, case_ids, .. } = aftermath()
    late = accepting(sam, case_ids[..1])
    var reworded = Details { ..gives_up(), title: "Walks away", story: "They've had enough." }
    _ = sam.send(Server.cases.update(case_ids[0], Edit.of(gives_up(), reworded)))
    sam.send(Server.cases.delete(case_ids[1], Seen.of(fails_then_cancels())))
    sam.send(late)
    reworded.script.expected = "Leaving"
    expect details_of(sam, case_ids[0]) == reworded
  })
}

test "nothing is accepted if a ticked case is someone else's, whatever the caller's role" {
  play(() => {
    Aftermath { sam, case_ids, .. } = aftermath()
    (bo, _) = invited("bo", each(Role.support, Role.engineer, Role.admin))
    own_id = bo.send(Server.cases.add(gives_up()))
    before = all_details(sam)
    expect bo.send(accepting(bo, [own_id, case_ids[0]])) fails e
      and e.message == "Only sam can change this case."
    expect all_details(sam) == before and notes_on(sam, own_id) == []
  })
}

test "nothing is accepted if a ticked case stops early" {
  play(() => {
    Aftermath { sam, case_ids, .. } = aftermath()
    before = all_details(sam)
    expect sam.send(accepting(sam, case_ids[..3])) fails e and e.message.contains("missing rule")
    expect all_details(sam) == before and notes_on(sam, case_ids[0]) == []
  })
}

test "two acceptances and a save that come at once leave every ticked case accepted once, or none" {
  play(() => {
    Aftermath { sam, eve, case_ids, .. } = aftermath()
    calls = [
      (copy sam, accepting(sam, case_ids[..2])),
      (copy sam, accepting(sam, case_ids[..2].reversed())),
      (copy eve, saving(eve, propose(eve, "Active", "Payment fails", :actions([])))),
    ]

    // Each of the three puts the other two out of date.
    simulate(only: [], () => {
      replies = tasks.map_index(3, i => calls[i].0.post_call(calls[i].1))
      expect replies.filter(it => it.status() != 200).map(it => it.text_at("code"))
        == ["changed_elsewhere", "changed_elsewhere"]
      (expected, notes) = if replies[2].status() == 200 { ("Canceled", 0) } else { ("Leaving", 1) }
      for id in case_ids[..2] {
        expect details_of(sam, id).script.expected == expected and notes_on(sam, id).size == notes
      }
    })
  })
}

test "the ticked cases are accepted together and once, even if the server crashes or its disk fails" {
  play(() => {
    Aftermath { sam, case_ids, .. } = aftermath()
    (same_call, call) = (sam.with_header("idempotency-key", "k1"), accepting(sam, case_ids[..2]))
    _ = simulate(() => same_call.post_call(call))
    expect saved_case(sam, case_ids[0]).verdict == saved_case(sam, case_ids[1]).verdict
    same_call.send(call)
    for id in case_ids[..2] {
      expect saved_case(sam, id).verdict is :agrees and notes_on(sam, id).size == 1
    }
  })
}

test "cases whose events come to more than other calls may send are accepted in one go" {
  set_time_limit(5m)
  play(() => {
    (admin, event) = (with_example(), "𠮷".repeat(40))
    admin.send(Server.glossary.add(:event, event, Description {}))
    for state in ["Active", "Paused"] { set_rule(admin, state, event, :to(state)) }

    // Each has 6,400 bytes of events.
    longest = case_of("Longest", "Active", List.filled(40, event), "Active")
    ids = List.filled_by(320, _ => admin.send(Server.cases.add(longest)))
    set_rule(admin, "Active", event, :to("Paused"))
    expect admin.send(Server.cases.count_unsettled()) == 322
    admin.send(accepting(admin, ids))
    expect admin.send(Server.cases.count_unsettled()) == 2
  })
}
