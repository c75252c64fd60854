// Accepting an ending is tested in acceptances.tests.
import tasks
import test_tabs
import server/scenarios
import ./discussions
import ./helpers {
  add_terms, case_of, details_of, engineer, expecting, invited, joined, promising, propose, rewrite,
  saved_case, saving, signed_in, support, two_failures, with_example,
}
import ./main { play }
import ./people

with scenarios

fn converts() -> Details { case_of("Converts", "Trial", ["Pays"], "Active") }

// ## Writing, editing and deleting

test "its author saves, edits and deletes a case, which colleagues can read" {
  play(() => {
    (sam, eve) = (support("sam"), engineer("eve"))
    add_terms(eve)
    id = sam.send(Server.cases.add(converts()))
    edited = sam.send(Server.cases.update(id, expecting(converts(), "Canceled")))
    listed = eve.send(Server.cases.list())
    expect listed.map(it => (it.author, it.is_mine, it.details.script.expected))
      == [("sam", false, "Canceled")]

    sam.send(Server.cases.delete(id, Seen.of(edited)))
    expect eve.send(Server.cases.one(id)) is :deleted(record) and record.details == edited
    expect eve.send(Server.cases.one("0")) fails e and e.message == "That case has been deleted."
  })
}

test "nobody changes or deletes someone else's case, whatever their role" {
  play(() => {
    sam = support("sam")
    add_terms(engineer("eve"))
    id = sam.send(Server.cases.add(converts()))
    (other, _) = invited("bo", each(Role.support, Role.engineer, Role.admin))
    expect other.send(Server.cases.update(id, expecting(converts(), "Canceled"))) fails e
      and e.message == "Only sam can change this case."
    expect other.send(Server.cases.delete(id, Seen.of(converts()))) fails e and e.kind is :forbidden
    expect details_of(sam, id) == converts()
  })
}

test "a screen that's out of date can't overwrite or delete a case" {
  play(() => {
    sam = support("sam")
    add_terms(engineer("eve"))
    id = sam.send(Server.cases.add(converts()))
    _ = sam.send(Server.cases.update(id, expecting(converts(), "Canceled")))
    expect sam.send(Server.cases.update(id, expecting(converts(), "Trial"))) fails e
      and e.code == "changed_elsewhere"
    expect sam.send(Server.cases.delete(id, Seen.of(converts()))) fails e
      and e.code == "changed_elsewhere"
  })
}

test "a case can only name states and events from the glossary, each in its place" {
  play(() => {
    eve = engineer("eve")
    add_terms(eve)
    id = eve.send(Server.cases.add(converts()))
    for wrong in [
      case_of("Unknown start", "Frozen", ["Pays"], "Active"),
      case_of("A state as an event", "Trial", ["Pays", "Active"], "Active"),
      case_of("An event as an ending", "Trial", ["Pays"], "Pays"),
    ] {
      expect eve.send(Server.cases.add(wrong)) fails e and e.message.contains("in the glossary")
      expect eve.send(Server.cases.update(id, Edit.of(converts(), wrong))) fails e
        and e.message.contains("in the glossary")
    }
  })
}

test "someone who hasn't been let in can't read or add cases" {
  play(() => {
    (eve, mal) = (engineer("eve"), joined("mal"))
    add_terms(eve)
    id = eve.send(Server.cases.add(converts()))
    expect mal.send(Server.cases.list()) fails e and e.kind is :forbidden
    expect mal.send(Server.cases.one(id)) fails e and e.kind is :forbidden
    expect mal.send(Server.cases.add(converts())) fails e and e.kind is :forbidden
  })
}

// ## Promises

test "a promise of 41 times, two for one action, and one that names a state are refused" {
  play(() => {
    (_, sam) = (with_example(), support("sam"))
    send = `{"details":{"title":"Late","script":{"start":"Trial","events":["Period ends"],"expected":"Trial","promises":[PROMISES]}}}`
    refund = `{"action":"Refund","frequency":{"exactly":40}}`
    for (promises, message) in [
      (refund.replace("40", "41"), "from 0 to 40"),
      (refund.replace("40", "-1"), "from 0 to 40"),
      ("{refund},{refund.replace("40", "0")}", "only one promise for each action"),
      (refund.replace("Refund", "Paused"), "in the glossary"),
    ] {
      reply = sam.post("/_calls/cases/add", send.replace("PROMISES", promises))
      expect reply.status() == 400 and reply.contains(message)
    }

    expect sam.post("/_calls/cases/add", send.replace("PROMISES", refund)).status() == 200
  })
}

test "the same promises in another order aren't an edit" {
  play(() => {
    (_, sam, eve) = (with_example(), support("sam"), engineer("eve"))
    reordered = promising(two_failures(), two_failures().script.promises.reversed())
    id = sam.send(Server.cases.add(each(two_failures(), reordered)))
    late = saving(eve, propose(eve, "Past due", "Payment fails", :actions([])))
    rewrite(sam, id, each(two_failures(), reordered))
    expect sam.send(Server.discussions.thread(id)).is_empty()
    eve.send(late)
    expect saved_case(sam, id).verdict is :agrees
  })
}

// ## Taking over

test "only its author changes a case's promises, and a takeover keeps them" {
  play(() => {
    (admin, (sam, sam_id), sue) = (with_example(), invited("sam"), support("sue"))
    id = sam.send(Server.cases.add(two_failures()))
    expect saved_case(sam, id).verdict is :disagrees
      and sam.send(Server.cases.count_unsettled()) == 3
    for other in [engineer("eve"), sue, admin] {
      expect rewrite(other, id, promising(two_failures(), [])) fails e and e.kind is :forbidden
    }

    admin.send(Server.people.set_disabled(sam_id, true))
    sue.send(Server.cases.take_over(id))
    expect details_of(sue, id) == two_failures()
  })
}

test "once its author has left, a case can be taken over by support, but not by an engineer"
    with test_tabs {
  play(() => {
    ((sam, sam_id), bo, eve, admin) =
      (invited("sam"), support("bo"), engineer("eve"), signed_in("admin"))
    add_terms(eve)
    id = sam.send(Server.cases.add(converts()))
    expect bo.send(Server.cases.take_over(id)) fails e and e.kind is :forbidden
    expect not bo.open_tab("/cases/{id}").is_visible("Take it over")

    admin.send(
      each(Server.people.set_disabled(sam_id, true), Server.people.set_role(sam_id, :waiting))
    )
    for other in [eve, admin] {
      expect not other.send(Server.cases.may_take_over(id))
      expect other.send(Server.cases.take_over(id)) fails e and e.kind is :forbidden
    }

    tab = bo.open_tab("/cases/{id}")
    tab.click("Take it over")
    expect tab.is_visible("Took this case over from sam, who has left.") and tab.is_visible("Edit")
    expect support("cy").send(Server.cases.take_over(id)) fails e and e.kind is :forbidden
  })
}

test "of two people who take over a case at once, exactly one gets it" {
  play(() => {
    ((sam, sam_id), takers) = (invited("sam"), [support("bo"), support("cy")])
    add_terms(engineer("eve"))
    id = sam.send(Server.cases.add(converts()))
    signed_in("admin").send(Server.people.set_disabled(sam_id, true))
    simulate(only: [], () => {
      statuses = tasks.map_index(2, i => takers[i].post_call(Server.cases.take_over(id)).status())
      expect statuses.sorted() == [200, 403]
      expect takers.map(it => saved_case(it, id).is_mine) == statuses.map(it => it == 200)
      expect takers[0].send(Server.discussions.thread(id)).map(it => it.happening)
        == [:took_over("sam")]
    })
  })
}

// ## A deleted case's record

test "nobody edits, settles, takes over, comments on or deletes a deleted case" with test_tabs {
  play(() => {
    (admin, (sam, sam_id), sue) = (with_example(), invited("sam"), support("sue"))
    owes = case_of("Owes and pauses", "Past due", ["Retries run out"], "Paused")
    id = sam.send(Server.cases.add(owes))
    sam.send(Server.cases.delete(id, Seen.of(owes)))
    record = sue.send(Server.cases.one(id))

    expect sam.send(Server.cases.update(id, expecting(owes, "Canceled"))) fails e
      and e.kind is :not_found
    standing = Standing { script: owes.script, ending: :reached("Canceled") }
    for call in [
      Server.cases.accept_ending(id, Seen.of(standing)),
      Server.cases.delete(id, Seen.of(owes)),
      Server.discussions.comment(id, "Why?"),
    ] {
      expect sam.send(call) fails e and e.kind is :not_found
    }

    admin.send(Server.people.set_disabled(sam_id, true))
    expect not sue.send(Server.cases.may_take_over(id))
    expect sue.send(Server.cases.take_over(id)) fails e and e.kind is :not_found
    expect sue.send(Server.cases.one(id)) == record
    expect sue.open_tab("/cases/{id}").is_visible("Nothing was said.")
  })
}

test "a case is recorded once, even if the server crashes or its disk fails as it's deleted" {
  play(() => {
    admin = with_example()
    case = copy admin.send(Server.cases.list())[0]
    same_call = admin.with_header("idempotency-key", "k1")
    deleting = Server.cases.delete(case.id, Seen.of(case.details))
    _ = simulate(() => same_call.post_call(deleting))
    same_call.send(deleting)
    expect admin.send(Server.cases.list()).size == 5
    expect admin.send(Server.cases.deleted()).map(it => it.id) == [case.id]
  })
}
