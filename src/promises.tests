// What a case promises about its actions.
import calls { Edit }
import tasks
import test_tabs
import server/scenarios { TestClient }
import ../share/replay { Frequency, Promise, Promises }
import ./actions { propose_actions }
import ./cases { case_of, Details, details_of, saved_case }
import ./changes { saving }
import ./discussions
import ./example { with_example }
import ./main { play }
import ./people { engineer, invited, support }
import ./proposals { effects }

with scenarios, test_tabs

pub fn promise(action: Str, frequency: Frequency) -> Promise { Promise { action, frequency } }

pub fn promising(take details: Details, promises: Promises) -> Details {
  details.script.promises = promises
  details
}

fn late_payer(frequency: Frequency = :at_least_once) -> Details {
  promising(case_of("Late payer", "Canceled", ["Payment succeeds"], "Canceled"), [
    promise("Refund", frequency),
  ])
}

fn two_failures() -> Details {
  promising(case_of("Two failures", "Active", ["Payment fails", "Payment fails"], "Past due"), [
    promise("Refund", :exactly(0)), promise("Send reminder", :exactly(1)),
  ])
}

fn propose_no_refund(author: TestClient) -> Text {
  propose_actions(author, "Canceled", "Payment succeeds", ["Take payment"])
}

fn rewrite(author: TestClient, id: Str, details: Details) {
  _ = author.send(Server.cases.update(id, Edit.of(details_of(author, id), details)))
}

test "only its author changes a case's promises, and a takeover keeps them" {
  play(() => {
    (admin, (sam, sam_id), sue) = (with_example(), invited("sam"), support("sue"))
    id = sam.send(Server.cases.add(two_failures()))
    expect saved_case(sam, id).verdict is :disagrees
      and sam.send(Server.cases.count_unsettled()) == 3
    for other in [engineer("eve"), sue, admin] {
      expect rewrite(other, id, promising(two_failures(), [])) fails e and e.kind is :forbidden
    }

    admin.send(Server.people.set_disabled(sam_id, true))
    sue.send(Server.cases.take_over(id))
    expect details_of(sue, id) == two_failures()
  })
}

test "a promise of 41 times, two for one action, and one that names a state are refused" {
  play(() => {
    (_, sam) = (with_example(), support("sam"))
    send = `{"details":{"title":"Late","script":{"start":"Trial","events":["Period ends"],"expected":"Trial","promises":[PROMISES]}}}`
    refund = `{"action":"Refund","frequency":{"exactly":40}}`
    for (promises, message) in [
      (refund.replace("40", "41"), "from 0 to 40"),
      (refund.replace("40", "-1"), "from 0 to 40"),
      ("{refund},{refund.replace("40", "0")}", "only one promise for each action"),
      (refund.replace("Refund", "Paused"), "in the glossary"),
    ] {
      reply = sam.post("/_calls/cases/add", send.replace("PROMISES", promises))
      expect reply.status() == 400 and reply.contains(message)
    }

    expect sam.post("/_calls/cases/add", send.replace("PROMISES", refund)).status() == 200
  })
}

test "the same promises in another order aren't an edit" {
  play(() => {
    (_, sam, eve) = (with_example(), support("sam"), engineer("eve"))
    reordered = promising(two_failures(), two_failures().script.promises.reversed())
    id = sam.send(Server.cases.add(each(two_failures(), reordered)))
    late = saving(eve, propose_actions(eve, "Past due", "Payment fails", []))
    rewrite(sam, id, each(two_failures(), reordered))
    expect sam.send(Server.discussions.thread(id)).is_empty()
    eve.send(late)
    expect saved_case(sam, id).verdict is :agrees
  })
}

test "a promise that's made just as a change would break it either stops it, or comes after it" {
  play(() => {
    (_, sam, eve) = (with_example(), support("sam"), engineer("eve"))
    case_id = sam.send(Server.cases.add(promising(late_payer(), [])))
    id = propose_no_refund(eve)
    (save, update) = (
      saving(eve, id),
      Server.cases.update(case_id, Edit.of(promising(late_payer(), []), late_payer())),
    )
    simulate(only: [], () => {
      replies =
        tasks.map_index(2, i => if i == 0 { eve.post_call(save) } else { sam.post_call(update) })
      expect replies[1].status() == 200
      if replies[0].status() == 200 {
        expect effects(sam, id)[1] == ("Late payer", :recounted)
          and saved_case(sam, case_id).verdict is :disagrees
      } else {
        expect replies[0].text_at("code") == "changed_elsewhere"
          and saved_case(sam, case_id).verdict is :agrees
      }
    })
  })
}
