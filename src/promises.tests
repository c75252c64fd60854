// What a case promises about its actions.
import calls { Edit, Seen }
import tasks
import test_tabs { BrowserTab, css }
import server/scenarios { TestClient, kill, start }
import ../share/replay { Frequency }
import ../share/terms { Description }
import ./cases { Details, Standing }
import ./discussions
import ./glossary
import ./helpers {
  case_of, counts, details_of, effects, engineer, invited, promise, promising, propose, saved_case,
  saving, set_rule, support, with_example, write_case,
}
import ./main { play }
import ./people
import ./proposals

with scenarios, test_tabs

fn late_payer(frequency: Frequency = :at_least_once) -> Details {
  promising(case_of("Late payer", "Canceled", ["Payment succeeds"], "Canceled"), [
    promise("Refund", frequency),
  ])
}

fn two_failures() -> Details {
  promising(case_of("Two failures", "Active", ["Payment fails", "Payment fails"], "Past due"), [
    promise("Refund", :exactly(0)), promise("Send reminder", :exactly(1)),
  ])
}

fn rewrite(author: TestClient, id: Str, details: Details) {
  _ = author.send(Server.cases.update(id, Edit.of(details_of(author, id), details)))
}

test "only its author changes a case's promises, and a takeover keeps them" {
  play(() => {
    (admin, (sam, sam_id), sue) = (with_example(), invited("sam"), support("sue"))
    id = sam.send(Server.cases.add(two_failures()))
    expect saved_case(sam, id).verdict is :disagrees
      and sam.send(Server.cases.count_unsettled()) == 3
    for other in [engineer("eve"), sue, admin] {
      expect rewrite(other, id, promising(two_failures(), [])) fails e and e.kind is :forbidden
    }

    admin.send(Server.people.set_disabled(sam_id, true))
    sue.send(Server.cases.take_over(id))
    expect details_of(sue, id) == two_failures()
  })
}

test "a promise of 41 times, two for one action, and one that names a state are refused" {
  play(() => {
    (_, sam) = (with_example(), support("sam"))
    send = `{"details":{"title":"Late","script":{"start":"Trial","events":["Period ends"],"expected":"Trial","promises":[PROMISES]}}}`
    refund = `{"action":"Refund","frequency":{"exactly":40}}`
    for (promises, message) in [
      (refund.replace("40", "41"), "from 0 to 40"),
      (refund.replace("40", "-1"), "from 0 to 40"),
      ("{refund},{refund.replace("40", "0")}", "only one promise for each action"),
      (refund.replace("Refund", "Paused"), "in the glossary"),
    ] {
      reply = sam.post("/_calls/cases/add", send.replace("PROMISES", promises))
      expect reply.status() == 400 and reply.contains(message)
    }

    expect sam.post("/_calls/cases/add", send.replace("PROMISES", refund)).status() == 200
  })
}

test "the same promises in another order aren't an edit" {
  play(() => {
    (_, sam, eve) = (with_example(), support("sam"), engineer("eve"))
    reordered = promising(two_failures(), two_failures().script.promises.reversed())
    id = sam.send(Server.cases.add(each(two_failures(), reordered)))
    late = saving(eve, propose(eve, "Past due", "Payment fails", :actions([])))
    rewrite(sam, id, each(two_failures(), reordered))
    expect sam.send(Server.discussions.thread(id)).is_empty()
    eve.send(late)
    expect saved_case(sam, id).verdict is :agrees
  })
}

test "a promise that's made just as a change would break it either stops it, or comes after it" {
  play(() => {
    (_, sam, eve) = (with_example(), support("sam"), engineer("eve"))
    case_id = sam.send(Server.cases.add(promising(late_payer(), [])))
    id = propose(eve, "Canceled", "Payment succeeds", :actions(["Take payment"]))
    (save, update) = (
      saving(eve, id),
      Server.cases.update(case_id, Edit.of(promising(late_payer(), []), late_payer())),
    )
    simulate(only: [], () => {
      replies =
        tasks.map_index(2, i => if i == 0 { eve.post_call(save) } else { sam.post_call(update) })
      expect replies[1].status() == 200
      if replies[0].status() == 200 {
        expect effects(sam, id)[1] == ("Late payer", :recounted)
          and saved_case(sam, case_id).verdict is :disagrees
      } else {
        expect replies[0].text_at("code") == "changed_elsewhere"
          and saved_case(sam, case_id).verdict is :agrees
      }
    })
  })
}

test "taking a refund away breaks the case that promises one, until it's put back" {
  play(() => {
    (_, sam, eve) = (with_example(), support("sam"), engineer("eve"))
    expect saved_case(sam, sam.send(Server.cases.add(late_payer()))).verdict is :agrees
    id = propose(eve, "Canceled", "Payment succeeds", :actions(["Take payment"]))
    tab = eve.open_tab("/changes/{id}")
    for button in ["Save this change", "Save anyway"] { tab.click(button) }
    if each(false, true) {
      kill()
      start([])
    }

    unkept = "Unkept: Refund at least once, but the total is 0."
    tab.reload()
    expect tab.is_visible("Change 2") and tab.is_visible("7 cases replayed, 5 unaffected.")
    expect counts(tab) == ["1", "0", "0", "1", "0"]
    expect tab.texts(css(".difference h3")) == ["Late payer", "Pays after being canceled"]
    expect tab.texts(css(".difference .badge")) == ["Broken", "Different actions"]
    expect tab.texts(css(".totals li")) == ["Refund 1 → 0", "Refund 1 → 0"]
    expect tab.texts(css(".unkept li")) == [unkept]

    overview = sam.open_tab("/")
    expect overview.texts(css("nav .badge")) == ["3 unsettled"]
    expect overview.texts(css("#unsettled h3"))[0] == "Late payer"
    expect overview.texts(css("#unsettled article:first-child .unkept li")) == [unkept]

    back = propose(eve, "Canceled", "Payment succeeds", :actions(["Take payment", "Refund"]))
    tab.visit("/changes/{back}")
    expect tab.texts(css(".difference .badge")) == ["Repaired", "Different actions"]
    expect tab.texts(css(".totals li")) == ["Refund 0 → 1", "Refund 0 → 1"]
      and tab.count(css(".unkept")) == 0
  })
}

test "the list of cases says why one disagrees though it ends as expected" {
  play(() => {
    (_, sam) = (with_example(), support("sam"))
    _ = sam.send(Server.cases.add(two_failures()))
    expect sam.open_tab("/cases").texts(css("tbody .unkept li"))
      == ["Unkept: Send reminder exactly once, but the total is 2."]
  })
}

test "a case that stops has totals so far, and promises that are neither kept nor unkept" {
  play(() => {
    (_, sam) = (with_example(), support("sam"))
    id = sam.send(
      Server.cases.add(
        promising(
          case_of(
            "Wants a break",
            "Active",
            ["Payment fails", "Customer pauses", "Payment succeeds"],
            "Past due",
          ),
          [
            promise("Send reminder", :exactly(1)),
            promise("Take payment", each(Frequency.exactly(0), :at_least_once)),
          ],
        )
      )
    )
    tab = sam.open_tab("/cases/{id}")
    expect tab.has_text(css(".finding"), "no rule for “Customer pauses” in Past due.")
    expect tab.is_visible("Stops early") and tab.texts(css("nav .badge")) == ["3 unsettled"]
    expect tab.texts(css(".totals li"))[0].starts_with("Take payment 0 so far (promised: ")
    expect tab.texts(css(".totals li"))[1..] == ["Send reminder 1 so far (promised: exactly once)"]
    expect not tab.screen().contains("kept") and tab.count(css(".finding button")) == 0
  })
}

test "a new promise stops a save and a new title doesn't, and the history keeps the promise" {
  play(() => {
    (_, sam, eve) = (with_example(), support("sam"), engineer("eve"))
    case_id = sam.send(Server.cases.add(late_payer()))
    id = propose(
      eve,
      "Canceled",
      "Payment succeeds",
      :actions(["Take payment"]),
      title: "New actions",
    )
    late = saving(eve, id)
    once = late_payer(frequency: :exactly(1))
    rewrite(sam, case_id, once)
    expect eve.send(late) fails e and e.code == "changed_elsewhere"

    again = saving(eve, id)
    rewrite(sam, case_id, Details { ..once, title: "Pays too late" })
    eve.send(again)
    scenarios.wait(1m)
    rewrite(sam, case_id, promising(once, []))
    tab = sam.open_tab("/cases/{case_id}")
    expect tab.is_visible("Agrees")
      and tab.texts(css(".thread p")) == [
        "Changed the promises from Refund at least once to Refund exactly once.",
        "Broke this case, by saving New actions.",
        "Changed the promises from Refund exactly once to none.",
      ]

    tab.visit("/changes/{id}")
    expect tab.texts(css(".difference .badge"))[0] == "Broken"
    expect tab.texts(css(".unkept li")) == ["Unkept: Refund exactly once, but the total is 0."]
  })
}

test "an action stays until its case is deleted and its proposal withdrawn, and then on record" {
  play(() => {
    (_, sam, eve) = (with_example(), support("sam"), engineer("eve"))
    for taken in ["refund", "paused"] {
      expect eve.send(Server.glossary.add(:action, taken, Description {})) fails e
        and e.message.contains("already in the glossary")
    }

    eve.send(Server.glossary.add(:action, "Late fee", Description {}))
    no_fee = promising(late_payer(), [promise("Late fee", :exactly(0))])
    case_id = sam.send(Server.cases.add(no_fee))
    id = propose(eve, "Past due", "Retries run out", :actions(["Late fee"]))
    steps = [
      (sam, Server.cases.delete(case_id, Seen.of(no_fee))),
      (eve, Server.proposals.withdraw(id)),
    ]
    first = each(0, 1)
    for (client, call) in [steps[first], steps[1 - first]] {
      expect eve.send(Server.glossary.remove("Late fee")) fails e and e.message.contains("needs it")
      client.send(call)
    }

    eve.send(Server.glossary.remove("Late fee"))
    expect sam.open_tab("/cases/{case_id}").texts(css("#script dd")).last() == "Late fee never"
    expect sam.open_tab("/changes/{id}").texts(css("#edited-rules .action")) == ["Late fee"]
  })
}

fn promise_exactly(tab: BrowserTab, action: Str, times: Str) {
  tab.click("Promise {action}")
  tab.type("How often: {action}", "exactly")
  tab.type("Times: {action}", times)
}

test "support makes promises in the editor, and sees the verdict on them before saving" {
  play(() => {
    (_, sam) = (with_example(), support("sam"))
    tab = sam.open_tab("/cases/new")
    write_case(tab, "Two failures", "Active", ["Payment fails", "Payment fails"], "Past due")
    promise_exactly(tab, "Send reminder", "41")
    expect tab.is_disabled("Promise Send reminder") and tab.count(css(".finding")) == 0
    tab.click("Save case")
    expect tab.has_text(css("form"), "Enter a whole number from 0 to 40.")

    tab.type("Times: Send reminder", "1")
    promise_exactly(tab, "Refund", "0")
    tab.click("Promise Take payment")
    expect tab.texts(css(".promise .action")) == ["Take payment", "Refund", "Send reminder"]
    expect tab.is_visible("Disagrees")
      and tab.texts(css(".unkept li")) == [
        "Unkept: Take payment at least once, but the total is 0.",
        "Unkept: Send reminder exactly once, but the total is 2.",
      ]

    tab.click("Drop the promise of Take payment")
    tab.click("Save case")
    expect tab.texts(css(".totals li"))
      == ["Refund 0 (promised: never)", "Send reminder 2 (promised: exactly once)"]
    expect sam.send(Server.cases.list())[6].details == two_failures()
  })
}

test "an unsaved draft keeps its promises through a look at another screen, and a reload" {
  play(() => {
    (_, sam) = (with_example(), support("sam"))
    tab = sam.open_tab("/cases/new")
    if each(true, false) {
      write_case(tab, "Two failures", "Active", ["Payment fails", "Payment fails"], "Past due")
      promise_exactly(tab, "Send reminder", "2")
    } else {
      tab.visit("/cases/{sam.send(Server.cases.add(two_failures()))}/edit")
      tab.click("Drop the promise of Refund")
      tab.type("Times: Send reminder", "2")
    }

    tab.click("Promise Take payment")
    if each(true, false) {
      tab.click("Glossary")
      tab.back()
    } else {
      tab.reload()
    }

    tab.click("Save case")
    expect sam.send(Server.cases.list())[6].details == promising(two_failures(), [
      promise("Send reminder", :exactly(2)), promise("Take payment", :at_least_once),
    ])
  })
}

test "a draft's promise can be dropped after its action has left the glossary" {
  play(() => {
    admin = with_example()
    admin.send(Server.glossary.add(:action, "Late fee", Description {}))
    tab = admin.open_tab("/cases/new")
    write_case(tab, "Renews", "Active", ["Period ends"], "Active")
    tab.click("Promise Late fee")
    admin.send(Server.glossary.remove("Late fee"))
    tab.reload()
    tab.click("Save case")
    expect tab.has_text(css("form"), "no longer in the glossary")
    tab.click("Drop the promise of Late fee")
    tab.click("Save case")
    expect tab.texts(css("h1")) == ["Renews"]
  })
}

test "a promise that's made in two editors at once is saved once" {
  play(() => {
    (_, sam) = (with_example(), support("sam"))
    id = sam.send(Server.cases.add(two_failures()))
    tab = sam.open_tab("/cases/{id}/edit")
    tab.click("Promise Take payment")
    wanted = promising(
      two_failures(),
      two_failures().script.promises + [promise("Take payment", :at_least_once)],
    )
    rewrite(sam, id, wanted)
    scenarios.wait(5s)
    expect tab.texts(css(".promise .action")) == ["Take payment", "Refund", "Send reminder"]
    tab.click("Save case")
    expect details_of(sam, id) == wanted
  })
}

test "its author accepts the rules' totals, having seen what the promises become" {
  play(() => {
    (_, sam) = (with_example(), support("sam"))
    id = sam.send(Server.cases.add(two_failures()))
    expect engineer("eve").open_tab("/cases/{id}").count(css(".accepting, .finding button")) == 0
    tab = sam.open_tab("/cases/{id}")
    expect tab.texts(css(".accepting"))
      == ["If you accept what the rules do, you'll promise Send reminder exactly 2 times instead."]
    tab.click("Accept the rules' totals")
    expect tab.is_visible("Agrees") and tab.count(css(".finding button")) == 0
    expect tab.texts(css(".thread p")) == [
      "Changed the promises from Refund never, Send reminder exactly once to Refund never, Send reminder exactly 2 times.",
    ]
  })
}

test "accepting another state also replaces each unkept promise, and leaves those that are kept" {
  play(() => {
    (_, sam) = (with_example(), support("sam"))
    events: List<Text> = List.filled(40, "Payment fails")
    id = sam.send(Server.cases.add(promising(case_of("Never pays", "Trial", events, "Canceled"), [
      promise("Refund", :at_least_once),
      promise("Send reminder", each(Frequency.at_least_once, :exactly(39))),
    ])))
    was_kept = details_of(sam, id).script.promises[1].frequency is :at_least_once
    sam.open_tab("/cases/{id}").click("Expect Trial and these totals")
    expect details_of(sam, id) == promising(case_of("Never pays", "Trial", events, "Trial"), [
      promise("Refund", :exactly(0)),
      promise("Send reminder", if was_kept { :at_least_once } else { :exactly(40) }),
    ])
  })
}

test "an acceptance is refused if any total has changed since it was shown, promised or not" {
  play(() => {
    (_, sam, eve) = (with_example(), support("sam"), engineer("eve"))
    id = sam.send(Server.cases.add(two_failures()))
    trail = saved_case(sam, id).trail
    seen = Standing { script: two_failures().script, ending: trail.ending, totals: trail.totals }
    accepting = Server.cases.accept_ending(id, Seen.of(seen))
    expect eve.send(accepting) fails e and e.kind is :forbidden
    taken = each(List<Text>(), ["Send reminder", "Take payment"])
    set_rule(eve, "Past due", "Payment fails", :actions(taken))
    expect sam.send(accepting) fails e and e.code == "changed_elsewhere"
    expect details_of(sam, id) == two_failures()
  })
}
