// The buttons that accept the rules' endings.
import calls { Edit, Seen }
import test_tabs { BrowserTab, css }
import server/scenarios { TestClient, becomes_true, kill, start, wait }
import ../../share/replay { Frequency }
import ../cases { Details }
import ../helpers {
  Aftermath, aftermath, case_of, counts, details_of, engineer, fails_then_cancels, gives_up,
  invited, notes_on, one_rule_and_case, promise, promising, propose, save_canceling, saved_case,
  saving, set_rule, support, two_failures, with_example, with_reminder,
}
import ../main { play }
import ../people
import ../proposals
import ../roles { Role }

with scenarios, test_tabs

// ## One ending, on its case's page

test "a disagreement is discussed, and settled when its author accepts the rules" {
  play(() => {
    (sam, eve, id) = one_rule_and_case()
    set_rule(eve, "Active", "Fails", :to("Canceled"))
    wait(1m)
    (eves_tab, tab) = (eve.open_tab("/cases/{id}"), sam.open_tab("/cases/{id}"))
    expect not eves_tab.is_visible("Expect Canceled instead")
    eves_tab.type("Your comment", "Finance asked for this.")
    eves_tab.click("Comment")
    expect becomes_true(15s, () => tab.is_visible("Finance asked for this."))

    tab.click("Expect Canceled instead")
    expect tab.is_visible("Agrees")
      and tab.texts(css(".thread p")) == [
        "Broke this case, by saving Active, Fails: Canceled.",
        "Finance asked for this.",
        "Changed the expected ending from Past due to Canceled.",
      ]
  })
}

test "its author accepts the rules' totals, having seen what the promises become" {
  play(() => {
    (_, sam) = (with_example(), support("sam"))
    id = sam.send(Server.cases.add(two_failures()))
    expect engineer("eve").open_tab("/cases/{id}").count(css(".accepting, .finding button")) == 0
    tab = sam.open_tab("/cases/{id}")
    expect tab.texts(css(".accepting"))
      == ["If you accept what the rules do, you'll promise Send reminder exactly 2 times instead."]
    tab.click("Accept the rules' totals")
    expect tab.is_visible("Agrees") and tab.count(css(".finding button")) == 0
    expect tab.texts(css(".thread p")) == [
      "Changed the promises from Refund never, Send reminder exactly once to Refund never, Send reminder exactly 2 times.",
    ]
  })
}

test "accepting another state also replaces each unkept promise, and leaves those that are kept" {
  play(() => {
    (_, sam) = (with_example(), support("sam"))
    events: List<Text> = List.filled(40, "Payment fails")
    id = sam.send(Server.cases.add(promising(case_of("Never pays", "Trial", events, "Canceled"), [
      promise("Refund", :at_least_once),
      promise("Send reminder", each(Frequency.at_least_once, :exactly(39))),
    ])))
    was_kept = details_of(sam, id).script.promises[1].frequency is :at_least_once
    sam.open_tab("/cases/{id}").click("Expect Trial and these totals")
    expect details_of(sam, id) == promising(case_of("Never pays", "Trial", events, "Trial"), [
      promise("Refund", :exactly(0)),
      promise("Send reminder", if was_kept { :at_least_once } else { :exactly(40) }),
    ])
  })
}

// ## A saved change's new endings, on its page

const button = "Accept the new endings"

fn open_list(person: TestClient, change_id: Str) -> BrowserTab {
  tab = person.open_tab("/changes/{change_id}")
  tab.click(button)
  tab
}

// Each row has a case, what it expects now, and what it would expect.
fn rows(tab: BrowserTab) -> List<Text> {
  tab.texts(css("dialog tbody :is(label, .titled, .expectation)"))
    .chunks(3)
    .map(row => row.join(" | "))
}

fn remaining(tab: BrowserTab) -> Text { tab.texts(css(".remaining")).join("") }

fn unsettled(tab: BrowserTab) -> Text { tab.texts(css("nav .badge")).join("") }

fn is_asked_to_look_again(tab: BrowserTab) -> Bool { tab.has_text(css("dialog"), "changed since") }

fn failing_row(ending: Str) -> Text {
  "Fails, then cancels | Canceled Take payment never, Send reminder exactly once"
    + " | {ending} Take payment never, Send reminder exactly 2 times"
}

test "support sees what each broken case would expect, and accepts them in one go" {
  play(() => {
    Aftermath { sam, case_ids, change_id, .. } = aftermath()
    tab = open_list(sam, change_id)
    expect rows(tab) == ["Gives up | Canceled | Leaving", failing_row("Leaving")]
    expect tab.is_checked("Gives up") and tab.is_checked("Fails, then cancels")
    expect remaining(tab)
      == "1 of this change's broken cases would remain unsettled. That includes 1 that stops early."
    expect unsettled(tab) == "6 unsettled"

    tab.set_network(each(:ok, :lost_reply(1)))
    tab.click("Accept 2 endings")
    wait(45s)
    if each(false, true) {
      kill()
      start([])
      tab.reload()
    }

    expect unsettled(tab) == "4 unsettled" and counts(tab) == ["3", "1", "1", "0", "0"]
    expect not tab.is_visible(button) and tab.count(css("dialog")) == 0
    for id in case_ids[..2] {
      expect saved_case(sam, id).verdict is :agrees and notes_on(sam, id).size == 1
    }

    expect details_of(sam, case_ids[1]).script.promises
      == [promise("Send reminder", :exactly(2)), promise("Take payment", :exactly(0))]
  })
}

test "a case that's unticked stays as it is, and is offered again" {
  play(() => {
    Aftermath { sam, case_ids, change_id, .. } = aftermath()
    tab = open_list(sam, change_id)
    tab.click("Gives up")
    tab.click("Fails, then cancels")
    expect remaining(tab).starts_with("3 of") and tab.is_disabled("Accept 0 endings")
    tab.click("Gives up")
    expect remaining(tab).starts_with("2 of")
    tab.click("Accept 1 ending")
    expect saved_case(sam, case_ids[0]).verdict is :agrees and unsettled(tab) == "5 unsettled"
    expect details_of(sam, case_ids[1]) == fails_then_cancels() and notes_on(sam, case_ids[1]) == []

    tab.click(button)
    expect rows(tab) == [failing_row("Leaving")] and tab.is_checked("Fails, then cancels")
  })
}

test "a list that's out of date is refused, and a new title doesn't put it out of date" {
  play(() => {
    Aftermath { sam, eve, case_ids, change_id } = aftermath()
    tab = open_list(sam, change_id)

    // Eve's change either overtakes Sam's press, or is drawn just before it.
    is_overtaken = each(true, false)
    if is_overtaken {
      tab.set_network(:late_request(2s))
      tab.click("Accept 2 endings")
    }

    set_rule(eve, "Active", "Payment fails", :actions([]))
    wait(10s)
    if not is_overtaken { tab.click("Accept 2 endings") }
    expect is_asked_to_look_again(tab)
    expect case_ids[..2].map(id => details_of(sam, id)) == [gives_up(), fails_then_cancels()]
    expect rows(tab)[1].ends_with("| Leaving Take payment never, Send reminder exactly once")

    tab.set_network(:ok)
    retitled = Details { ..gives_up(), title: "Walks away" }
    _ = sam.send(Server.cases.update(case_ids[0], Edit.of(gives_up(), retitled)))
    wait(10s)
    tab.click("Accept 2 endings")
    expect case_ids[..2].map(id => details_of(sam, id))
      == [expecting_leaving(retitled), expecting_leaving(fails_then_cancels())]
  })
}

fn expecting_leaving(take details: Details) -> Details {
  details.script.expected = "Leaving"
  details
}

test "ticking or unticking one case doesn't hide a change to another" {
  play(() => {
    Aftermath { sam, eve, case_ids, change_id } = aftermath()
    tab = open_list(sam, change_id)
    set_rule(eve, "Active", "Payment fails", :actions([]))
    wait(10s)
    tab.click("Gives up")
    tab.click("Accept 1 ending")
    expect is_asked_to_look_again(tab) and details_of(sam, case_ids[1]) == fails_then_cancels()
  })
}

test "a change to an unticked case doesn't stop the others" {
  play(() => {
    Aftermath { sam, eve, case_ids, change_id } = aftermath()
    tab = open_list(sam, change_id)
    tab.click("Fails, then cancels")
    set_rule(eve, "Active", "Payment fails", :actions([]))
    wait(10s)
    tab.click("Accept 1 ending")
    expect case_ids[..2].map(id => details_of(sam, id))
      == [expecting_leaving(gives_up()), fails_then_cancels()]
  })
}

test "a case that joins or leaves the open list stops the next press" {
  play(() => {
    Aftermath { sam, eve, case_ids, change_id } = aftermath()
    tab = open_list(sam, change_id)
    does_join = each(true, false)
    if does_join {
      set_rule(eve, "Leaving", "Payment succeeds", :to("Active"))
    } else {
      sam.send(Server.cases.delete(case_ids[1], Seen.of(fails_then_cancels())))
    }

    wait(10s)
    tab.click(if does_join { "Accept 3 endings" } else { "Accept 1 ending" })
    expect is_asked_to_look_again(tab) and details_of(sam, case_ids[0]) == gives_up()
  })
}

test "there's no button once nothing is left to accept" {
  play(() => {
    Aftermath { sam, case_ids, change_id, .. } = aftermath()
    left_open = open_list(sam, change_id)
    sam.send(Server.cases.delete(case_ids[0], Seen.of(gives_up())))
    tab = sam.open_tab("/cases/{case_ids[1]}")
    tab.click("Expect Leaving and these totals")
    tab.visit("/changes/{change_id}")
    expect tab.is_visible("Change 2") and not tab.is_visible(button)

    wait(10s)
    expect left_open.is_visible("There's nothing left to accept.")
      and left_open.is_disabled("Accept 0 endings")
  })
}

test "each change lists the cases that it broke, with the endings that today's rules give" {
  play(() => {
    Aftermath { sam, eve, change_id, .. } = aftermath()
    third = save_canceling(eve, "Paused")
    expect rows(open_list(sam, change_id))
      == ["Gives up | Canceled | Paused", failing_row("Paused")]
    tab = open_list(sam, third)
    expect rows(tab) == ["Cancels and waits | Canceled | Paused"]
    expect remaining(tab) == "0 of this change's broken cases would remain unsettled."
  })
}

test "a proposal has no button, whether it's open or withdrawn" {
  play(() => {
    Aftermath { sam, eve, .. } = aftermath()
    id = propose(eve, "Past due", "Customer cancels", with_reminder("Paused"))
    tab = sam.open_tab("/changes/{id}")
    expect counts(tab)[0] == "1" and not tab.is_visible(button)
    eve.send(Server.proposals.withdraw(id))
    tab.reload()
    expect tab.is_visible("Past due, Customer cancels: Paused") and not tab.is_visible(button)
  })
}

test "any colleague accepts their own cases, and other people's remain unsettled" {
  play(() => {
    (_, sam, eve) = (with_example(), support("sam"), engineer("eve"))
    (bo, _) = invited("bo", each(Role.support, Role.engineer, Role.admin))
    sams_id = sam.send(Server.cases.add(gives_up()))
    bos_id = bo.send(Server.cases.add(fails_then_cancels()))
    change_id = save_canceling(eve, "Leaving")
    expect not eve.open_tab("/changes/{change_id}").is_visible(button)

    tab = open_list(bo, change_id)
    expect rows(tab)
      == [failing_row("Leaving"), "Gives up Only sam can accept this. | Canceled | Leaving"]
    expect tab.count(css("dialog input")) == 1
    expect remaining(tab) == "1 of this change's broken cases would remain unsettled."
    tab.click("Accept 1 ending")
    expect saved_case(sam, bos_id).verdict is :agrees and details_of(sam, sams_id) == gives_up()
    expect not tab.is_visible(button)
  })
}

test "someone who takes over a broken case can then accept its new ending" {
  play(() => {
    (admin, (sam, sam_id), sue) = (with_example(), invited("sam"), support("sue"))
    id = sam.send(Server.cases.add(gives_up()))
    change_id = propose(admin, "Past due", "Customer cancels", :to("Leaving"))
    admin.send(saving(admin, change_id))
    admin.send(Server.people.set_disabled(sam_id, true))
    tab = sue.open_tab("/changes/{change_id}")
    expect tab.is_visible("Change 2") and not tab.is_visible(button)

    for label in ["Gives up", "Take it over"] { tab.click(label) }
    tab.back()
    for label in [button, "Accept 1 ending"] { tab.click(label) }
    tab.visit("/cases/{id}")
    expect tab.is_visible("A case by sue") and tab.is_visible("Agrees")
    expect unsettled(tab) == "2 unsettled"
    expect tab.texts(css(".thread p")) == [
      "Broke this case, by saving Past due, Customer cancels: Leaving.",
      "Took this case over from sam, who has left.",
      "Changed the expected ending from Canceled to Leaving.",
    ]
  })
}

test "an engineer takes a refund off, and support accepts that it's never given" {
  play(() => {
    (_, sam, eve) = (with_example(), support("sam"), engineer("eve"))
    late_payer = case_of("Late payer", "Canceled", ["Payment succeeds"], "Canceled")
    id = sam.send(Server.cases.add(promising(late_payer, [promise("Refund", :at_least_once)])))
    eves_tab = eve.open_tab("/rules/one?state=Canceled&event=Payment%20succeeds")
    eves_tab.click("Refund")
    expect eves_tab.has_text(css(".carried"), "The payment is refunded.")
    eves_tab.click("Propose this")
    expect eves_tab.texts(css("h1")) == ["“Payment succeeds” in Canceled: change its actions"]
    expect not eves_tab.is_visible(button)
    for label in ["Save this change", "Save anyway"] { eves_tab.click(label) }

    tab = sam.open_tab(eves_tab.address())
    tab.click(button)
    expect rows(tab) == ["Late payer | Canceled Refund at least once | Canceled Refund never"]
    tab.click("Accept 1 ending")
    expect details_of(sam, id) == promising(late_payer, [promise("Refund", :exactly(0))])
  })
}

test "one confirmation settles a thousand cases, on every page of the list" {
  set_time_limit(5m)
  play(() => {
    (_, sam, eve) = (with_example(), support("sam"), engineer("eve"))
    for _ in 0..1_000 { _ = sam.send(Server.cases.add(gives_up())) }
    tab = open_list(sam, save_canceling(eve, "Leaving"))
    expect unsettled(tab) == "1002 unsettled" and rows(tab).size == 25
    tab.click("Accept 1,000 endings")
    expect unsettled(tab) == "2 unsettled" and not tab.is_visible(button)
  })
}
