// A deleted case's record, and the list of them.
import calls { Seen }
import test_tabs { css }
import server/scenarios { kill, start }
import ../cases { Details }
import ../discussions
import ../helpers { case_of, effects, engineer, invited, propose, saving, support, with_example }
import ../main { play }
import ../people

with scenarios, test_tabs

test "someone whose case was taken over and deleted can see what happened" {
  play(() => {
    (admin, (sam, sam_id), sue) = (with_example(), invited("sam"), support("sue"))
    owes = case_of("Owes and pauses", "Past due", ["Retries run out"], "Paused")
    id = sam.send(Server.cases.add(Details { ..owes, story: "They ask for time." }))
    expect sam.send(Server.cases.count_unsettled()) == 3

    admin.send(Server.people.set_role(sam_id, :waiting))
    sues_tab = sue.open_tab("/cases/{id}")
    for button in ["Take it over", "Delete", "Delete case"] { sues_tab.click(button) }
    admin.send(Server.people.set_role(sam_id, :support))
    if each(false, true) {
      kill()
      start([])
    }

    expect sam.send(Server.cases.list()).size == 6 and sam.send(Server.cases.count_unsettled()) == 2
    tab = sam.open_tab("/cases/{id}")
    expect tab.texts(css("h1")) == ["Owes and pauses"] and tab.is_visible("They ask for time.")
    expect tab.texts(css("main .badge")) == ["Deleted"]
    expect tab.has_text(css("hgroup"), "Deleted by sue, ")
    expect tab.texts(css("#script dd")) == ["Past due", "Retries run out", "Paused"]
    expect tab.texts(css(".thread p")) == ["Took this case over from sam, who has left."]
    expect tab.count(css("main button, main form, .chart")) == 0
  })
}

test "a deleted case drops out of a replay, and its record doesn't mention the change" {
  play(() => {
    (_, sam, eve) = (with_example(), support("sam"), engineer("eve"))
    gives_up = case_of("Gives up", "Past due", ["Retries run out"], "Canceled")
    case_id = sam.send(Server.cases.add(gives_up))
    id = propose(eve, "Past due", "Retries run out", :to("Paused"))
    expect effects(eve, id).filter(it => it.1 is :broken).map(it => it.0)
      == ["Never updates their card", "Gives up"]

    late = saving(eve, id)
    sam.send(Server.cases.delete(case_id, Seen.of(gives_up)))
    expect eve.send(late) fails e and e.code == "changed_elsewhere"

    tab = eve.open_tab("/changes/{id}")
    expect tab.is_visible("6 cases replayed, 4 unaffected.")
    for button in ["Save this change", "Save anyway"] { tab.click(button) }
    expect tab.is_visible("Change 2") and tab.texts(css(".difference .danger")) == ["Broken"]
    expect sam.send(Server.discussions.thread(case_id)).is_empty()
  })
}

test "Cases leads to the deleted cases, with the latest deletion first" {
  play(() => {
    (admin, sam) = (with_example(), support("sam"))
    tab = engineer("eve").open_tab("/cases")
    tab.click("Deleted cases")
    expect tab.is_visible("No deleted case is on record.")

    // They're deleted in neither the order that they were written in, nor its reverse.
    _ = sam.send(Server.cases.add(case_of("Lapses", "Trial", ["Period ends"], "Canceled")))
    saved = sam.send(Server.cases.list())
    for (author, case) in [(admin, saved[1]), (sam, saved[6]), (admin, saved[0])] {
      author.send(Server.cases.delete(case.id, Seen.of(case.details)))
    }

    tab.reload()
    expect tab.texts(css("tbody a"))
      == ["Card expires, then is replaced", "Lapses", "Never updates their card"]
    expect tab.texts(css("tbody td:nth-child(2)")) == ["Admin", "sam", "Admin"]

    // A change that was saved before the deletion is still part of the discussion.
    tab.click("Card expires, then is replaced")
    expect tab.texts(css("#script li")) == ["Payment fails", "Payment fails", "Payment succeeds"]
    expect tab.texts(css(".thread p"))
      == ["Repaired this case, by saving Record the example's rules."]
  })
}
