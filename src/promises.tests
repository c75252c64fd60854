// What a case promises about its actions.
import calls { Edit, Seen }
import tasks
import test_tabs { css }
import server/scenarios { kill, start }
import ../share/terms { Description }
import ./cases { Details }
import ./glossary
import ./helpers {
  counts, effects, engineer, late_payer, promise, promising, propose, rewrite, saved_case, saving,
  support, with_example,
}
import ./main { play }
import ./proposals

with scenarios, test_tabs

test "a promise that's made just as a change would break it either stops it, or comes after it" {
  play(() => {
    (_, sam, eve) = (with_example(), support("sam"), engineer("eve"))
    case_id = sam.send(Server.cases.add(promising(late_payer(), [])))
    id = propose(eve, "Canceled", "Payment succeeds", :actions(["Take payment"]))
    (save, update) = (
      saving(eve, id),
      Server.cases.update(case_id, Edit.of(promising(late_payer(), []), late_payer())),
    )
    simulate(only: [], () => {
      replies =
        tasks.map_index(2, i => if i == 0 { eve.post_call(save) } else { sam.post_call(update) })
      expect replies[1].status() == 200
      if replies[0].status() == 200 {
        expect effects(sam, id)[1] == ("Late payer", :recounted)
          and saved_case(sam, case_id).verdict is :disagrees
      } else {
        expect replies[0].text_at("code") == "changed_elsewhere"
          and saved_case(sam, case_id).verdict is :agrees
      }
    })
  })
}

test "taking a refund away breaks the case that promises one, until it's put back" {
  play(() => {
    (_, sam, eve) = (with_example(), support("sam"), engineer("eve"))
    expect saved_case(sam, sam.send(Server.cases.add(late_payer()))).verdict is :agrees
    id = propose(eve, "Canceled", "Payment succeeds", :actions(["Take payment"]))
    tab = eve.open_tab("/changes/{id}")
    for button in ["Save this change", "Save anyway"] { tab.click(button) }
    if each(false, true) {
      kill()
      start([])
    }

    unkept = "Unkept: Refund at least once, but the total is 0."
    tab.reload()
    expect tab.is_visible("Change 2") and tab.is_visible("7 cases replayed, 5 unaffected.")
    expect counts(tab) == ["1", "0", "0", "1", "0"]
    expect tab.texts(css(".difference h3")) == ["Late payer", "Pays after being canceled"]
    expect tab.texts(css(".difference .badge")) == ["Broken", "Different actions"]
    expect tab.texts(css(".totals li")) == ["Refund 1 → 0", "Refund 1 → 0"]
    expect tab.texts(css(".unkept li")) == [unkept]

    overview = sam.open_tab("/")
    expect overview.texts(css("nav .badge")) == ["3 unsettled"]
    expect overview.texts(css("#unsettled h3"))[0] == "Late payer"
    expect overview.texts(css("#unsettled article:first-child .unkept li")) == [unkept]

    back = propose(eve, "Canceled", "Payment succeeds", :actions(["Take payment", "Refund"]))
    tab.visit("/changes/{back}")
    expect tab.texts(css(".difference .badge")) == ["Repaired", "Different actions"]
    expect tab.texts(css(".totals li")) == ["Refund 0 → 1", "Refund 0 → 1"]
      and tab.count(css(".unkept")) == 0
  })
}

test "a new promise stops a save and a new title doesn't, and the history keeps the promise" {
  play(() => {
    (_, sam, eve) = (with_example(), support("sam"), engineer("eve"))
    case_id = sam.send(Server.cases.add(late_payer()))
    id = propose(
      eve,
      "Canceled",
      "Payment succeeds",
      :actions(["Take payment"]),
      title: "New actions",
    )
    late = saving(eve, id)
    once = late_payer(frequency: :exactly(1))
    rewrite(sam, case_id, once)
    expect eve.send(late) fails e and e.code == "changed_elsewhere"

    again = saving(eve, id)
    rewrite(sam, case_id, Details { ..once, title: "Pays too late" })
    eve.send(again)
    scenarios.wait(1m)
    rewrite(sam, case_id, promising(once, []))
    tab = sam.open_tab("/cases/{case_id}")
    expect tab.is_visible("Agrees")
      and tab.texts(css(".thread p")) == [
        "Changed the promises from Refund at least once to Refund exactly once.",
        "Broke this case, by saving New actions.",
        "Changed the promises from Refund exactly once to none.",
      ]

    tab.visit("/changes/{id}")
    expect tab.texts(css(".difference .badge"))[0] == "Broken"
    expect tab.texts(css(".unkept li")) == ["Unkept: Refund exactly once, but the total is 0."]
  })
}

test "an action stays until its case is deleted and its proposal withdrawn, and then on record" {
  play(() => {
    (_, sam, eve) = (with_example(), support("sam"), engineer("eve"))
    for taken in ["refund", "paused"] {
      expect eve.send(Server.glossary.add(:action, taken, Description {})) fails e
        and e.message.contains("already in the glossary")
    }

    eve.send(Server.glossary.add(:action, "Late fee", Description {}))
    no_fee = promising(late_payer(), [promise("Late fee", :exactly(0))])
    case_id = sam.send(Server.cases.add(no_fee))
    id = propose(eve, "Past due", "Retries run out", :actions(["Late fee"]))
    steps = [
      (sam, Server.cases.delete(case_id, Seen.of(no_fee))),
      (eve, Server.proposals.withdraw(id)),
    ]
    first = each(0, 1)
    for (client, call) in [steps[first], steps[1 - first]] {
      expect eve.send(Server.glossary.remove("Late fee")) fails e and e.message.contains("needs it")
      client.send(call)
    }

    eve.send(Server.glossary.remove("Late fee"))
    expect sam.open_tab("/cases/{case_id}").texts(css("#script dd")).last() == "Late fee never"
    expect sam.open_tab("/changes/{id}").texts(css("#edited-rules .action")) == ["Late fee"]
  })
}
