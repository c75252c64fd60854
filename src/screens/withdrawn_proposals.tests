// A withdrawn proposal's record, and the lists of them.
import test_tabs { css }
import server/scenarios { kill, start, wait }
import ../../share/rulebook { Outcome }
import ../changes
import ../discussions
import ../helpers { engineer, propose, set_rule, support, when, with_example }
import ../main { play }
import ../proposals { Summary }

with scenarios, test_tabs

test "an objection can still be read once its proposal is withdrawn and made again" {
  play(() => {
    (_, sam, eve) = (with_example(), support("sam"), engineer("eve"))
    first = propose(eve, "Past due", "Retries run out", :to("Paused"))
    sam.send(Server.discussions.comment(first, "We promise cancellation"))
    eve.send(Server.proposals.withdraw(first))
    second = propose(eve, "Past due", "Retries run out", :to("Paused"))

    tab = sam.open_tab("/changes/{first}")
    expect tab.texts(css(".thread p")) == ["We promise cancellation"]
    expect tab.texts(css("main .badge")) == ["Withdrawn"]
    tab.visit("/changes/{second}")
    expect tab.texts(css(".thread p")) == [] and tab.texts(css("hgroup .badge")) == ["Proposal"]
    expect sam.send(Server.proposals.list()).map(it => it.id) == [second]
    expect sam.send(Server.changes.withdrawn(none)).map(it => it.id) == [first]

    tab.visit("/rules/one?state=Past%20due&event=Retries%20run%20out")
    expect tab.attribute(css(".alert a"), "href") == "/changes/{second}"
    expect tab.attribute(css("#withdrawn a"), "href") == "/changes/{first}"
    expect tab.texts(css("#today .state")) == ["Past due", "Canceled"]
  })
}

test "a proposal's record has all that it proposed, whatever happens to the rules" {
  play(() => {
    (_, eve) = (with_example(), engineer("eve"))
    (lapse, pause) =
      (when("Past due", "Retries run out"), Outcome { next: "Paused", note: "We wait." })
    id = eve.send(Server.proposals.open(lapse, pause, Summary {
      title: "Be kind",
      reason: "Churn.",
    }))

    eve.send(Server.proposals.extend(id, when("Active", "Period ends"), none))
    eve.send(Server.proposals.extend(id, when("Trial", "Period ends"), Outcome { next: "Paused" }))

    // Another change overtakes one edit before it's withdrawn, and replaces a rule afterward.
    set_rule(eve, "Trial", "Period ends", :to("Paused"))
    eve.send(Server.proposals.withdraw(id))
    record = eve.send(Server.changes.review(id))
    set_rule(eve, "Past due", "Retries run out", :to("Leaving"))
    kill()
    start([])
    expect eve.send(Server.changes.review(id)) == record
    expect eve.send(Server.changes.history()).map(it => it.number) == [3, 2, 1]

    tab = eve.open_tab("/changes/{id}")
    expect tab.texts(css("h1")) == ["Be kind"] and tab.is_visible("Churn.")
    expect tab.texts(css("#edited-rules a"))
      == ["“Period ends” in Active", "“Retries run out” in Past due", "“Period ends” in Trial"]
    expect tab.texts(css("#edited-rules .move"))
      == ["would become No rule", "would become Paused", "would become Paused"]
    expect tab.has_text(css("#edited-rules li:nth-child(2)"), "We wait.")
    expect tab.count(css("main button, main form, .impact")) == 0
  })
}

test "a proposal whose only edit was taken back can't be saved, and its record is for no rule" {
  play(() => {
    rule: Text = "/rules/one?state=Trial&event=Period%20ends"
    tab = with_example().open_tab(rule)
    for label in ["Paused", "Propose this", "Take back “Period ends” in Trial"] { tab.click(label) }
    expect tab.is_visible("This doesn't change any rule.")
      and not tab.is_visible("Save this change")

    for label in ["Withdraw", "Withdraw it"] { tab.click(label) }
    expect tab.texts(css("#withdrawn tbody a")) == ["“Period ends” in Trial → Paused"]
    tab.click(css("#withdrawn tbody a"))
    expect tab.is_visible("All of its edits had been taken back.")
    tab.visit(rule)
    expect tab.texts(css("h1")) == ["“Period ends” in Trial"] and tab.count(css("#withdrawn")) == 0
  })
}

test "once an admin has withdrawn a proposal, an earlier tab can't save it or comment" {
  play(() => {
    (admin, sam, eve) = (with_example(), support("sam"), engineer("eve"))
    id = propose(eve, "Past due", "Retries run out", :to("Paused"))
    (eves_tab, sams_tab) = (eve.open_tab("/changes/{id}"), sam.open_tab("/changes/{id}"))
    eves_tab.click("Save this change")
    sams_tab.type("Your comment", "We promise cancellation")

    // The withdrawal overtakes both presses.
    for (tab, button) in [(eves_tab, "Save anyway"), (sams_tab, "Comment")] {
      tab.set_network(:late_request(3s))
      tab.click(button)
    }

    admin.send(Server.proposals.withdraw(id))
    wait(15s)
    expect eves_tab.has_text(css("body"), "That proposal is no longer open.")
    expect sams_tab.has_text(css("body"), "That has been deleted or withdrawn.")
    expect sams_tab.has_text(css("hgroup"), "Withdrawn by Admin, ")
      and sams_tab.has_text(css("hgroup"), "Proposed by eve.")
    expect sam.send(Server.discussions.thread(id)).is_empty()
    expect sam.send(Server.changes.history()).size == 1
  })
}

test "Changes lists the withdrawn proposals, latest first, and a rule lists those for it" {
  play(() => {
    (admin, eve) = (with_example(), engineer("eve"))
    tab = support("sam").open_tab("/changes")
    expect tab.is_visible("No withdrawn proposal is on record.")

    ids = ["Paused", "Active"].map(next => propose(eve, "Trial", "Period ends", :to(next)))
    other = propose(eve, "Active", "Period ends", :to("Paused"))
    eve.send(Server.proposals.extend(ids[0], when("Paused", "Period ends"), none))
    for (client, id) in [(eve, ids[1]), (admin, other), (eve, ids[0])] {
      client.send(Server.proposals.withdraw(id))
    }

    (paused, active) = ("Trial, Period ends: Paused", "Trial, Period ends: Active")
    tab.reload()
    expect tab.texts(css("#withdrawn tbody a")) == [paused, "Active, Period ends: Paused", active]
    expect tab.texts(css("#withdrawn td:nth-child(2)")) == ["eve", "eve", "eve"]
    expect tab.texts(css("#withdrawn td:nth-child(3)")) == ["eve", "Admin", "eve"]

    tab.visit("/rules/one?state=Trial&event=Period%20ends")
    expect tab.texts(css("#withdrawn a")) == [paused, active]
    tab.visit("/rules/one?state=Paused&event=Period%20ends")
    expect tab.texts(css("#withdrawn a")) == [paused]
    tab.visit("/rules/one?state=Leaving&event=Period%20ends")
    expect not tab.is_visible("Withdrawn proposals")
  })
}
