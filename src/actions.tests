// The actions that a rule takes, and each case's totals of them.
import test_tabs { css }
import server/scenarios
import ../share/terms { Description }
import ./cases
import ./glossary
import ./helpers {
  case_of, counts, engineer, propose, saving, set_rule, support, when, with_actions, with_example,
}
import ./main { play }
import ./proposals

with scenarios, test_tabs

test "a rule as it stands, with its actions in another order, changes nothing" {
  play(() => {
    (_, eve) = (with_example(), engineer("eve"))
    expect propose(eve, "Canceled", "Payment succeeds", :actions([
      "Refund", "Take payment",
    ])) fails e and e.message == "That's how the rule is already."
  })
}

test "only an action from the glossary can be tried or proposed" {
  play(() => {
    (_, eve, name) =
      (with_example(), engineer("eve"), each(Text("Late fee"), "Paused", "Period ends"))
    expect propose(eve, "Trial", "Period ends", :actions(["Refund", name])) fails e
      and e.message.contains("in the glossary")
    outcome = with_actions(eve, "Trial", "Period ends", [name])
    expect eve.send(Server.proposals.try_out(none, when("Trial", "Period ends"), outcome)) fails e
      and e.message.contains("in the glossary")
  })
}

test "an action can't be removed while a rule or a proposal has it, and a record goes on showing it" {
  play(() => {
    (_, eve) = (with_example(), engineer("eve"))
    expect eve.send(Server.glossary.remove("Refund")) fails e
      and e.message.contains("a rule needs it")
    eve.send(Server.glossary.add(:action, "Late fee", Description {}))
    id = propose(eve, "Past due", "Retries run out", :actions(["Late fee", "Send reminder"]))
    expect eve.send(Server.glossary.remove("Late fee")) fails e
      and e.message.contains("the proposal")
    eve.send(Server.proposals.withdraw(id))
    eve.send(Server.glossary.remove("Late fee"))
    expect eve.open_tab("/changes/{id}").texts(css("#edited-rules .move"))
      == ["would become Canceled Send reminder Late fee"]
  })
}

test "moving an action to another rule lists just the cases whose totals change" {
  play(() => {
    (admin, eve) = (with_example(), engineer("eve"))
    id = propose(eve, "Active", "Payment fails", :actions([]), title: "New actions")
    reminding = with_actions(eve, "Past due", "Retries run out", ["Send reminder"])
    eve.send(Server.proposals.extend(id, when("Past due", "Retries run out"), reminding))
    tab = eve.open_tab("/changes/{id}")
    expect counts(tab) == ["0", "0", "0", "2", "0"]
      and tab.is_visible("6 cases replayed, 4 unaffected.")
    expect tab.texts(css(".difference h3"))
      == ["Card expires, then is replaced", "Asks for a break while behind"]
    expect tab.texts(css(".difference .badge")) == ["Different actions", "Different actions"]
    expect tab.texts(css(".totals li"))
      == ["Send reminder 2 → 1", "Send reminder 1 so far → 0 so far"]

    case_tab = admin.open_tab("/cases/{admin.send(Server.cases.list())[0].id}")
    expect case_tab.has_text(css(".alert"), "it will change this case's totals.")
    tab.click("Save this change")
    tab.click("Changes")
    expect tab.texts(css("tbody tr:first-child .badge")) == ["2 different actions"]
    case_tab.reload()
    expect case_tab.texts(css(".thread p")).last()
      == "Changed this case's totals, by saving New actions."
  })
}

test "a save is out of date if an affected case's totals have changed, before or after" {
  play(() => {
    (_, sam, eve, ian) = (with_example(), support("sam"), engineer("eve"), engineer("ian"))
    _ = sam.send(
      Server.cases.add(
        case_of("Returns", "Leaving", ["Period ends", "Payment succeeds"], "Canceled")
      )
    )
    id = propose(eve, "Leaving", "Period ends", :to("Trial"))
    late = saving(eve, id)

    // Sam's case pays in Canceled before Eve's change, and in Trial after it.
    set_rule(ian, each("Canceled", "Trial"), "Payment succeeds", :actions([]))
    expect eve.send(late) fails e and e.code == "changed_elsewhere"
    eve.send(saving(eve, id))
  })
}
