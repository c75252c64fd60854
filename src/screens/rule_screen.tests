// One rule's screen. Its form is tested in try_out.tests.
import test_tabs { css }
import server/scenarios
import ../glossary
import ../helpers {
  engineer, late_payment_address, propose, retries_address, saving, set_rule, support, with_example,
}
import ../main { play }

with scenarios, test_tabs

test "a rule's screen has its note, its cases and its own history" {
  play(() => {
    (_, eve) = (with_example(), engineer("eve"))
    tab = support("sam").open_tab("/rules/one?state=Past%20due&event=Retries%20run%20out")
    expect tab.texts(css("#today p"))
      == ["Past due + Retries run out → Canceled", "The open invoice is written off."]
    expect tab.texts(css("#visitors a"))
      == ["Never updates their card", "Pays after being canceled"]

    set_rule(eve, "Past due", "Retries run out", :to("Paused"))
    set_rule(eve, "Trial", "Period ends", :to("Paused"))
    _ = propose(eve, "Past due", "Retries run out", :to("Trial"))
    tab.reload()
    expect tab.texts(css("#past .state")) == ["Paused", "Canceled"]
    expect tab.texts(css(".alert"))
      == ["eve proposes Trial here, in Past due, Retries run out: Trial."]

    tab.visit("/rules/one?state=Frozen&event=Period%20ends")
    expect tab.has_text(css("h1"), "in the glossary")
  })
}

test "a change to only a rule's actions is proposed, saved and kept in the history" {
  play(() => {
    (_, eve) = (with_example(), engineer("eve"))
    id = propose(
      eve,
      "Canceled",
      "Payment succeeds",
      :actions(["Send reminder", "Take payment"]),
      title: "New actions",
    )
    tab = support("sam").open_tab(late_payment_address)
    expect tab.texts(css("#today .action")) == ["Take payment", "Refund"]
    expect tab.texts(css(".alert"))
      == ["eve proposes Canceled Take payment Send reminder here, in New actions."]

    eve.send(saving(eve, id))
    tab.reload()
    expect tab.texts(css("#today .action")) == ["Take payment", "Send reminder"]
    expect tab.texts(css("#past li:last-child .action")) == ["Take payment", "Refund"]

    // The history goes on showing an action that has left the glossary.
    eve.send(Server.glossary.remove("Refund"))
    tab.visit("/changes/{id}")
    expect tab.texts(css("#edited-rules .move"))
      == ["was Canceled Take payment Refund becomes Canceled Take payment Send reminder"]
  })
}

test "a colleague who is sent an engineer's link to a rule is told of that engineer's proposal" {
  play(() => {
    _ = with_example()
    id = propose(engineer("eve"), "Past due", "Retries run out", :to("Paused"), title: "Be patient")
    tab = support("sam").open_tab("{retries_address}&proposal={id}")
    expect tab.texts(css(".alert")) == ["eve proposes Paused here, in Be patient."]
  })
}

test "a rule's screen lists just its open proposals, whoever asks and by whichever link" {
  play(() => {
    (eve, ian) = (engineer("eve"), engineer("ian"))
    readers = [with_example(), support("sam"), copy eve, copy ian]
    ids = [
      propose(eve, "Past due", "Retries run out", :to("Paused"), title: "Be patient"),
      propose(ian, "Past due", "Retries run out", :no_rule, title: "Drop it"),
      propose(eve, "Trial", "Period ends", :to("Paused")),
      "",
    ]

    for reader in readers {
      for id in ids {
        expect reader.open_tab("{retries_address}&proposal={id}").texts(css(".alert a"))
          == ["Drop it", "Be patient"]
      }
    }
  })
}
