import calls { Seen }
import tasks
import test_tabs { css }
import server/scenarios { anonymous }
import ./cases
import ./helpers {
  add_terms, case_of, engineer, joined, late_payer, promise, promising, propose, set_rule, support,
  with_example,
}
import ./main { play }
import ./proposals

with scenarios

test "support can't change the terms, and someone who hasn't been let in can't read them" {
  play(() => {
    add_terms(engineer("eve"))
    sam = support("sam")
    for call in [
      Server.glossary.add(:state, "Paused", Description {}),
      Server.glossary.move("Trial", none),
      Server.glossary.remove("Trial"),
    ] {
      expect sam.send(call) fails e and e.kind is :forbidden
    }

    describing = Edit.of(Description {}, Description { meaning: "Free" })
    expect sam.send(Server.glossary.describe("Trial", describing)) fails e and e.kind is :forbidden
    expect joined("mal").send(Server.glossary.list()) fails e and e.kind is :forbidden
    expect anonymous().send(Server.glossary.list()) fails e and e.kind is :signed_out
  })
}

// ## Names

test "no two terms share a name, whatever its capitals or spacing" {
  play(() => {
    eve = engineer("eve")
    eve.send(Server.glossary.add(:state, " Past  due", Description {}))
    again =
      Server.glossary.add(each(Kind.state, Kind.event, Kind.action), "past due ", Description {})
    expect eve.send(again) fails e and e.message == "“Past due” is already in the glossary."
  })
}

test "a name that was pasted with a zero-width space isn't a second name" {
  play(() => {
    eve = engineer("eve")
    add_terms(eve)
    pasted = each("Active\u{200b}", "Act\u{feff}ive")
    expect eve.send(Server.glossary.add(:state, pasted, Description {})) fails e
      and e.message == "“Active” is already in the glossary."
  })
}

// Zero-width spaces and joiners, a soft hyphen, direction marks, a variation selector, a filler, a
// tag and control characters.
const unseen: List<Text> = [
  "\u{200b}", "\u{200c}", "\u{200d}", "\u{2060}", "\u{feff}", "\u{ad}", "\u{200e}", "\u{202a}",
  "\u{2066}", "\u{fe0f}", "\u{3164}", "\u{e0041}", "\u{0}", "\u{7f}",
]

type Unseen = Int where 0 <= it < 14
type Position = Int where 0 <= it <= 11
type Insertions = List<(Position, Unseen)> where it.size <= 5

fn disguised(name: Str, insertions: Insertions) -> Text {
  var parts = name.bytes.map(byte => Text("{Char(byte)}"))
  for (at, mark) in insertions { parts.insert(min(at, parts.size), unseen[mark]) }
  parts.join("")
}

test "what can't be seen never tells two names apart" (
  first: Insertions,
  second: Insertions,
  kind: Kind,
) {
  play(() => {
    eve = engineer("eve")
    name = disguised("Past due", first)
    eve.send(Server.glossary.add(:state, name, Description {}))
    expect eve.send(
      Server.glossary.add(kind, disguised(" past  DUE ", second), Description {})
    ) fails e and e.message.contains("is already in the glossary")

    // What can be seen does, and a name keeps its joiners, which some languages need.
    others: List<Text> = [disguised("Past dues", second), "Pást due", "می\u{200c}پردازد"]
    for other in others { eve.send(Server.glossary.add(:event, other, Description {})) }
    expect eve.send(Server.glossary.list()).events.last()?.name == others[2]
  })
}

test "a name has to have something that can be seen" {
  play(() => {
    eve = engineer("eve")
    for mark in unseen {
      name = Name.of("{mark} {mark}") else continue
      expect eve.send(Server.glossary.add(:state, name, Description {})) fails e
        and e.message == "Enter a name."
    }
  })
}

// ## Removing a term

test "a term can't be removed while a case, a rule or a proposal needs it" {
  play(() => {
    (sam, eve) = (support("sam"), engineer("eve"))
    add_terms(eve)
    needed_by = match each(0..3) {
      0 => {
        _ = sam.send(Server.cases.add(case_of("Converts", "Trial", ["Pays"], "Active")))
        "the case “Converts”"
      }
      1 => {
        set_rule(eve, "Trial", "Pays", :to("Active"))
        "a rule"
      }
      else => {
        _ = propose(eve, "Trial", "Pays", :to("Active"))
        "the proposal “Trial, Pays: Active”"
      }
    }

    for name in ["Trial", "Pays", "Active"] {
      expect eve.send(Server.glossary.remove(name)) fails e
        and e.message == "“{name}” can't be removed, because {needed_by} needs it."
    }

    eve.send(Server.glossary.remove("Canceled"))
  })
}

test "an action can't be removed while a rule or a proposal has it, and a record goes on showing it"
    with test_tabs {
  play(() => {
    (_, eve) = (with_example(), engineer("eve"))
    expect eve.send(Server.glossary.remove("Refund")) fails e
      and e.message.contains("a rule needs it")
    eve.send(Server.glossary.add(:action, "Late fee", Description {}))
    id = propose(eve, "Past due", "Retries run out", :actions(["Late fee", "Send reminder"]))
    expect eve.send(Server.glossary.remove("Late fee")) fails e
      and e.message.contains("the proposal")
    eve.send(Server.proposals.withdraw(id))
    eve.send(Server.glossary.remove("Late fee"))
    expect eve.open_tab("/changes/{id}").texts(css("#edited-rules .move"))
      == ["would become Canceled Send reminder Late fee"]
  })
}

test "records don't keep a state in the glossary, and go on showing its name" with test_tabs {
  play(() => {
    (_, sam, eve) = (with_example(), support("sam"), engineer("eve"))
    eve.send(Server.glossary.add(:state, "Frozen", Description {}))
    id = propose(eve, "Paused", "Payment fails", :to("Frozen"))
    freezes = case_of("Freezes", "Paused", ["Payment fails"], "Frozen")
    case_id = sam.send(Server.cases.add(freezes))
    removing = Server.glossary.remove("Frozen")
    expect eve.send(removing) fails e and e.message.contains("the case “Freezes” needs it")
    sam.send(Server.cases.delete(case_id, Seen.of(freezes)))
    expect eve.send(removing) fails e and e.message.contains("the proposal")
    eve.send(Server.proposals.withdraw(id))
    eve.send(removing)

    expect sam.open_tab("/cases/{case_id}").texts(css("#script .state")) == ["Paused", "Frozen"]
    expect sam.open_tab("/changes/{id}").texts(css("#edited-rules .state")) == ["Frozen"]
  })
}

test "an action stays until its case is deleted and its proposal withdrawn, and then on record"
    with test_tabs {
  play(() => {
    (_, sam, eve) = (with_example(), support("sam"), engineer("eve"))
    for taken in ["refund", "paused"] {
      expect eve.send(Server.glossary.add(:action, taken, Description {})) fails e
        and e.message.contains("already in the glossary")
    }

    eve.send(Server.glossary.add(:action, "Late fee", Description {}))
    no_fee = promising(late_payer(), [promise("Late fee", :exactly(0))])
    case_id = sam.send(Server.cases.add(no_fee))
    id = propose(eve, "Past due", "Retries run out", :actions(["Late fee"]))
    steps = [
      (sam, Server.cases.delete(case_id, Seen.of(no_fee))),
      (eve, Server.proposals.withdraw(id)),
    ]
    first = each(0, 1)
    for (client, call) in [steps[first], steps[1 - first]] {
      expect eve.send(Server.glossary.remove("Late fee")) fails e and e.message.contains("needs it")
      client.send(call)
    }

    eve.send(Server.glossary.remove("Late fee"))
    expect sam.open_tab("/cases/{case_id}").texts(css("#script dd")).last() == "Late fee never"
    expect sam.open_tab("/changes/{id}").texts(css("#edited-rules .action")) == ["Late fee"]
  })
}

test "if a state is removed just as a case comes to expect it, only one of the two happens" {
  play(() => {
    simulate(only: [], () => {
      (sam, eve) = (support("sam"), engineer("eve"))
      add_terms(eve)
      adding = Server.cases.add(case_of("Leaves", "Trial", ["Cancels"], "Canceled"))
      statuses = tasks.map_index(2, i => {
        (if i == 0 {
          sam.post_call(adding)
        } else {
          eve.post_call(Server.glossary.remove("Canceled"))
        }).status()
      })

      expect statuses.count(status => status == 200) == 1 and not statuses.has(500)
    })
  })
}
