import tasks
import test_tabs { css }
import server/scenarios { anonymous }
import ./cases
import ./helpers { add_terms, case_of, engineer, joined, propose, set_rule, support }
import ./main { play }

with scenarios

test "an engineer adds states and events, which support can read" with test_tabs {
  play(() => {
    (tab, reader) = (engineer("eve").open_tab("/glossary"), support("sam").open_tab("/glossary"))
    for name in ["Trial", "Active"] {
      tab.click("Add a state")
      tab.type("Name", name)
      tab.click("Add")
    }

    tab.click("Add an event")
    tab.type("Name", "Payment fails")
    tab.type("Meaning", "The bank declines a charge.")
    tab.click("Add")

    reader.reload()
    expect reader.texts(css("#all-states .term-name")) == ["Trial", "Active"]
    expect reader.texts(css("#all-events .term-name")) == ["Payment fails"]
    expect reader.is_visible("The bank declines a charge.") and not reader.is_visible("Add a state")
  })
}

test "no two terms share a name, whatever its capitals or spacing" {
  play(() => {
    eve = engineer("eve")
    eve.send(Server.glossary.add(:state, " Past  due", Description {}))
    again =
      Server.glossary.add(each(Kind.state, Kind.event, Kind.action), "past due ", Description {})
    expect eve.send(again) fails e and e.message == "“Past due” is already in the glossary."
  })
}

test "a name that was pasted with a zero-width space isn't a second name" {
  play(() => {
    eve = engineer("eve")
    add_terms(eve)
    pasted = each("Active\u{200b}", "Act\u{feff}ive")
    expect eve.send(Server.glossary.add(:state, pasted, Description {})) fails e
      and e.message == "“Active” is already in the glossary."
  })
}

// Zero-width spaces and joiners, a soft hyphen, direction marks, a variation selector, a filler, a
// tag and control characters.
const unseen: List<Text> = [
  "\u{200b}", "\u{200c}", "\u{200d}", "\u{2060}", "\u{feff}", "\u{ad}", "\u{200e}", "\u{202a}",
  "\u{2066}", "\u{fe0f}", "\u{3164}", "\u{e0041}", "\u{0}", "\u{7f}",
]

type Unseen = Int where 0 <= it < 14
type Position = Int where 0 <= it <= 11
type Insertions = List<(Position, Unseen)> where it.size <= 5

fn disguised(name: Str, insertions: Insertions) -> Text {
  var parts = name.bytes.map(byte => Text("{Char(byte)}"))
  for (at, mark) in insertions { parts.insert(min(at, parts.size), unseen[mark]) }
  parts.join("")
}

test "what can't be seen never tells two names apart" (
  first: Insertions,
  second: Insertions,
  kind: Kind,
) {
  play(() => {
    eve = engineer("eve")
    name = disguised("Past due", first)
    eve.send(Server.glossary.add(:state, name, Description {}))
    expect eve.send(
      Server.glossary.add(kind, disguised(" past  DUE ", second), Description {})
    ) fails e and e.message.contains("is already in the glossary")

    // What can be seen does, and a name keeps its joiners, which some languages need.
    others: List<Text> = [disguised("Past dues", second), "Pást due", "می\u{200c}پردازد"]
    for other in others { eve.send(Server.glossary.add(:event, other, Description {})) }
    expect eve.send(Server.glossary.list()).events.last()?.name == others[2]
  })
}

test "a name has to have something that can be seen" {
  play(() => {
    eve = engineer("eve")
    for mark in unseen {
      name = Name.of("{mark} {mark}") else continue
      expect eve.send(Server.glossary.add(:state, name, Description {})) fails e
        and e.message == "Enter a name."
    }
  })
}

test "support can't change the terms, and someone who hasn't been let in can't read them" {
  play(() => {
    add_terms(engineer("eve"))
    sam = support("sam")
    for call in [
      Server.glossary.add(:state, "Paused", Description {}),
      Server.glossary.move("Trial", none),
      Server.glossary.remove("Trial"),
    ] {
      expect sam.send(call) fails e and e.kind is :forbidden
    }

    describing = Edit.of(Description {}, Description { meaning: "Free" })
    expect sam.send(Server.glossary.describe("Trial", describing)) fails e and e.kind is :forbidden
    expect joined("mal").send(Server.glossary.list()) fails e and e.kind is :forbidden
    expect anonymous().send(Server.glossary.list()) fails e and e.kind is :signed_out
  })
}

test "an engineer describes, moves and removes a state" with test_tabs {
  play(() => {
    eve = engineer("eve")
    add_terms(eve)
    tab = eve.open_tab("/glossary")
    tab.click("Edit Trial")
    tab.type("Meaning", "Two free weeks.")
    tab.type("Color", "teal")
    tab.click("Save")
    expect tab.is_visible("Two free weeks.") and tab.texts(css(".color-teal")) == ["Trial"]

    tab.focus("Move Trial")
    for key in ["space", "down", "down", "space"] { tab.press(key) }
    tab.click("Edit Active")
    tab.click("Remove")
    tab.reload()
    expect tab.texts(css("#all-states .term-name")) == ["Past due", "Trial", "Canceled"]
  })
}

test "a term can't be removed while a case, a rule or a proposal needs it" {
  play(() => {
    (sam, eve) = (support("sam"), engineer("eve"))
    add_terms(eve)
    needed_by = match each(0..3) {
      0 => {
        _ = sam.send(Server.cases.add(case_of("Converts", "Trial", ["Pays"], "Active")))
        "the case “Converts”"
      }
      1 => {
        set_rule(eve, "Trial", "Pays", :to("Active"))
        "a rule"
      }
      else => {
        _ = propose(eve, "Trial", "Pays", :to("Active"))
        "the proposal “Trial, Pays: Active”"
      }
    }

    for name in ["Trial", "Pays", "Active"] {
      expect eve.send(Server.glossary.remove(name)) fails e
        and e.message == "“{name}” can't be removed, because {needed_by} needs it."
    }

    eve.send(Server.glossary.remove("Canceled"))
  })
}

test "if a state is removed just as a case comes to expect it, only one of the two happens" {
  play(() => {
    simulate(only: [], () => {
      (sam, eve) = (support("sam"), engineer("eve"))
      add_terms(eve)
      adding = Server.cases.add(case_of("Leaves", "Trial", ["Cancels"], "Canceled"))
      statuses = tasks.map_index(2, i => {
        (if i == 0 {
          sam.post_call(adding)
        } else {
          eve.post_call(Server.glossary.remove("Canceled"))
        }).status()
      })

      expect statuses.count(status => status == 200) == 1 and not statuses.has(500)
    })
  })
}

test "an engineer adds, describes, moves and removes actions, and support can't" with test_tabs {
  play(() => {
    (sam, eve) = (support("sam"), engineer("eve"))
    expect sam.send(Server.glossary.add(:action, "Refund", Description {})) fails e
      and e.kind is :forbidden
    tab = eve.open_tab("/glossary")
    for name in ["Refund", "Late fee", "Send reminder"] {
      tab.click("Add an action")
      tab.type("Name", name)
      tab.click("Add")
    }

    tab.click("Edit Refund")
    tab.type("Meaning", "The money goes back.")
    tab.click("Save")
    tab.focus("Move Refund")
    for key in ["space", "down", "down", "space"] { tab.press(key) }
    tab.click("Edit Late fee")
    tab.click("Remove")

    reader = sam.open_tab("/glossary")
    expect reader.texts(css("#all-actions .term-name")) == ["Send reminder", "Refund"]
    expect reader.is_visible("The money goes back.") and not reader.is_visible("Add an action")
  })
}
