import ./replay { billing }
import ./rulebook { Outcome, Trigger }

fn case_of(title: Str, start: Str, events: List<Text>, expected: Str) -> Case {
  Case { id: title, title, author: "Sam", script: Script { start, events, expected } }
}

// Gives the cases that are affected if one of `billing`'s rules gets this outcome.
fn effects(state: Str, event: Str, outcome: Outcome?) -> List<(Text, Effect)> {
  cases = [
    case_of("lapses", "Active", ["Fails"], "Past due"),
    case_of("is forgiven", "Active", ["Fails"], "Active"),
    case_of("is cut off", "Active", ["Fails"], "Canceled"),
    case_of("recovers", "Active", ["Fails", "Pays"], "Active"),
    case_of("converts", "Trial", ["Pays"], "Active"),
    case_of("fails twice", "Past due", ["Fails"], "Canceled"),
  ]

  edits = Map.of([Trigger { state, event }], trigger => (trigger, outcome))
  impact = of(billing(), rulebook.edited(billing(), edits), cases)
  expect impact.replayed == 6
  impact.differences.map(it => (it.case.title, it.effect))
}

test "changing a rule can break, repair, shift and reroute cases, all at once" {
  expect effects("Active", "Fails", Outcome { next: "Active" }) == [
    ("lapses", :broken),
    ("is forgiven", :repaired),
    ("is cut off", :shifted),
    ("recovers", :rerouted),
  ]
}

test "adding a missing rule repairs a case only if it then ends as expected" {
  expect effects("Past due", "Fails", Outcome { next: "Canceled" }) == [("fails twice", :repaired)]
  expect effects("Past due", "Fails", Outcome { next: "Past due" }) == [("fails twice", :shifted)]
}

test "removing a rule breaks the cases that agreed by it" {
  expect effects("Past due", "Pays", none) == [("recovers", :broken)]
}

test "other totals count for more than another path, and for less than another ending" {
  actions: Set<Text> = Set.of(["Remind"])
  expect effects("Active", "Fails", Outcome { next: "Past due", actions }).map(it => it.1)
    == [:recounted, :recounted, :recounted, :recounted]
  expect effects("Active", "Fails", Outcome { next: "Active", actions }).map(it => it.1)
    == [:broken, :repaired, :shifted, :recounted]
}

test "a new note, or a rule that no case comes to, affects nothing" {
  expect effects("Trial", "Pays", Outcome { next: "Active", note: "Sends a receipt." }) == []
  expect effects("Trial", "Fails", Outcome { next: "Canceled" }) == []
}

type Few = Int where 0 <= it <= 2

fn drawn_book(rules: [(Few, Few, Few)]) -> Rulebook {
  Map.of(
    rules,
    ((s, e, next)) => (Trigger { state: "{s}", event: "{e}" }, Outcome { next: "{next}" }),
  )
}

test "the changes that are listed turn one rulebook into the other, and each is needed" (
  old_rules: List<(Few, Few, Few)>,
  new_rules: List<(Few, Few, Few)>,
) {
  (before, after) = (drawn_book(old_rules), drawn_book(new_rules))
  listed = of(before, after, []).changes
  edits = Map.of(listed, change => (change.trigger, change.after))
  expect rulebook.edited(before, edits) == after and edits.size == listed.size
  expect listed.all(change => change.before == before.get(change.trigger))
  expect listed.all(change => change.before != change.after)
}

test "a trigger that a case comes to twice counts once, and one after its stop doesn't count" {
  script = Script {
    start: "Active",
    events: ["Pays", "Pays", "Pauses", "Fails"],
    expected: "Active",
  }

  expect trail(billing(), script).triggers(script) == Set.of([
    Trigger { state: "Active", event: "Pays" },
    Trigger { state: "Active", event: "Pauses" },
  ])
}
