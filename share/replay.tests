import ./rulebook { Outcome }

pub fn book_of(rules: [(Text, Text, Text)]) -> Rulebook {
  Map.of(rules, ((state, event, next)) => (Trigger { state, event }, Outcome { next }))
}

pub fn billing() -> Rulebook {
  book_of([
    ("Trial", "Pays", "Active"),
    ("Active", "Pays", "Active"),
    ("Active", "Fails", "Past due"),
    ("Past due", "Pays", "Active"),
  ])
}

fn verdict_on(path: Path, expected: Str, promises: Promises = []) -> Verdict {
  Script { start: "", events: [""], expected, promises }.verdict(path.ending, path.totals())
}

test "a case is followed event by event, and may come back to a state" {
  path = walk(billing(), "Trial", ["Pays", "Fails", "Pays", "Fails"])
  expect path.steps.map(step => step.outcome.next) == ["Active", "Past due", "Active", "Past due"]
  expect path.ending == :reached("Past due")
  expect verdict_on(path, "Past due") is :agrees
  expect verdict_on(path, "Active") is :disagrees
}

test "a case stops at the first missing rule, though a later event has one" {
  path = walk(billing(), "Active", ["Fails", "Fails", "Pays", "Pauses"])
  expect path.steps.size == 1
  expect path.ending == :stopped(Trigger { state: "Past due", event: "Fails" })
}

test "a case that stops in the state that it expects doesn't agree" {
  expect verdict_on(walk(billing(), "Active", ["Pauses"]), "Active") is :stops
}

test "a total counts each step that's followed, and nothing after a stop" {
  var book = billing()
  book[Trigger { state: "Active", event: "Pays" }].actions = Set.of(["Charge", "Thank"])
  book[Trigger { state: "Past due", event: "Pays" }].actions = Set.of(["Charge"])
  totals = walk(book, "Active", ["Pays", "Pays", "Fails", "Pays", "Pauses", "Pays"]).totals()
  expect totals == Map.of_pairs([("Thank", 2), ("Charge", 3)])
  expect total_of(totals, "Refund") == 0
}

test "a case agrees only if it reaches its state and keeps every promise" {
  var book = billing()
  book[Trigger { state: "Active", event: "Pays" }].actions = Set.of(["Charge", "Thank"])
  path = walk(book, "Active", ["Pays", "Pays"])
  (action, frequency, is_kept) = each(
    ("Charge", Frequency.at_least_once, true),
    ("Charge", Frequency.exactly(2), true),
    ("Charge", Frequency.exactly(1), false),
    ("Charge", Frequency.exactly(3), false),
    ("Charge", Frequency.exactly(0), false),
    ("Refund", Frequency.exactly(0), true),
    ("Refund", Frequency.at_least_once, false),
  )

  promises: Promises = [
    Promise { action: "Thank", frequency: :at_least_once },
    Promise { action, frequency },
  ]
  expect verdict_on(path, "Active", promises: promises)
    == if is_kept { :agrees } else { :disagrees }
  expect verdict_on(path, "Trial", promises: promises) is :disagrees
  expect verdict_on(walk(book, "Active", ["Pays", "Pays", "Pauses"]), "Active", promises: promises)
    is :stops
}

test "with no rules, a case stops at its first event" {
  expect walk(book_of([]), "Trial", ["Pays"])
    == Path { steps: [], ending: :stopped(Trigger { state: "Trial", event: "Pays" }) }
}
