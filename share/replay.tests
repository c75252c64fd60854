import ./rulebook { Outcome }

pub fn book_of(rules: [(Text, Text, Text)]) -> Rulebook {
  Map.of(rules, ((state, event, next)) => (Trigger { state, event }, Outcome { next }))
}

pub fn billing() -> Rulebook {
  book_of([
    ("Trial", "Pays", "Active"),
    ("Active", "Pays", "Active"),
    ("Active", "Fails", "Past due"),
    ("Past due", "Pays", "Active"),
  ])
}

test "a case is followed event by event, and may come back to a state" {
  path = walk(billing(), "Trial", ["Pays", "Fails", "Pays", "Fails"])
  expect path.steps.map(step => step.outcome.next) == ["Active", "Past due", "Active", "Past due"]
  expect path.ending == :reached("Past due")
  expect path.ending.verdict("Past due") is :agrees
  expect path.ending.verdict("Active") is :disagrees
}

test "a case stops at the first missing rule, though a later event has one" {
  path = walk(billing(), "Active", ["Fails", "Fails", "Pays", "Pauses"])
  expect path.steps.size == 1
  expect path.ending == :stopped(Trigger { state: "Past due", event: "Fails" })
}

test "a case that stops in the state that it expects doesn't agree" {
  expect walk(billing(), "Active", ["Pauses"]).ending.verdict("Active") is :stops
}

test "a total counts each step that's followed, and nothing after a stop" {
  var book = billing()
  book[Trigger { state: "Active", event: "Pays" }].actions = Set.of(["Charge", "Thank"])
  book[Trigger { state: "Past due", event: "Pays" }].actions = Set.of(["Charge"])
  totals = walk(book, "Active", ["Pays", "Pays", "Fails", "Pays", "Pauses", "Pays"]).totals()
  expect totals == Map.of_pairs([("Thank", 2), ("Charge", 3)])
  expect total_of(totals, "Refund") == 0
}

test "with no rules, a case stops at its first event" {
  expect walk(book_of([]), "Trial", ["Pays"])
    == Path { steps: [], ending: :stopped(Trigger { state: "Trial", event: "Pays" }) }
}
