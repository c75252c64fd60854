// A name can have any length up to 40.
type Length = Int where 1 <= it <= 40

test "there's a valid title for any names" (state: Length, event: Length, next: Length?) {
  trigger = Trigger { state: "é".repeat(state), event: "e".repeat(event) }
  wanted = next.map(length => Outcome { next: "n".repeat(length) })
  expect title_for(trigger, none, wanted).contains(describe(trigger))

  if wanted is some(outcome) {
    today = Outcome { ..outcome, actions: Set.of(["Refund"]) }
    expect title_for(trigger, today, wanted) == "{describe(trigger)}: change its actions"
  }
}
