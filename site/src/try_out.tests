// A name can have any length up to 40, and a blank state stands for no rule.
type Length = Int where 1 <= it <= 40

test "there's a valid title for any names" (state: Length, event: Length, next: Length?) {
  trigger = Trigger { state: "é".repeat(state), event: "e".repeat(event) }
  expect title_for(trigger, "n".repeat(next else 0)).contains(describe(trigger))
}
