// Proves that a save whose stakes are up to date brings no surprise. None of this runs.
part of impact

// The harm would be for a save to break a case that its engineer wasn't warned of, or not to repair
// one that they were promised. Anything may have happened since they looked.
pub proof fn same_stakes_bring_no_surprise(
  old_book: Rulebook,
  old_proposed: Rulebook,
  old_cases: [Case],
  book: Rulebook,
  proposed: Rulebook,
  cases: [Case],
) {
  require of(old_book, old_proposed, old_cases) returns _ and of(book, proposed, cases) returns _

  spec shown = of(old_book, old_proposed, old_cases)
  spec is_current = shown.stakes() == of(book, proposed, cases).stakes()

  claim every case in cases {
    if is_current and agrees(book, case) and not agrees(proposed, case) {
      any listed in shown.differences { listed.case.id == case.id and listed.effect is :broken }
    }
  }

  claim every listed in shown.differences {
    if is_current and listed.effect is :repaired {
      any case in cases { case.id == listed.case.id and agrees(proposed, case) }
    }
  }

  // Even a case that disagrees already has no total changed, and so no promise broken, unless they
  // were shown that case with those totals and the promises that it has now.
  claim every case in cases {
    every action: Text {
      if is_current and total(book, case, action) != total(proposed, case, action) {
        any listed in shown.differences {
          listed.case.id == case.id
            and listed.case.script.promises == case.script.promises
            and replay.total_of(listed.before.totals, action) == total(book, case, action)
            and replay.total_of(listed.after.totals, action) == total(proposed, case, action)
        }
      }
    }
  }

  if not is_current { return }
  spec found = of(book, proposed, cases)
  stakes_line_up(shown, found)
  prove every i, listed in found.differences {
    agrees(old_book, shown.differences[i].case) == agrees(book, listed.case)
      and agrees(old_proposed, shown.differences[i].case) == agrees(proposed, listed.case)
  } by {
    agree_alike(old_book, shown.differences[i].case, book, listed.case)
    agree_alike(old_proposed, shown.differences[i].case, proposed, listed.case)
  }

  prove every case in cases {
    if agrees(book, case) != agrees(proposed, case) {
      trail(book, case.script) != trail(proposed, case.script)
    }
  } by {
    agree_alike(book, case, proposed, case)
  }

  prove every i, listed in found.differences {
    every action: Text {
      replay.total_of(shown.differences[i].before.totals, action)
          == total(book, listed.case, action)
        and replay.total_of(shown.differences[i].after.totals, action)
          == total(proposed, listed.case, action)
    }
  }
}

// Stakes that are up to date have every case that a save affects, as it is now. `saved` has the
// rules that were proposed, in whatever order the store keeps them.
pub proof fn stakes_have_each_affected(
  before: Rulebook,
  proposed: Rulebook,
  saved: Rulebook,
  cases: [Case],
  shown: Stakes,
) {
  require of(before, proposed, cases) returns _ and shown == of(before, proposed, cases).stakes()
  require every trigger: Trigger { saved.get(trigger) == proposed.get(trigger) }

  claim every case in cases {
    if trail(saved, case.script) returns after {
      is_announced(shown, case, trail(before, case.script), after)
    }
  }

  spec found = of(before, proposed, cases)
  prove shown.cases.size == found.differences.size
  prove every i, listed in found.differences {
    shown.cases[i].id == listed.case.id
      and shown.cases[i].promises == listed.case.script.promises
      and shown.cases[i].after == listed.after.ending
      and shown.cases[i].totals_before == listed.before.totals
      and shown.cases[i].totals_after == listed.after.totals
  }

  prove every listed in found.differences {
    is_announced(shown, listed.case, listed.before, listed.after)
  }

  prove every case in cases {
    trail(before, case.script) == trail(proposed, case.script)
      or any listed in found.differences { listed.case == case }
  }

  prove every case in cases {
    is_announced(shown, case, trail(before, case.script), trail(proposed, case.script))
  }

  prove every case in cases {
    if trail(saved, case.script) returns after {
      is_announced(shown, case, trail(before, case.script), after)
    }
  } by {
    if trail(saved, case.script) returns after {
      same_rules_give_same_trail(saved, proposed, case.script)
      announced_alike(shown, case, trail(before, case.script), trail(proposed, case.script), after)
    }
  }
}

proof fn announced_alike(shown: Stakes, case: Case, before: Trail, after: Trail, same: Trail) {
  require same == after and is_announced(shown, case, before, after)

  claim is_announced(shown, case, before, same)
}

proof fn stakes_line_up(shown: Impact, found: Impact) {
  require shown.stakes() == found.stakes()

  claim shown.differences.size == found.differences.size
  claim every i, listed in found.differences {
    seen = shown.differences[i]
    seen.case.id == listed.case.id
      and seen.case.script.expected == listed.case.script.expected
      and seen.case.script.promises == listed.case.script.promises
      and seen.before.ending == listed.before.ending
      and seen.after.ending == listed.after.ending
      and seen.before.totals == listed.before.totals
      and seen.after.totals == listed.after.totals
  }
}

// Whether a case agrees depends only on what's in the stakes.
proof fn agree_alike(book: Rulebook, case: Case, other_book: Rulebook, other: Case) {
  spec (first, second) = (trail(book, case.script), trail(other_book, other.script))
  claim if case.script.expected == other.script.expected
      and case.script.promises == other.script.promises
      and first.ending == second.ending
      and first.totals == second.totals {
    agrees(book, case) == agrees(other_book, other)
  }
}

// A trail depends only on the outcomes, and not on the order that a rulebook keeps them in.
pub proof fn same_rules_give_same_trail(a: Rulebook, b: Rulebook, script: Script) {
  require every trigger: Trigger { a.get(trigger) == b.get(trigger) }
  require trail(a, script) returns _ and trail(b, script) returns _

  claim trail(a, script) == trail(b, script)

  trails_start_alike(a, b, script, min(trail(a, script).states.size, trail(b, script).states.size))
  prove trail(a, script).states == trail(b, script).states
  spec (first, second) = (script.path(a).steps, script.path(b).steps)
  prove first.size == second.size
  prove every i in 0..first.size { first[i] == second[i] }
  prove every action: Text {
    replay.times_taken(first, action) == replay.times_taken(second, action)
  }
}

proof fn trails_start_alike(a: Rulebook, b: Rulebook, script: Script, count: Int) {
  require every trigger: Trigger { a.get(trigger) == b.get(trigger) }
  require 0 <= count <= min(trail(a, script).states.size, trail(b, script).states.size)

  claim every i in 0..count { trail(a, script).states[i] == trail(b, script).states[i] }

  if count > 0 { trails_start_alike(a, b, script, count - 1) }
}
