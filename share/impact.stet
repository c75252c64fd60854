// What a change to the rules does to the saved cases.
import json { Json }
import ./replay { Ending, Promises, Script, Totals }
import ./rulebook { RuleChange, Rulebook, Trigger }

pub data Case { key id: Text, title: Text, author: Text, script: Script }

// Where a case goes, without the rules' notes. `states` has the state after each event.
pub data Trail { states: List<Text>, ending: Ending, totals: Totals = Map() }

// A `shifted` case ends differently, and agrees neither before nor after. The last two end as
// they did: a `recounted` one with other totals, and a `rerouted` one only by another path.
pub type Effect = broken | repaired | shifted | recounted | rerouted

pub data Difference { case: Case, before: Trail, after: Trail, effect: Effect }

// `replayed` counts every case, and `differences` has those that the change affects.
pub data Impact { changes: List<RuleChange>, replayed: Int, differences: List<Difference> }

// Where a subscription is when the event at this position comes.
spec fn state_before(script: Script, drawn: Trail, position: Int) -> Text {
  if 0 < position <= drawn.states.size { drawn.states[position - 1] } else { script.start }
}

pub fn trail(book: Rulebook, script: Script) -> Trail {
  claim result.ending == replay.walk(book, script.start, script.events).ending

  claim every action: Text {
    times = replay.times_taken(replay.walk(book, script.start, script.events).steps, action)
    result.totals.get(action) == if times > 0 { some(times) } else { none }
  }

  // This is the path that's drawn. Each state is where the rule for the next event leads.
  claim result.states.size <= script.events.size and every i, state in result.states {
    book.get(Trigger { state: state_before(script, result, i), event: script.events[i] })?.next
      == state
  }

  // It's drawn as far as the rules go, and its ending is where it leaves off.
  spec last = state_before(script, result, result.states.size)
  claim match result.ending {
    :reached(state) => result.states.size == script.events.size and state == last
    :stopped(gap) => result.states.size < script.events.size
      and gap == Trigger { state: last, event: script.events[result.states.size] }
      and not book.has(gap)
  }

  path = replay.walk(book, script.start, script.events)
  Trail {
    states: path.steps.map(step => step.outcome.next),
    ending: path.ending,
    totals: path.totals(),
  }
}

// A trail depends only on the outcomes, and not on the order that a rulebook keeps them in.
pub proof fn same_rules_give_same_trail(a: Rulebook, b: Rulebook, script: Script) {
  require every trigger: Trigger { a.get(trigger) == b.get(trigger) }
  require trail(a, script) returns _ and trail(b, script) returns _

  claim trail(a, script) == trail(b, script)

  trails_start_alike(a, b, script, min(trail(a, script).states.size, trail(b, script).states.size))
  prove trail(a, script).states == trail(b, script).states
  spec (first, second) = (script.path(a).steps, script.path(b).steps)
  prove first.size == second.size
  prove every i in 0..first.size { first[i] == second[i] }
  prove every action: Text {
    replay.times_taken(first, action) == replay.times_taken(second, action)
  }
}

proof fn trails_start_alike(a: Rulebook, b: Rulebook, script: Script, count: Int) {
  require every trigger: Trigger { a.get(trigger) == b.get(trigger) }
  require 0 <= count <= min(trail(a, script).states.size, trail(b, script).states.size)

  claim every i in 0..count { trail(a, script).states[i] == trail(b, script).states[i] }

  if count > 0 { trails_start_alike(a, b, script, count - 1) }
}

// The triggers that a case comes to, including the one that it stops at. Each is there once.
pub fn Trail.triggers(self, script: Script) -> Set<Trigger> {
  var found = Set<Trigger>()
  for i, state in [script.start] + @states {
    if script.events.get(i) is some(event) { _ = found.add(Trigger { state, event }) }
  }

  found
}

fn effect_on(script: Script, before: Trail, after: Trail) -> Effect {
  agreed = script.verdict(before.ending, before.totals) is :agrees
  agrees = script.verdict(after.ending, after.totals) is :agrees
  if agreed != agrees {
    return if agreed { :broken } else { :repaired }
  }

  if before.ending != after.ending { return :shifted }
  if before.totals != after.totals { :recounted } else { :rerouted }
}

fn compare(old_book: Rulebook, new_book: Rulebook, case: Case) -> Difference {
  claim result.case == case
    and identical(result.before, trail(old_book, case.script))
    and identical(result.after, trail(new_book, case.script))
  claim (result.effect is :broken) == (agrees(old_book, case) and not agrees(new_book, case))
  claim (result.effect is :repaired) == (agrees(new_book, case) and not agrees(old_book, case))
  claim (result.effect is :shifted)
    == (agrees(old_book, case) == agrees(new_book, case)
      and result.before.ending != result.after.ending)
  claim (result.effect is :rerouted)
    == (result.before.ending == result.after.ending and result.before.totals == result.after.totals)

  (before, after) = (trail(old_book, case.script), trail(new_book, case.script))
  Difference { case, before, after, effect: effect_on(case.script, before, after) }
}

spec fn ending(book: Rulebook, case: Case) -> Ending {
  replay.walk(book, case.script.start, case.script.events).ending
}

spec fn agrees(book: Rulebook, case: Case) -> Bool { replay.is_settled(book, case.script) }

spec fn total(book: Rulebook, case: Case, action: Text) -> Int {
  replay.times_taken(replay.walk(book, case.script.start, case.script.events).steps, action)
}

pub fn of(before: Rulebook, after: Rulebook, cases: [Case]) -> Impact {
  // No case ends differently unannounced.
  claim every case in cases {
    if ending(before, case) != ending(after, case) {
      any listed in result.differences { listed.case == case }
    }
  }

  // Nor does any total change, whether or not it's promised.
  claim every case in cases {
    every action: Text {
      if total(before, case, action) != total(after, case, action) {
        any listed in result.differences { listed.case == case }
      }
    }
  }

  claim every listed in result.differences {
    every action: Text {
      replay.total_of(listed.before.totals, action) == total(before, listed.case, action)
        and replay.total_of(listed.after.totals, action) == total(after, listed.case, action)
    }
  }

  // Whatever is listed is a real case, with its true endings and the right label.
  claim every listed in result.differences {
    cases.has(listed.case)
      and listed.before.ending == ending(before, listed.case)
      and listed.after.ending == ending(after, listed.case)
      and (listed.effect is :broken)
        == (agrees(before, listed.case) and not agrees(after, listed.case))
      and (listed.effect is :repaired)
        == (agrees(after, listed.case) and not agrees(before, listed.case))
      and (listed.effect is :shifted)
        == (agrees(before, listed.case) == agrees(after, listed.case)
          and listed.before.ending != listed.after.ending)
      and (listed.effect is :rerouted)
        == (listed.before.ending == listed.after.ending
          and listed.before.totals == listed.after.totals)
  }

  // The list is exactly the cases whose path, ending or totals change, once each and in their
  // order.
  claim result.differences.map(listed => listed.case)
    == cases.filter(case => trail(before, case.script) != trail(after, case.script))
  claim every listed in result.differences {
    identical(listed.before, trail(before, listed.case.script))
      and identical(listed.after, trail(after, listed.case.script))
  }

  // Later proofs need to know that each case was walked.
  claim every case in cases {
    trail(before, case.script) returns _ and trail(after, case.script) returns _
  }

  claim result.replayed == cases.size and identical(result.changes, rulebook.changes(before, after))

  differences = cases.map(case => compare(before, after, case)).filter(it => it.before != it.after)
  Impact { changes: rulebook.changes(before, after), replayed: cases.size, differences }
}

fn Impact.count(self, effect: Effect) -> Int { @differences.count(it => it.effect == effect) }

// How many cases a change affects in each way.
pub data Tally { broken: Int, repaired: Int, shifted: Int, recounted: Int, rerouted: Int }

pub fn Impact.tally(self) -> Tally {
  // The page only asks before a save if it counts a broken case.
  claim every effect: Effect {
    result.of(effect) == @differences.count(it => it.effect == effect)
  }

  claim result.broken == @differences.count(it => it.effect is :broken)

  Tally {
    broken: @count(:broken),
    repaired: @count(:repaired),
    shifted: @count(:shifted),
    recounted: @count(:recounted),
    rerouted: @count(:rerouted),
  }
}

// The part of an impact that an engineer's decision to save depends on. It leaves out what can
// change harmlessly meanwhile, such as a case's title or a new case that isn't affected.
pub data Stakes { changes: List<RuleChange>, cases: List<CaseAtStake> }

pub data CaseAtStake {
  id: Text,
  expected: Text,
  before: Ending,
  after: Ending,
  promises: Promises = [],
  totals_before: Totals = Map(),
  totals_after: Totals = Map(),
}

// A save sends one for each case that it affects, and a request's size is limited.
pub CaseAtStake is Json { omits_defaults = true }

pub fn Impact.stakes(self) -> Stakes {
  claim identical(result.changes, @changes) and result.cases.size == @differences.size
  claim every i, listed in @differences {
    result.cases[i].id == listed.case.id
      and result.cases[i].expected == listed.case.script.expected
      and result.cases[i].promises == listed.case.script.promises
      and result.cases[i].before == listed.before.ending
      and result.cases[i].after == listed.after.ending
      and identical(result.cases[i].totals_before, listed.before.totals)
      and identical(result.cases[i].totals_after, listed.after.totals)
  }

  cases = @differences.map(it => CaseAtStake {
    id: it.case.id,
    expected: it.case.script.expected,
    before: it.before.ending,
    after: it.after.ending,
    promises: it.case.script.promises,
    totals_before: it.before.totals,
    totals_after: it.after.totals,
  })

  Stakes { changes: @changes, cases }
}

// The harm would be for a save to break a case that its engineer wasn't warned of, or not to repair
// one that they were promised. Anything may have happened since they looked.
pub proof fn same_stakes_bring_no_surprise(
  old_book: Rulebook,
  old_proposed: Rulebook,
  old_cases: [Case],
  book: Rulebook,
  proposed: Rulebook,
  cases: [Case],
) {
  require of(old_book, old_proposed, old_cases) returns _ and of(book, proposed, cases) returns _

  spec shown = of(old_book, old_proposed, old_cases)
  spec is_current = shown.stakes() == of(book, proposed, cases).stakes()

  claim every case in cases {
    if is_current and agrees(book, case) and not agrees(proposed, case) {
      any listed in shown.differences { listed.case.id == case.id and listed.effect is :broken }
    }
  }

  claim every listed in shown.differences {
    if is_current and listed.effect is :repaired {
      any case in cases { case.id == listed.case.id and agrees(proposed, case) }
    }
  }

  // Even a case that disagrees already has no total changed, and so no promise broken, unless they
  // were shown that case with those totals and the promises that it has now.
  claim every case in cases {
    every action: Text {
      if is_current and total(book, case, action) != total(proposed, case, action) {
        any listed in shown.differences {
          listed.case.id == case.id
            and listed.case.script.promises == case.script.promises
            and replay.total_of(listed.before.totals, action) == total(book, case, action)
            and replay.total_of(listed.after.totals, action) == total(proposed, case, action)
        }
      }
    }
  }

  if not is_current { return }
  spec found = of(book, proposed, cases)
  stakes_line_up(shown, found)
  prove every i, listed in found.differences {
    agrees(old_book, shown.differences[i].case) == agrees(book, listed.case)
      and agrees(old_proposed, shown.differences[i].case) == agrees(proposed, listed.case)
  } by {
    agree_alike(old_book, shown.differences[i].case, book, listed.case)
    agree_alike(old_proposed, shown.differences[i].case, proposed, listed.case)
  }

  prove every case in cases {
    if agrees(book, case) != agrees(proposed, case) {
      trail(book, case.script) != trail(proposed, case.script)
    }
  } by {
    agree_alike(book, case, proposed, case)
  }

  prove every i, listed in found.differences {
    every action: Text {
      replay.total_of(shown.differences[i].before.totals, action)
          == total(book, listed.case, action)
        and replay.total_of(shown.differences[i].after.totals, action)
          == total(proposed, listed.case, action)
    }
  }
}

// Stakes that are up to date have every case that a save affects, as it is now. `saved` has the
// rules that were proposed, in whatever order the store keeps them.
pub proof fn stakes_have_each_affected(
  before: Rulebook,
  proposed: Rulebook,
  saved: Rulebook,
  cases: [Case],
  shown: Stakes,
) {
  require of(before, proposed, cases) returns _ and shown == of(before, proposed, cases).stakes()
  require every trigger: Trigger { saved.get(trigger) == proposed.get(trigger) }

  claim every case in cases {
    if trail(saved, case.script) returns after {
      is_announced(shown, case, trail(before, case.script), after)
    }
  }

  spec found = of(before, proposed, cases)
  prove shown.cases.size == found.differences.size
  prove every i, listed in found.differences {
    shown.cases[i].id == listed.case.id
      and shown.cases[i].promises == listed.case.script.promises
      and shown.cases[i].after == listed.after.ending
      and shown.cases[i].totals_before == listed.before.totals
      and shown.cases[i].totals_after == listed.after.totals
  }

  prove every listed in found.differences {
    is_announced(shown, listed.case, listed.before, listed.after)
  }

  prove every case in cases {
    trail(before, case.script) == trail(proposed, case.script)
      or any listed in found.differences { listed.case == case }
  }

  prove every case in cases {
    is_announced(shown, case, trail(before, case.script), trail(proposed, case.script))
  }

  prove every case in cases {
    if trail(saved, case.script) returns after {
      is_announced(shown, case, trail(before, case.script), after)
    }
  } by {
    if trail(saved, case.script) returns after {
      same_rules_give_same_trail(saved, proposed, case.script)
      announced_alike(shown, case, trail(before, case.script), trail(proposed, case.script), after)
    }
  }
}

proof fn announced_alike(shown: Stakes, case: Case, before: Trail, after: Trail, same: Trail) {
  require same == after and is_announced(shown, case, before, after)

  claim is_announced(shown, case, before, same)
}

// Either the case keeps its ending and its totals, or it was shown with its promises, its new
// ending, and its totals before and after.
pub spec fn is_announced(shown: Stakes, case: Case, before: Trail, after: Trail) -> Bool {
  (after.ending == before.ending and after.totals == before.totals) or any seen in shown.cases {
    seen.id == case.id
      and seen.promises == case.script.promises
      and seen.after == after.ending
      and seen.totals_before == before.totals
      and seen.totals_after == after.totals
  }
}

proof fn stakes_line_up(shown: Impact, found: Impact) {
  require shown.stakes() == found.stakes()

  claim shown.differences.size == found.differences.size
  claim every i, listed in found.differences {
    seen = shown.differences[i]
    seen.case.id == listed.case.id
      and seen.case.script.expected == listed.case.script.expected
      and seen.case.script.promises == listed.case.script.promises
      and seen.before.ending == listed.before.ending
      and seen.after.ending == listed.after.ending
      and seen.before.totals == listed.before.totals
      and seen.after.totals == listed.after.totals
  }
}

// Whether a case agrees depends only on what's in the stakes.
proof fn agree_alike(book: Rulebook, case: Case, other_book: Rulebook, other: Case) {
  spec (first, second) = (trail(book, case.script), trail(other_book, other.script))
  claim if case.script.expected == other.script.expected
      and case.script.promises == other.script.promises
      and first.ending == second.ending
      and first.totals == second.totals {
    agrees(book, case) == agrees(other_book, other)
  }
}

pub fn Tally.of(self, effect: Effect) -> Int {
  match effect {
    :broken => @broken
    :repaired => @repaired
    :shifted => @shifted
    :recounted => @recounted
    :rerouted => @rerouted
  }
}
