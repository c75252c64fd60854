// What a change to the rules does to the saved cases.
import json { Json }
import ./replay { Ending, Promises, Script, Totals }
import ./rulebook { RuleChange, Rulebook, Trigger }

pub data Case { key id: Text, title: Text, author: Text, script: Script }

// Where a case goes, without the rules' notes. `states` has the state after each event.
pub data Trail { states: List<Text>, ending: Ending, totals: Totals = Map() }

// A `shifted` case ends differently, and agrees neither before nor after. The last two end as
// they did: a `recounted` one with other totals, and a `rerouted` one only by another path.
pub type Effect = broken | repaired | shifted | recounted | rerouted

pub data Difference { case: Case, before: Trail, after: Trail, effect: Effect }

// `replayed` counts every case, and `differences` has those that the change affects.
pub data Impact { changes: List<RuleChange>, replayed: Int, differences: List<Difference> }

// Where a subscription is when the event at this position comes.
spec fn state_before(script: Script, drawn: Trail, position: Int) -> Text {
  if 0 < position <= drawn.states.size { drawn.states[position - 1] } else { script.start }
}

pub fn trail(book: Rulebook, script: Script) -> Trail {
  claim result.ending == replay.walk(book, script.start, script.events).ending

  // This is the path that's drawn. Each state is where the rule for the next event leads.
  claim result.states.size <= script.events.size and every i, state in result.states {
    book.get(Trigger { state: state_before(script, result, i), event: script.events[i] })?.next
      == state
  }

  // It's drawn as far as the rules go, and its ending is where it leaves off.
  spec last = state_before(script, result, result.states.size)
  claim match result.ending {
    :reached(state) => result.states.size == script.events.size and state == last
    :stopped(gap) => result.states.size < script.events.size
      and gap == Trigger { state: last, event: script.events[result.states.size] }
      and not book.has(gap)
  }

  path = replay.walk(book, script.start, script.events)
  Trail {
    states: path.steps.map(step => step.outcome.next),
    ending: path.ending,
    totals: path.totals(),
  }
}

// A trail depends only on the outcomes, and not on the order that a rulebook keeps them in.
pub proof fn same_rules_give_same_trail(a: Rulebook, b: Rulebook, script: Script) {
  require every trigger: Trigger { a.get(trigger) == b.get(trigger) }

  claim trail(a, script) == trail(b, script)

  trails_start_alike(a, b, script, min(trail(a, script).states.size, trail(b, script).states.size))
}

proof fn trails_start_alike(a: Rulebook, b: Rulebook, script: Script, count: Int) {
  require every trigger: Trigger { a.get(trigger) == b.get(trigger) }
  require 0 <= count <= min(trail(a, script).states.size, trail(b, script).states.size)

  claim every i in 0..count { trail(a, script).states[i] == trail(b, script).states[i] }

  if count > 0 { trails_start_alike(a, b, script, count - 1) }
}

// The triggers that a case comes to, including the one that it stops at. Each is there once.
pub fn Trail.triggers(self, script: Script) -> Set<Trigger> {
  var found = Set<Trigger>()
  for i, state in [script.start] + @states {
    if script.events.get(i) is some(event) { _ = found.add(Trigger { state, event }) }
  }

  found
}

fn effect_on(script: Script, before: Trail, after: Trail) -> Effect {
  agreed = script.verdict(before.ending, before.totals) is :agrees
  agrees = script.verdict(after.ending, after.totals) is :agrees
  if agreed != agrees {
    return if agreed { :broken } else { :repaired }
  }

  if before.ending != after.ending { return :shifted }
  if before.totals != after.totals { :recounted } else { :rerouted }
}

fn compare(old_book: Rulebook, new_book: Rulebook, case: Case) -> Difference {
  (before, after) = (trail(old_book, case.script), trail(new_book, case.script))
  Difference { case, before, after, effect: effect_on(case.script, before, after) }
}

spec fn ending(book: Rulebook, case: Case) -> Ending {
  replay.walk(book, case.script.start, case.script.events).ending
}

spec fn agrees(book: Rulebook, case: Case) -> Bool {
  ending(book, case) is :reached(state) and state == case.script.expected
}

pub fn of(before: Rulebook, after: Rulebook, cases: [Case]) -> Impact {
  // No case ends differently unannounced.
  claim every case in cases {
    if ending(before, case) != ending(after, case) {
      any listed in result.differences { listed.case == case }
    }
  }

  // Whatever is listed is a real case, with its true endings and the right label.
  claim every listed in result.differences {
    cases.has(listed.case)
      and listed.before.ending == ending(before, listed.case)
      and listed.after.ending == ending(after, listed.case)
      and (listed.effect is :broken)
        == (agrees(before, listed.case) and not agrees(after, listed.case))
      and (listed.effect is :repaired)
        == (agrees(after, listed.case) and not agrees(before, listed.case))
      and (listed.effect is :shifted)
        == (agrees(before, listed.case) == agrees(after, listed.case)
          and listed.before.ending != listed.after.ending)
      and (listed.effect is :rerouted)
        == (listed.before.ending == listed.after.ending
          and listed.before.totals == listed.after.totals)
  }

  // The list is exactly the cases whose path, ending or totals change, once each and in their
  // order.
  claim result.differences.map(listed => listed.case)
    == cases.filter(case => trail(before, case.script) != trail(after, case.script))
  claim every listed in result.differences {
    listed.before == trail(before, listed.case.script)
      and listed.after == trail(after, listed.case.script)
  }

  claim result.replayed == cases.size and result.changes == rulebook.changes(before, after)

  differences = cases.map(case => compare(before, after, case)).filter(it => it.before != it.after)
  Impact { changes: rulebook.changes(before, after), replayed: cases.size, differences }
}

fn Impact.count(self, effect: Effect) -> Int { @differences.count(it => it.effect == effect) }

// How many cases a change affects in each way.
pub data Tally { broken: Int, repaired: Int, shifted: Int, recounted: Int, rerouted: Int }

pub fn Impact.tally(self) -> Tally {
  // The page only asks before a save if it counts a broken case.
  claim every effect: Effect {
    result.of(effect) == @differences.count(it => it.effect == effect)
  }

  claim result.broken == @differences.count(it => it.effect is :broken)

  Tally {
    broken: @count(:broken),
    repaired: @count(:repaired),
    shifted: @count(:shifted),
    recounted: @count(:recounted),
    rerouted: @count(:rerouted),
  }
}

// The part of an impact that an engineer's decision to save depends on. It leaves out what can
// change harmlessly meanwhile, such as a case's title or a new case that isn't affected.
pub data Stakes { changes: List<RuleChange>, cases: List<CaseAtStake> }

pub data CaseAtStake {
  id: Text,
  expected: Text,
  before: Ending,
  after: Ending,
  promises: Promises = [],
  totals_before: Totals = Map(),
  totals_after: Totals = Map(),
}

// A save sends one for each case that it affects, and a request's size is limited.
pub CaseAtStake is Json { omits_defaults = true }

pub fn Impact.stakes(self) -> Stakes {
  claim result.changes == @changes and result.cases.size == @differences.size
  claim every i, listed in @differences {
    result.cases[i].id == listed.case.id
      and result.cases[i].expected == listed.case.script.expected
      and result.cases[i].promises == listed.case.script.promises
      and result.cases[i].before == listed.before.ending
      and result.cases[i].after == listed.after.ending
      and result.cases[i].totals_before == listed.before.totals
      and result.cases[i].totals_after == listed.after.totals
  }

  cases = @differences.map(it => CaseAtStake {
    id: it.case.id,
    expected: it.case.script.expected,
    before: it.before.ending,
    after: it.after.ending,
    promises: it.case.script.promises,
    totals_before: it.before.totals,
    totals_after: it.after.totals,
  })

  Stakes { changes: @changes, cases }
}

// The harm would be for a save to break a case that its engineer wasn't warned of, or not to repair
// one that they were promised. Anything may have happened since they looked.
pub proof fn same_stakes_bring_no_surprise(
  old_book: Rulebook,
  old_proposed: Rulebook,
  old_cases: [Case],
  book: Rulebook,
  proposed: Rulebook,
  cases: [Case],
) {
  spec shown = of(old_book, old_proposed, old_cases)
  spec is_current = shown.stakes() == of(book, proposed, cases).stakes()

  claim every case in cases {
    if is_current and agrees(book, case) and not agrees(proposed, case) {
      any listed in shown.differences { listed.case.id == case.id and listed.effect is :broken }
    }
  }

  claim every listed in shown.differences {
    if is_current and listed.effect is :repaired {
      any case in cases { case.id == listed.case.id and agrees(proposed, case) }
    }
  }
}

pub fn Tally.of(self, effect: Effect) -> Int {
  match effect {
    :broken => @broken
    :repaired => @repaired
    :shifted => @shifted
    :recounted => @recounted
    :rerouted => @rerouted
  }
}
