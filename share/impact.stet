// What a change to the rules does to the saved cases. stakes.stet has the part of that which a save
// depends on, and stakes_proofs.stet proves that it's enough.
part stakes
part stakes_proofs

import json { Json }
import ./replay { Ending, Promises, Script, Totals }
import ./rulebook { RuleChange, Rulebook, Trigger }

pub data Case { key id: Text, title: Text, author: Text, script: Script }

// Where a case goes, without the rules' notes. `states` has the state after each event.
pub data Trail { states: List<Text>, ending: Ending, totals: Totals = Map() }

// A `shifted` case ends differently, and agrees neither before nor after. The last two end as
// they did: a `recounted` one with other totals, and a `rerouted` one only by another path.
pub type Effect = broken | repaired | shifted | recounted | rerouted

pub data Difference { case: Case, before: Trail, after: Trail, effect: Effect }

// `replayed` counts every case, and `differences` has those that the change affects.
pub data Impact { changes: List<RuleChange>, replayed: Int, differences: List<Difference> }

pub fn trail(book: Rulebook, script: Script) -> Trail {
  claim result.ending == replay.walk(book, script.start, script.events).ending

  claim every action: Text {
    times = replay.times_taken(replay.walk(book, script.start, script.events).steps, action)
    result.totals.get(action) == if times > 0 { some(times) } else { none }
  }

  // This is the path that's drawn. Each state is where the rule for the next event leads.
  claim result.states.size <= script.events.size and every i, state in result.states {
    book.get(Trigger { state: state_before(script, result, i), event: script.events[i] })?.next
      == state
  }

  // It's drawn as far as the rules go, and its ending is where it leaves off.
  spec last = state_before(script, result, result.states.size)
  claim match result.ending {
    :reached(state) => result.states.size == script.events.size and state == last
    :stopped(gap) => result.states.size < script.events.size
      and gap == Trigger { state: last, event: script.events[result.states.size] }
      and not book.has(gap)
  }

  path = replay.walk(book, script.start, script.events)
  Trail {
    states: path.steps.map(step => step.outcome.next),
    ending: path.ending,
    totals: path.totals(),
  }
}

// The triggers that a case comes to, including the one that it stops at. Each is there once.
pub fn Trail.triggers(self, script: Script) -> Set<Trigger> {
  var found = Set<Trigger>()
  for i, state in [script.start] + @states {
    if script.events.get(i) is some(event) { _ = found.add(Trigger { state, event }) }
  }

  found
}

// Replays every case by the rules before and after a change.
pub fn of(before: Rulebook, after: Rulebook, cases: [Case]) -> Impact {
  // The list is exactly the cases whose path, ending or totals change, once each and in their
  // order. So no ending changes unannounced, and nor does any total, promised or not.
  claim result.differences.map(listed => listed.case)
    == cases.filter(case => trail(before, case.script) != trail(after, case.script))
  claim every listed in result.differences {
    identical(listed.before, trail(before, listed.case.script))
      and identical(listed.after, trail(after, listed.case.script))
  }

  claim every listed in result.differences {
    every action: Text {
      replay.total_of(listed.before.totals, action) == total(before, listed.case, action)
        and replay.total_of(listed.after.totals, action) == total(after, listed.case, action)
    }
  }

  // Whatever is listed is a real case, with its true endings and the right label.
  claim every listed in result.differences {
    cases.has(listed.case)
      and listed.before.ending == ending(before, listed.case)
      and listed.after.ending == ending(after, listed.case)
      and (listed.effect is :broken)
        == (agrees(before, listed.case) and not agrees(after, listed.case))
      and (listed.effect is :repaired)
        == (agrees(after, listed.case) and not agrees(before, listed.case))
      and (listed.effect is :shifted)
        == (agrees(before, listed.case) == agrees(after, listed.case)
          and listed.before.ending != listed.after.ending)
      and (listed.effect is :rerouted)
        == (listed.before.ending == listed.after.ending
          and listed.before.totals == listed.after.totals)
  }

  // Later proofs need to know that each case was walked.
  claim every case in cases {
    trail(before, case.script) returns _ and trail(after, case.script) returns _
  }

  claim result.replayed == cases.size and identical(result.changes, rulebook.changes(before, after))

  differences = cases.map(case => compare(before, after, case)).filter(it => it.before != it.after)
  Impact { changes: rulebook.changes(before, after), replayed: cases.size, differences }
}

fn compare(old_book: Rulebook, new_book: Rulebook, case: Case) -> Difference {
  claim result.case == case
    and identical(result.before, trail(old_book, case.script))
    and identical(result.after, trail(new_book, case.script))
  claim (result.effect is :broken) == (agrees(old_book, case) and not agrees(new_book, case))
  claim (result.effect is :repaired) == (agrees(new_book, case) and not agrees(old_book, case))
  claim (result.effect is :shifted)
    == (agrees(old_book, case) == agrees(new_book, case)
      and result.before.ending != result.after.ending)
  claim (result.effect is :rerouted)
    == (result.before.ending == result.after.ending and result.before.totals == result.after.totals)

  (before, after) = (trail(old_book, case.script), trail(new_book, case.script))
  Difference { case, before, after, effect: effect_on(case.script, before, after) }
}

fn effect_on(script: Script, before: Trail, after: Trail) -> Effect {
  agreed = script.verdict(before.ending, before.totals) is :agrees
  agrees = script.verdict(after.ending, after.totals) is :agrees
  if agreed != agrees {
    return if agreed { :broken } else { :repaired }
  }

  if before.ending != after.ending { return :shifted }
  if before.totals != after.totals { :recounted } else { :rerouted }
}

// How many cases a change affects in each way.
pub data Tally { broken: Int, repaired: Int, shifted: Int, recounted: Int, rerouted: Int }

pub fn Tally.of(self, effect: Effect) -> Int {
  match effect {
    :broken => @broken
    :repaired => @repaired
    :shifted => @shifted
    :recounted => @recounted
    :rerouted => @rerouted
  }
}

pub fn Impact.tally(self) -> Tally {
  // The page only asks before a save if it counts a broken case.
  claim every effect: Effect {
    result.of(effect) == @differences.count(it => it.effect == effect)
  }

  claim result.broken == @differences.count(it => it.effect is :broken)

  Tally {
    broken: @count(:broken),
    repaired: @count(:repaired),
    shifted: @count(:shifted),
    recounted: @count(:recounted),
    rerouted: @count(:rerouted),
  }
}

fn Impact.count(self, effect: Effect) -> Int { @differences.count(it => it.effect == effect) }

// ## What the claims above mean

// Where a subscription is when the event at this position comes.
spec fn state_before(script: Script, drawn: Trail, position: Int) -> Text {
  if 0 < position <= drawn.states.size { drawn.states[position - 1] } else { script.start }
}

spec fn ending(book: Rulebook, case: Case) -> Ending {
  replay.walk(book, case.script.start, case.script.events).ending
}

spec fn agrees(book: Rulebook, case: Case) -> Bool { replay.is_settled(book, case.script) }

spec fn total(book: Rulebook, case: Case, action: Text) -> Int {
  replay.times_taken(replay.walk(book, case.script.start, case.script.events).steps, action)
}
