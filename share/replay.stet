// Walks a case through the rules. The server and the page both use this, so a case that's still
// being typed is walked just as it will be once it's saved.
import ./rulebook { Rule, Rulebook, Trigger }

pub const max_events = 40

pub type Events = List<Text> where 1 <= it.size <= max_events, "Give the case from 1 to 40 events."

pub type Times = Int where 0 <= it <= max_events, "Enter a whole number from 0 to 40."
pub type Frequency = at_least_once | exactly(Times)

// How often customers are told that an action is taken.
pub data Promise { key action: Text, frequency: Frequency }

// This isn't a Map, since an unsaved draft wouldn't keep one.
pub type Promises = List<Promise>
  where Set.of(it.map(promise => promise.action)).size == it.size,
    "Make only one promise for each action."

// What happens in a case, and what customers are told to expect: a last state, and any promises.
pub data Script { start: Text, events: Events, expected: Text, promises: Promises = [] }

// A walk reaches a state after its last event, or else stops at a trigger that has no rule.
pub type Ending = reached(Text) | stopped(Trigger)

// `steps` has the rule that was followed for each event, until the walk ended.
pub data Path { steps: List<Rule>, ending: Ending }

// How many times each action is taken. One that's never taken is left out.
pub type Totals = Map<Text, Int>

pub fn total_of(totals: Totals, action: Str) -> Int { totals.get(action) else 0 }

pub type Verdict = agrees | disagrees | stops

// Where a subscription is after the first `count` of these steps.
spec fn state_after(start: Text, steps: [Rule], count: Int) -> Text {
  if 0 < count <= steps.size { steps[count - 1].outcome.next } else { start }
}

// Each step is the recorded rule for the next event, in the state that the step before it left.
spec fn follows(book: Rulebook, start: Text, events: [Text], steps: [Rule]) -> Bool {
  steps.size <= events.size and every i in 0..steps.size {
    steps[i].trigger == Trigger { state: state_after(start, steps, i), event: events[i] }
      and book.get(steps[i].trigger) == steps[i].outcome
  }
}

pub fn walk(book: Rulebook, start: Text, events: [Text]) -> Path {
  claim follows(book, start, events, result.steps)

  // It goes on to the last event unless the very next rule is missing, and then names that rule.
  claim match result.ending {
    :reached(state) => result.steps.size == events.size
      and state == state_after(start, result.steps, result.steps.size)
    :stopped(gap) => result.steps.size < events.size
      and not book.has(gap)
      and gap.state == state_after(start, result.steps, result.steps.size)
      and gap.event == events[result.steps.size]
  }

  var steps = List<Rule>(), state = start
  for done, event in events {
    invariant steps.size == done and state == state_after(start, steps, done)
    invariant follows(book, start, events, steps)

    trigger = Trigger { state, event }
    outcome = book.get(trigger) else return Path { steps, ending: :stopped(trigger) }
    steps.push(Rule { trigger, outcome })
    state = outcome.next
  }

  Path { steps, ending: :reached(state) }
}

pub fn Script.path(self, book: Rulebook) -> Path { walk(book, @start, @events) }

// How many of these steps have a rule with this action.
pub spec fn times_taken(steps: [Rule], action: Text) -> Int {
  steps.count(step => step.outcome.actions.has(action))
}

// These say what it is to keep a promise and to agree. They count steps, and never look at a
// Totals.
spec fn keeps(steps: [Rule], promise: Promise) -> Bool {
  match promise.frequency {
    :at_least_once => times_taken(steps, promise.action) >= 1
    :exactly(times) => times_taken(steps, promise.action) == times
  }
}

pub spec fn is_settled(book: Rulebook, script: Script) -> Bool {
  path = walk(book, script.start, script.events)
  path.ending == :reached(script.expected)
    and every promise in script.promises { keeps(path.steps, promise) }
}

pub fn Path.totals(self) -> Totals {
  claim every action: Text {
    result.get(action)
      == if times_taken(@steps, action) > 0 { some(times_taken(@steps, action)) } else { none }
  }

  var totals = Totals()
  for step in @steps {
    for action in step.outcome.actions { totals.increment(action) }
  }

  totals
}

fn Promise.is_kept(self, totals: Totals) -> Bool {
  match @frequency {
    :at_least_once => total_of(totals, @action) > 0
    :exactly(times) => total_of(totals, @action) == times
  }
}

// A case that stops early has none, since its totals aren't final.
pub fn Script.unkept(self, ending: Ending, totals: Totals) -> List<Promise> {
  if ending is :stopped(_) { [] } else { @promises.filter(promise => not promise.is_kept(totals)) }
}

pub fn Script.verdict(self, ending: Ending, totals: Totals) -> Verdict {
  claim (result is :agrees)
    == (ending is :reached(state)
      and state == @expected
      and @promises.all(promise => promise.is_kept(totals)))
  claim (result is :stops) == (ending is :stopped(_))

  :reached(state) = ending else return :stops
  if state == @expected and @unkept(ending, totals).is_empty() { :agrees } else { :disagrees }
}

// What a promise becomes if its author accepts these totals.
fn Promise.accepting(self, totals: Totals) -> Promise {
  if @is_kept(totals) { return self }
  times =
    Times.of(total_of(totals, @action)) else panic("an action is taken at most once for each event")
  Promise { action: @action, frequency: :exactly(times) }
}

// The same case, expecting what the rules give it.
pub fn Script.accepting(take self, state: Str, totals: Totals) -> Script {
  Script { ..self, expected: state, promises: @promises.map(promise => promise.accepting(totals)) }
}

// The harm would be for support to be told that the rules back a promise when they don't.
pub proof fn agreement_is_backed_by_rules(book: Rulebook, script: Script) {
  spec path = script.path(book)
  claim if script.verdict(path.ending, path.totals()) is :agrees {
    path.steps.size == script.events.size
      and path.steps.all(step => book.get(step.trigger) == step.outcome)
      and path.steps[path.steps.size - 1].outcome.next == script.expected
  }

  // Nobody is promised an action that no rule on their way takes, or spared one that a rule does.
  claim if script.verdict(path.ending, path.totals()) is :agrees {
    every promise in script.promises {
      (promise.frequency == :exactly(0))
        == every step in path.steps { not step.outcome.actions.has(promise.action) }
    }
  }
}

pub proof fn verdict_goes_by_the_steps(book: Rulebook, script: Script) {
  spec path = script.path(book)
  claim (script.verdict(path.ending, path.totals()) is :agrees) == is_settled(book, script)
  claim every promise: Promise {
    script.unkept(path.ending, path.totals()).has(promise)
      == (path.ending is :reached(_)
        and script.promises.has(promise)
        and not keeps(path.steps, promise))
  }
}

// Accepting settles a case, and changes no more than it has to.
pub proof fn accepting_settles(book: Rulebook, script: Script) {
  spec path = script.path(book)
  claim if path.ending is :reached(state)
      and script.accepting(state, path.totals()) returns accepted {
    is_settled(book, accepted)
      and accepted.start == script.start
      and accepted.events == script.events
      and accepted.promises.size == script.promises.size
      and every i, promise in script.promises {
        accepted.promises[i].action == promise.action
          and if keeps(path.steps, promise) {
            accepted.promises[i] == promise
          } else {
            accepted.promises[i].frequency is :exactly(_)
          }
      }
  }
}
