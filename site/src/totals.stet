// How many times a case takes each action, and what it promises about that.
import ../../share/impact { Trail }
import ../../share/replay { Frequency, Promise, Script, total_of }
import ./shared_glossary { actions_in_order }

fn total_in_words(trail: Trail, action: Str) -> Text {
  total = total_of(trail.totals, action)
  if trail.ending is :stopped(_) { "{total} so far" } else { "{total}" }
}

table frequency_in_words(frequency: Frequency) -> Text {
  :at_least_once  => "at least once"
  :exactly(0)     => "never"
  :exactly(1)     => "exactly once"
  :exactly(times) => "exactly {times} times"
}

fn promises_in_order(promises: [Promise]) -> List<Promise> {
  order = actions_in_order(promises.map(promise => promise.action))
  promises.sorted_by(promise => order.find(promise.action) else order.size)
}

// This goes in a sentence, as in "Refund never, Send reminder exactly once".
pub view PromiseWords(promises: [Promise]) {
  if promises.is_empty() { "none" }
  for i, promise in promises_in_order(promises) {
    if i > 0 { ", " }
    <span class="action">{promise.action}</span> " {frequency_in_words(promise.frequency)}"
  }
}

pub view UnkeptPromises(script: Script, trail: Trail) {
  live unkept = script.unkept(trail.ending, trail.totals)

  if not @unkept.is_empty() {
    <ul class="unkept" aria-label="Unkept promises">
      for promise in promises_in_order(@unkept) {
        <li>
          <strong class="danger">"Unkept: "</strong> <PromiseWords promises={[promise]}/>
          ", but the total is {total_of(trail.totals, promise.action)}."
        </li>
      }
    </ul>
  }
}

pub view TotalsList(script: Script, trail: Trail) {
  live promised = Map.of(script.promises, promise => (promise.action, promise.frequency))
  live actions = actions_in_order(Set.of(trail.totals.keys() + @promised.keys()).keys())

  <ul class="totals" aria-label="Totals">
    for action in @actions {
      <li>
        <span class="action">{action}</span> " " <strong>{total_in_words(trail, action)}</strong>
        if @promised.get(action) is some(frequency) {
          <span class="muted">" (promised: {frequency_in_words(frequency)})"</span>
        }
      </li>
    }
    if @actions.is_empty() {
      <li class="muted">
        if trail.ending is :stopped(_) { "No actions so far" } else { "No actions" }
      </li>
    }
  </ul>
}

pub view ChangedTotals(before: Trail, after: Trail) {
  live changed = Set.of(before.totals.keys() + after.totals.keys())
    .filter(action => total_of(before.totals, action) != total_of(after.totals, action))

  if not @changed.is_empty() {
    <ul class="totals" aria-label="Totals that change">
      for action in actions_in_order(@changed.keys()) {
        <li>
          <span class="action">{action}</span> " {total_in_words(before, action)} → "
          <strong>{total_in_words(after, action)}</strong>
        </li>
      }
    </ul>
  }
}
