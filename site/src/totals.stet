// How many times a case takes each action.
import ../../share/impact { Trail }
import ../../share/replay { total_of }
import ../../src/glossary
import ./marks { in_order }

fn total_in_words(trail: Trail, action: Str) -> Text {
  total = total_of(trail.totals, action)
  if trail.ending is :stopped(_) { "{total} so far" } else { "{total}" }
}

pub view TotalsList(trail: Trail) {
  live words = Server.glossary.list()
  live actions = in_order(@words, trail.totals.keys())

  <ul class="totals" aria-label="Totals">
    for action in @actions {
      <li>
        <span class="action">{action}</span> " " <strong>{total_in_words(trail, action)}</strong>
      </li>
    }
    if @actions.is_empty() {
      <li class="muted">
        if trail.ending is :stopped(_) { "No actions so far" } else { "No actions" }
      </li>
    }
  </ul>
}

pub view ChangedTotals(before: Trail, after: Trail) {
  live words = Server.glossary.list()
  live changed = Set.of(before.totals.keys() + after.totals.keys())
    .filter(action => total_of(before.totals, action) != total_of(after.totals, action))

  if not @changed.is_empty() {
    <ul class="totals" aria-label="Totals that change">
      for action in in_order(@words, @changed.keys()) {
        <li>
          <span class="action">{action}</span> " {total_in_words(before, action)} → "
          <strong>{total_in_words(after, action)}</strong>
        </li>
      }
    </ul>
  }
}
