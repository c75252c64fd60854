// Every rule at a glance, with a row for each event and a column for each state.
import fields
import icons { Icon }
import extra/data_table
import ../../share/impact
import ../../share/rulebook { Outcome, Trigger }
import ../../share/terms { Term }
import ../../src/cases { ShownCase }
import ../../src/glossary
import ../../src/proposals
import ../../src/rules
import ./layout { Shell }
import ./marks { ActionChips, describe, rule_address, StateChip }

data Row { event: Text }

Row is fields.Fields

// A state's field has a prefix, since the state could be named "event".
fn columns(states: [Term]) -> List<data_table.Column> {
  [data_table.column("event", "Event", sortable: false)]
    + states.map(term => data_table.column("in {term.name}", "In {term.name}", has_data: false))
}

// How many cases come to each trigger, whether or not it has a rule.
fn count_visits(saved: [ShownCase]) -> Map<Trigger, Int> {
  var counts = Map<Trigger, Int>()
  for case in saved {
    for trigger in case.trail.triggers(case.details.script) {
      counts.get_or_insert(trigger, 0) += 1
    }
  }

  counts
}

// With a proposal's id, the grid marks that proposal's edits, and leads to adding more.
view RulesScreen(proposal: Text = "") at "/rules" in Shell {
  live words = await Server.glossary.list()
  live recorded = await Server.rules.list()
  live saved = await Server.cases.list()
  live open = await Server.proposals.list()
  live working_on = @open.first_where(it => it.id == proposal and it.is_mine)
  live book = rulebook.of(@recorded)
  live visits = count_visits(@saved)
  live rows = @words.events.map(term => Row { event: term.name })
  live table = data_table.table(@rows, row => row.event, columns(@words.states), is_paged: false)

  <title>"Rules"</title>
  <header>
    <hgroup>
      <h1>"Rules"</h1>
      <p>
        "What each event does to a subscription in each state. Open one to try another outcome."
      </p>
    </hgroup>
  </header>
  if @working_on is some(chosen) {
    <p class="alert primary">
      <span>"Choose a rule to add to " <a href="/changes/{chosen.id}">{chosen.title}</a> "."</span>
    </p>
  }
  <data_table.Table
    table={@table}
    label="Rules"
    class="rule-grid pin-first"
    empty="There are no rules until the glossary has states and events."
  >
    view cell(row, field) {
      if field.strip_prefix("in ") is some(state) {
        trigger = Trigger { state, event: row.event }
        <Cell
          trigger={trigger}
          outcome={@book.get(trigger)}
          visits={@visits.get(trigger) else 0}
          proposed_in={@open
            .filter(it => it.changes.any(change => change.trigger == trigger))
            .map(it => it.id)}
          proposal_id={@working_on?.id else ""}
        />
      } else {
        <strong>{row.event}</strong>
      }
    }
  </data_table.Table>
}

view Cell(
  trigger: Trigger,
  outcome: Outcome?,
  visits: Int,
  proposed_in: [Text],
  proposal_id: Text,
) {
  claim never uses Server.queries  // One for each cell would freeze a long screen.

  <a
    class="rule-cell"
    class.edited={proposed_in.has(proposal_id)}
    href={rule_address(trigger, proposal_id)}
  >
    <span class="sr-only">"{describe(trigger)}: "</span>
    match outcome {
      some(known) if known.next == trigger.state => <span class="stays">
        <Icon name={icons.rotate_ccw}/>"Stays"
      </span>
      some(known) => <StateChip name={known.next}/>
      none => <span class={if visits > 0 { "gap" } else { "muted" }}>
        "No rule"
      </span>
    }
    if outcome is some(known) and not known.actions.is_empty() {
      <div class="actions"><ActionChips names={known.actions}/></div>
    }
    if visits > 0 {
      <small>
        if outcome is none { "stops " }
        {visits.with_noun("case", "cases")}
      </small>
    }
    if not proposed_in.is_empty() { <small class="proposed">"Change proposed"</small> }
  </a>
}
