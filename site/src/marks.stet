// Small pieces that mean the same on every screen.
import icons { Icon }
import ../../share/replay { Ending, Verdict }
import ../../share/rulebook { Outcome, Trigger }
import ../../share/terms { Color, Glossary }
import ../../src/glossary

// The glossary, for the colors of states and the order of actions. A screen can have thousands of
// marks. If each had a query of its own, replacing them would take time as the square of that.
pub var words: Glossary? = none

// Keeps `words` up to date. It's drawn once, around the screens.
pub view FollowGlossary() {
  live latest = Server.glossary.list()

  task keep {
    restart on @latest

    @words = @latest
  }
}

// A state in the history may have left the glossary since.
pub fn color_of(words: Glossary?, name: Str) -> Color {
  known = words else return :gray
  known.states.first_where(term => term.name == name)?.description.color else :gray
}

pub view StateChip(name: Str) {
  <span class="state color-{color_of(@words, name).name}">{name}</span>
}

// Puts actions in the glossary's order. Any that have left it come last.
pub fn in_order(words: read Glossary?, actions: [Text]) -> List<Text> {
  known = words else return actions.sorted()
  actions.sorted()
    .sorted_by(name => known.actions.find_where(term => term.name == name) else known.actions.size)
}

// Each has a space before it, since they follow something on its line.
pub view ActionChips(names: Set<Text>) {
  for name in in_order(@words, names.keys()) { " " <span class="action">{name}</span> }
}

pub view EndingChip(ending: Ending) {
  match ending {
    :reached(name) => <StateChip name={name}/>
    :stopped(gap) => <span class="gap">"No rule for {describe(gap)}"</span>
  }
}

pub view OutcomeChip(outcome: Outcome?) {
  if outcome is some(known) {
    <StateChip name={known.next}/>
    <ActionChips names={known.actions}/>
  } else {
    <span class="gap">"No rule"</span>
  }
}

// With a proposal's id, the rule's screen offers to add to that proposal.
pub fn rule_address(trigger: Trigger, proposal_id: Str = "") -> Href {
  if not proposal_id.is_empty() {
    return "/rules/one?state={trigger.state}&event={trigger.event}&proposal={proposal_id}"
  }

  "/rules/one?state={trigger.state}&event={trigger.event}"
}

pub fn describe(trigger: Trigger) -> Text { "“{trigger.event}” in {trigger.state}" }

pub table verdict_label(verdict: Verdict) -> Str {
  :agrees    => "Agrees"
  :disagrees => "Disagrees"
  :stops     => "Stops early"
}

pub table verdict_tone(verdict: Verdict) -> Literal {
  :agrees    => "success"
  :disagrees => "danger"
  :stops     => "warning"
}

pub view VerdictBadge(verdict: Verdict) {
  <span class="badge {verdict_tone(verdict)}">
    match verdict {
      :agrees => <Icon name={icons.check}/>
      :disagrees => <Icon name={icons.x}/>
      :stops => <Icon name={icons.octagon_alert}/>
    }
    {verdict_label(verdict)}
  </span>
}
