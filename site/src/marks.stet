// Small pieces that mean the same on every screen.
import icons { Icon }
import ../../share/replay { Ending, Verdict }
import ../../share/rulebook { Outcome, Trigger }
import ./shared_glossary { actions_in_order, color_of }

pub view StateChip(name: Str) {
  <span class="state color-{color_of(name).name}">{name}</span>
}

// Each has a space before it, since they follow something on its line.
pub view ActionChips(names: Set<Text>) {
  for name in actions_in_order(names.keys()) { " " <span class="action">{name}</span> }
}

pub view EndingChip(ending: Ending) {
  match ending {
    :reached(name) => <StateChip name={name}/>
    :stopped(gap) => <span class="gap">"No rule for {describe(gap)}"</span>
  }
}

pub view OutcomeChip(outcome: Outcome?) {
  if outcome is some(known) {
    <StateChip name={known.next}/>
    <ActionChips names={known.actions}/>
  } else {
    <span class="gap">"No rule"</span>
  }
}

// With a proposal's id, the rule's screen offers to add to that proposal.
pub fn rule_address(trigger: Trigger, proposal_id: Str = "") -> Href {
  if not proposal_id.is_empty() {
    return "/rules/one?state={trigger.state}&event={trigger.event}&proposal={proposal_id}"
  }

  "/rules/one?state={trigger.state}&event={trigger.event}"
}

pub fn describe(trigger: Trigger) -> Text { "“{trigger.event}” in {trigger.state}" }

pub table verdict_label(verdict: Verdict) -> Str {
  :agrees    => "Agrees"
  :disagrees => "Disagrees"
  :stops     => "Stops early"
}

pub table verdict_tone(verdict: Verdict) -> Literal {
  :agrees    => "success"
  :disagrees => "danger"
  :stops     => "warning"
}

pub view VerdictBadge(verdict: Verdict) {
  <span class="badge {verdict_tone(verdict)}">
    match verdict {
      :agrees => <Icon name={icons.check}/>
      :disagrees => <Icon name={icons.x}/>
      :stops => <Icon name={icons.octagon_alert}/>
    }
    {verdict_label(verdict)}
  </span>
}
