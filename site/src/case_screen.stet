// One case: its path, how that compares with what customers are told, and each rule on the way.
import ../../share/replay { Path, Script }
import ../../share/rulebook { Rule }
import ../../src/cases { ShownCase }
import ../../src/rules
import ./layout { Shell }
import ./marks { describe, StateChip, verdict_tone, VerdictBadge }
import ./path_chart { PathChart }

view CaseScreen(id: Text) at "/cases/{id}" in Shell {
  live case = await Server.cases.one(id)
  live recorded = await Server.rules.list()
  live details = @case.details

  <title>{@details.title}</title>
  <header>
    <hgroup><h1>{@details.title}</h1><p>"A case by {@case.author}"</p></hgroup>
  </header>
  if not @details.story.is_blank() { <p class="typed lead">{@details.story}</p> }
  <div class="card stack">
    <Finding case={@case}/>
    <PathChart script={@details.script} trail={@case.trail}/>
  </div>
  <div class="columns">
    <section>
      <h2>"Step by step"</h2>
      <Steps script={@details.script} path={@details.script.path(rulebook.of(@recorded))}/>
    </section>
  </div>
}

view Finding(case: ShownCase) {
  <div class="finding">
    <VerdictBadge verdict={case.verdict}/>
    <p>
      "Customers are told " <StateChip name={case.details.script.expected}/>
      match case.trail.ending {
        :reached(_) if case.verdict is :agrees => ", and that's where the rules end."
        :reached(name) => { ", but the rules end in " <StateChip name={name}/> "." }
        :stopped(gap) => ", but there's no rule for {describe(gap)}."
      }
    </p>
  </div>
}

view Steps(script: Script, path: Path) {
  <ol class="list steps">
    for i, step in path.steps key i { <FollowedStep step={step}/> }
    if path.ending is :stopped(gap) {
      <li>
        <div>{gap.event} <small>"Nobody has recorded what this does in {gap.state}."</small></div>
        <span class="gap">"No rule"</span>
      </li>
      for i, name in script.events[path.steps.size + 1..] key i {
        <li class="muted"><div>{name}</div>"Not reached"</li>
      }
    }
  </ol>
}

view FollowedStep(step: Rule) {
  <li>
    <div>{step.trigger.event} <small class="typed">{step.outcome.note}</small></div>
    <span class="move">
      if step.outcome.next == step.trigger.state {
        "stays "
      } else {
        <StateChip name={step.trigger.state}/> " → "
      }
      <StateChip name={step.outcome.next}/>
    </span>
  </li>
}
