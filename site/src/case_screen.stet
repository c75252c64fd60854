// One case: its path, how that compares with what customers are told, and each rule on the way.
import calls
import icons { Icon }
import router
import widgets/dialog
import ../../share/impact { Effect }
import ../../share/replay { Path, Script }
import ../../share/rulebook { Rule, Rulebook }
import ../../src/cases { Details, ShownCase }
import ../../src/discussions { Entry }
import ../../src/proposals { ListedProposal }
import ../../src/rules
import ./accept_endings { AcceptButton }
import ./deleted_cases { CaseRecord }
import ./discussion { Discussion }
import ./finding { Finding }
import ./impact_view { effect_tone }
import ./layout { Shell }
import ./marks { ActionChips, rule_address, StateChip }
import ./path_chart { PathChart }
import ./totals { TotalsList }

view CaseScreen(id: Text) at "/cases/{id}" in Shell {
  live found = await Server.cases.one(id)
  live recorded = await Server.rules.list()
  live entries = await Server.discussions.thread(id)
  live open = await Server.proposals.list()
  live may_take_over = await Server.cases.may_take_over(id)

  match @found {
    :saved(case) => <ReplayedCase
      id={id}
      case={case}
      book={rulebook.of(@recorded)}
      entries={@entries}
      open={@open}
      may_take_over={@may_take_over}
    />
    :deleted(case) => <CaseRecord case={case} entries={@entries}/>
  }
}

view ReplayedCase(
  id: Text,
  case: ShownCase,
  book: Rulebook,
  entries: [Entry],
  open: [ListedProposal],
  may_take_over: Bool,
) {
  live details = case.details

  <title>{@details.title}</title>
  <header>
    <hgroup><h1>{@details.title}</h1><p>"A case by {case.author}"</p></hgroup>
    if case.is_mine { <AuthorButtons id={id} details={@details}/> }
  </header>
  if may_take_over {
    <div class="alert row">
      "{case.author} has left, so nobody is looking after this case."
      <button on.click={await Server.cases.take_over(id)}>"Take it over"</button>
    </div>
  }
  if not @details.story.is_blank() { <p class="typed lead">{@details.story}</p> }
  <div class="card stack">
    <Finding script={@details.script} trail={case.trail}>
      if case.is_mine { <AcceptButton case={case}/> }
    </Finding>
    <PathChart script={@details.script} trail={case.trail}/>
    <TotalsList script={@details.script} trail={case.trail}/>
  </div>
  for proposal in open {
    if proposal.effects.get(id) is some(effect) { <Forecast proposal={proposal} effect={effect}/> }
  }
  <div class="columns">
    <section>
      <h2>"Step by step"</h2>
      <Steps script={@details.script} path={@details.script.path(book)}/>
    </section>
    <Discussion subject_id={id} entries={entries}/>
  </div>
}

table what_it_will_do(effect: Effect) -> Str {
  :broken    => "break this case"
  :repaired  => "repair this case"
  :shifted   => "change how this case ends"
  :recounted => "change this case's totals"
  :rerouted  => "change this case's path"
}

view Forecast(proposal: ListedProposal, effect: Effect) {
  <p class="alert {effect_tone(effect)}">
    <span>
      "If {proposal.author}'s proposal " <a href="/changes/{proposal.id}">{proposal.title}</a>
      " is saved, it will {what_it_will_do(effect)}."
    </span>
  </p>
}

view AuthorButtons(id: Text, details: Details) {
  live decision = calls.deciding_on(details)

  <a class="button" href="/cases/{id}/edit"><Icon name={icons.pencil}/>"Edit"</a>
  <button
    class="ghost"
    on.click={
      if await dialog.confirm(
        "Delete “{details.title}”?",
        detail: "Changes to the rules will no longer be checked against it. A record of it and its discussion stays, which every colleague can read.",
        accept: "Delete case",
        is_destructive: true,
      ) {
        await Server.cases.delete(id, @decision.seen)
        router.replace("/cases")
      }
    }
  >
    "Delete"
  </button>
}

view Steps(script: Script, path: Path) {
  <ol class="list wrapping steps">
    for i, step in path.steps key i { <FollowedStep step={step}/> }
    if path.ending is :stopped(gap) {
      <li>
        <div>
          <a href={rule_address(gap)}>{gap.event}</a> <small>
            "Nobody has recorded what this does in {gap.state}."
          </small>
        </div>
        <span class="gap">"No rule"</span>
      </li>
      for i, name in script.events[path.steps.size + 1..] key i {
        <li class="muted"><div>{name}</div>"Not reached"</li>
      }
    }
  </ol>
}

view FollowedStep(step: Rule) {
  <li>
    <div>
      <a href={rule_address(step.trigger)}>{step.trigger.event}</a> <small class="typed">
        {step.outcome.note}
      </small>
    </div>
    <span class="move">
      if step.outcome.next == step.trigger.state {
        "stays "
      } else {
        <StateChip name={step.trigger.state}/> " → "
      }
      <StateChip name={step.outcome.next}/>
      <ActionChips names={step.outcome.actions}/>
    </span>
  </li>
}
