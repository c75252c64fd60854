// Trying another outcome for a rule. Anyone can see what it would do to the cases, and an engineer
// can go on to propose it.
import calls
import router
import ../../share/rulebook { Outcome, Trigger }
import ../../share/terms { Glossary }
import ../../src/proposals { ListedProposal, Title }
import ./impact_view { ImpactView }
import ./layout { Field, LongField }
import ./marks { describe }
import ./outcome_choice { outcome_choice, OutcomeFields }

// `mine` has the person's own open proposals, and `first_choice` is the id of the one that they
// came from, if any.
pub view TryOut(
  trigger: Trigger,
  today: Outcome?,
  words: Glossary,
  may_propose: Bool,
  mine: [ListedProposal],
  first_choice: Str,
) {
  var chosen_id: Text = first_choice  // It's blank for a new proposal.
  live target_id = mine.first_where(proposal => proposal.id == @chosen_id)?.id
  live standing = as_proposed(mine, @chosen_id, trigger, today)
  live choice = outcome_choice(@standing, words.actions)

  // Typing a note leaves this as it is, so it doesn't start another replay.
  live tried = without_note(@choice.outcome)

  <section id="try-out">
    <h2>
      if may_propose { "Change this rule" } else { "What if it were different?" }
    </h2>
    <div class="workbench">
      <form
        class="card"
        on.submit={
          if @target_id is some(id) {
            await add_to(id, trigger, @choice.outcome)
          } else {
            // allow(unchecked-edit): The title is only a suggestion, for a proposal that's new.
            id = await Server.proposals.open(trigger, @choice.outcome, form)
            router.push("/changes/{id}")
          }
        }
      >
        <OutcomeFields choice={@choice} standing={@standing} words={words} has_note={may_propose}/>
        if may_propose {
          if not mine.is_empty() { <ProposalField mine={mine} value={edit @chosen_id}/> }
          if @target_id is none {
            <SummaryFields title={title_for(trigger, today, @choice.outcome)}/>
          }
          <button class="primary" disabled={@choice.outcome == today}>
            if @target_id is none { "Propose this" } else { "Add to the proposal" }
          </button>
        }
      </form>
      <div class="stack">
        if @tried == without_note(today) {
          <p class="empty">
            "Choose another outcome, and every case is replayed here. Nothing is saved yet."
          </p>
        } else {
          <Replay proposal_id={@target_id} trigger={trigger} outcome={@tried}/>
        }
      </div>
    </div>
  </section>
}

// The rule's outcome in the proposal that has this id, or else today.
fn as_proposed(mine: [ListedProposal], id: Str, trigger: Trigger, today: Outcome?) -> Outcome? {
  proposal = mine.first_where(it => it.id == id) else return today
  change = proposal.changes.first_where(it => it.trigger == trigger) else return today
  change.after
}

// ## Proposing it

fn add_to(id: Str, trigger: Trigger, outcome: Outcome?) {
  await Server.proposals.extend(id, trigger, outcome)
  router.push("/changes/{id}")
}

view SummaryFields(title: Title) {
  <Field label="Title of the proposal" name="title" value={title} required/>
  <LongField label="Why" name="reason"/>
}

// Two names always fit in a title, but three may not.
fn title_for(trigger: Trigger, today: Outcome?, wanted: Outcome?) -> Title {
  rule = describe(trigger)
  title: Text = match wanted {
    none => "No rule for {rule}"
    some(now) if today?.next == now.next and today?.actions != now.actions =>
      "{rule}: change its actions"
    some(now) => "{rule} → {now.next}"
  }

  Title.of(title) else rule
}

view ProposalField(mine: [ListedProposal], ...select) {
  <label>
    "Put it in"
    <select ...>
      <option value="">"A new proposal"</option>
      for proposal in mine { <option value={proposal.id}>{proposal.title}</option> }
    </select>
  </label>
}

// ## Replaying it

// A note makes no difference to any case.
fn without_note(outcome: Outcome?) -> Outcome? { outcome.map(it => Outcome { ..it, note: "" }) }

view Replay(proposal_id: Text?, trigger: Trigger, outcome: Outcome?) {
  live latest = Server.proposals.try_out(proposal_id, trigger, outcome)
  live shown = calls.keep_previous(@latest)

  if @latest.failure is some(error) {
    <p class="alert danger">{error.message}</p>
  } else if @shown.value is some(found) {
    if proposal_id is not none {
      <p class="muted">"This includes the proposal's other edits."</p>
    }
    <div aria-busy={@shown.is_stale}><ImpactView found={found}/></div>
  }
}
