// Trying another outcome for a rule. Anyone can see what it would do to the cases, and an engineer
// can go on to propose it.
import calls
import router
import ../../share/rulebook { Outcome, Trigger }
import ../../share/terms { Glossary, Note, Term }
import ../../src/proposals { ListedProposal, Title }
import ./impact_view { ImpactView }
import ./layout { Field, LongField }
import ./marks { ActionChips, describe, StateChip }

// `mine` has the person's own open proposals, and `first_choice` is the id of the one that they
// came from, if any.
pub view TryOut(
  trigger: Trigger,
  today: Outcome?,
  words: Glossary,
  may_propose: Bool,
  mine: [ListedProposal],
  first_choice: Str,
) {
  // A blank state stands for no rule, and a blank id for a new proposal.
  var chosen_id: Text = first_choice
  var picked: Text? = none
  var typed_note: Note? = none

  // A line for each press on an action, such as "+Refund" or "-Refund". It's text because Back and
  // a reload only restore a form whose handlers change no list or record (stet doc WEB.typing).
  var ticks: Text = ""

  // Whatever the person hasn't touched follows the rule, so that it can't undo a later edit.
  live standing = as_proposed(mine, @chosen_id, trigger, today)
  live next = @picked else @standing?.next else ""
  live note: Note = @typed_note else @standing?.note else ""
  live actions = with_ticks(@standing?.actions else Set(), words.actions, @ticks)
  live target_id = mine.first_where(proposal => proposal.id == @chosen_id)?.id
  live outcome = if @next.is_empty() {
    none
  } else {
    some(Outcome { next: @next, note: @note, actions: @actions })
  }

  fn add_to(id: Str) {
    await Server.proposals.extend(id, trigger, @outcome)
    router.push("/changes/{id}")
  }

  <section id="try-out">
    <h2>
      if may_propose { "Change this rule" } else { "What if it were different?" }
    </h2>
    <div class="workbench">
      <form
        class="card"
        on.submit={
          if @target_id is some(id) {
            await add_to(id)
          } else {
            // allow(unchecked-edit): The title is only a suggestion, for a proposal that's new.
            id = await Server.proposals.open(trigger, @outcome, form)
            router.push("/changes/{id}")
          }
        }
      >
        <OutcomeChoices states={words.states} chosen={@next} on.pick={@picked = value}/>
        if not @next.is_empty() and not words.actions.is_empty() {
          <fieldset class="choices">
            <legend>"Actions"</legend>
            for term in words.actions {
              <label title={term.description.meaning}>
                <input
                  type="checkbox"
                  checked={@actions.has(term.name)}
                  on.change={@ticks += tick(term.name, checked) + "\n"}
                />
                <span class="action">{term.name}</span>
              </label>
            }
          </fieldset>
        }

        // This is below the actions, so that it doesn't move them as they're being ticked.
        if @standing is some(was) and @outcome is some(now) { <CarriedOver was={was} now={now}/> }
        if may_propose {
          if not @next.is_empty() {
            <LongField
              label="What else happens"
              value={@note}
              on.input={@typed_note = value}
              maxlength="1000"
            />
          }
          if not mine.is_empty() { <ProposalField mine={mine} value={edit @chosen_id}/> }
          if @target_id is none {
            <Field
              label="Title of the proposal"
              name="title"
              value={title_for(trigger, today, @outcome)}
              required
            />
            <LongField label="Why" name="reason"/>
          }
          <button class="primary" disabled={@outcome == today}>
            if @target_id is none { "Propose this" } else { "Add to the proposal" }
          </button>
        }
      </form>
      <div class="stack">
        if @outcome?.next == today?.next and @outcome?.actions == today?.actions {
          <p class="empty">
            "Choose another outcome, and every case is replayed here. Nothing is saved yet."
          </p>
        } else {
          <Replay proposal_id={@target_id} trigger={trigger} next={@next} actions={@actions}/>
        }
      </div>
    </div>
  </section>
}

view OutcomeChoices(states: [Term], chosen: Str, on.pick: Text) {
  <fieldset class="choices">
    <legend>"Afterward, the subscription is"</legend>
    for name in states.map(term => Text(term.name)) + [""] {
      <label>
        <input type="radio" name="next" checked={name == chosen} on.change={on.pick(name)}/>
        if name.is_empty() { <span class="gap">"No rule"</span> } else { <StateChip name={name}/> }
      </label>
    }
  </fieldset>
}

// A note or an action that suited one next state may be wrong for another, and so may a note that
// suited other actions.
view CarriedOver(was: Outcome, now: Outcome) {
  live is_moved = now.next != was.next
  live has_note =
    (@is_moved or now.actions != was.actions) and not was.note.is_blank() and now.note == was.note
  live actions = if @is_moved { now.actions.intersection(was.actions) } else { Set<Text>() }

  if @has_note or not @actions.is_empty() {
    <div class="alert warning carried" role="status">
      <div>
        if @is_moved {
          <p>"Carried over from when it led to {was.next}. Does this still apply?"</p>
        } else {
          <p>"Carried over from before its actions changed. Does this still apply?"</p>
        }
        if @has_note { <p class="typed">"“{was.note}”"</p> }
        if not @actions.is_empty() { <p><ActionChips names={@actions}/></p> }
      </div>
    </div>
  }
}

fn tick(action: Str, is_on: Bool) -> Text {
  if is_on { "+{action}" } else { "-{action}" }
}

// A tick counts for nothing once its action has left the glossary, and so has no box.
fn with_ticks(take actions: Set<Text>, offered: [Term], ticks: Str) -> Set<Text> {
  for line in ticks.lines() {
    for term in offered {
      if line == tick(term.name, true) { actions.add(term.name) }
      if line == tick(term.name, false) { actions.swap_remove(term.name) }
    }
  }

  actions
}

fn as_proposed(mine: [ListedProposal], id: Str, trigger: Trigger, today: Outcome?) -> Outcome? {
  proposal = mine.first_where(it => it.id == id) else return today
  change = proposal.changes.first_where(it => it.trigger == trigger) else return today
  change.after
}

// Two names always fit in a title, but three may not.
fn title_for(trigger: Trigger, today: Outcome?, wanted: Outcome?) -> Title {
  rule = describe(trigger)
  title: Text = match wanted {
    none => "No rule for {rule}"
    some(now) if today?.next == now.next and today?.actions != now.actions =>
      "{rule}: change its actions"
    some(now) => "{rule} → {now.next}"
  }

  Title.of(title) else rule
}

view ProposalField(mine: [ListedProposal], ...select) {
  <label>
    "Put it in"
    <select ...>
      <option value="">"A new proposal"</option>
      for proposal in mine { <option value={proposal.id}>{proposal.title}</option> }
    </select>
  </label>
}

// The note is left out, since it makes no difference to any case.
view Replay(proposal_id: Text?, trigger: Trigger, next: Str, actions: Set<Text>) {
  live outcome = if next.is_empty() { none } else { some(Outcome { next, actions }) }
  live latest = Server.proposals.try_out(proposal_id, trigger, @outcome)
  live shown = calls.keep_previous(@latest)

  if @latest.failure is some(error) {
    <p class="alert danger">{error.message}</p>
  } else if @shown.value is some(found) {
    if proposal_id is not none {
      <p class="muted">"This includes the proposal's other edits."</p>
    }
    <div aria-busy={@shown.is_stale}><ImpactView found={found}/></div>
  }
}
