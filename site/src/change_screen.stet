// A change to the rules, with its replay of the cases. It's either a proposal, which its author can
// save from here, or a part of the history.
import calls
import editing { Draft }
import icons { Icon }
import router
import widgets/dialog
import widgets/relative_time { RelativeTime }
import widgets/toasts
import ../../share/rulebook { RuleChange, Trigger }
import ../../src/acceptances
import ../../src/cases { ShownCase }
import ../../src/changes { Review }
import ../../src/discussions { Entry }
import ../../src/proposals
import ./accept_endings { AcceptEndings }
import ./discussion { Discussion }
import ./impact_view { ImpactView }
import ./layout { Field, LongField, Shell }
import ./marks { describe, OutcomeChip, rule_address }
import ./withdrawn_proposals { ProposalRecord }

view ChangeScreen(id: Text) at "/changes/{id}" in Shell {
  live found = await Server.changes.review(id)
  live entries = await Server.discussions.thread(id)
  live unsettled = await Server.acceptances.left_unsettled(id)

  match @found {
    :replayed(review) => <ReplayedChange review={review} unsettled={@unsettled} entries={@entries}/>
    :withdrawn(proposal) => <ProposalRecord proposal={proposal} entries={@entries}/>
  }
}

view ReplayedChange(review: Review, unsettled: [ShownCase], entries: [Entry]) {
  <title>{review.summary.title}</title>
  <header>
    <hgroup>
      <h1>{review.summary.title}</h1>
      <p>
        if review.number is some(number) {
          <span class="badge">"Change {number}"</span> " Saved by {review.author}, "
        } else {
          <span class="badge primary">"Proposal"</span> " Not saved yet. By {review.author}, "
        }
        <RelativeTime at={review.at} is_past={true}/>
      </p>
    </hgroup>
    if review.is_mine { <RewordButton review={review}/> }
    if review.may_withdraw { <WithdrawButton id={review.id}/> }
  </header>
  if not review.summary.reason.is_blank() { <p class="typed lead">{review.summary.reason}</p> }
  <AcceptEndings unsettled={unsettled}/>
  <EditedRules review={review}/>
  <section>
    <h2>
      if review.number is none {
        "If it's saved now"
      } else {
        "What it did to the cases at the time"
      }
    </h2>
    <ImpactView found={review.impact}/>
    if review.is_mine and not review.impact.changes.is_empty() { <SaveButton review={review}/> }
  </section>
  <Discussion subject_id={review.id} entries={entries}/>
}

// This comes after the replay, so that nobody saves without passing it.
view SaveButton(review: Review) {
  live decision = calls.deciding_on(review.impact.stakes())
  live broken = review.impact.tally().broken

  fn is_sure() -> Bool {
    if @broken == 0 { return true }
    await dialog.confirm(
      "Break {@broken.with_noun("case", "cases")}?",
      detail: "Support will be telling customers something that's no longer true. That stays on the overview until it's settled.",
      accept: "Save anyway",
      is_destructive: true,
    )
  }

  <div class="row">
    <button
      class="primary"
      on.click={
        if await is_sure() {
          await Server.proposals.save(review.id, @decision.seen)
          toasts.show("The rules have been changed.", kind: :success)
        }
      }
    >
      "Save this change"
    </button>
  </div>
}

view EditedRules(review: Review) {
  <section id="edited-rules">
    <header>
      <h2>"Rules"</h2>
      if review.is_mine {
        <a class="button" href="/rules?proposal={review.id}">
          <Icon name={icons.plus}/>"Change another rule"
        </a>
      }
    </header>
    if review.impact.changes.is_empty() { <p class="empty">"This doesn't change any rule."</p> }
    <ul class="list wrapping">
      for change in review.impact.changes {
        <li>
          <ChangedRule change={change} proposal_id={if review.is_mine { review.id } else { "" }}/>
          if review.is_mine {
            <TakeBackButton id={review.id} trigger={change.trigger}/>
          }
        </li>
      }
      for trigger in review.overtaken key trigger {
        <li>
          <div>{describe(trigger)} <small>"Another change has already done this."</small></div>
          if review.is_mine { <TakeBackButton id={review.id} trigger={trigger}/> }
        </li>
      }
    </ul>
  </section>
}

view ChangedRule(change: RuleChange, proposal_id: Str) {
  live old_note = change.before?.note else ""
  live new_note = change.after?.note else ""

  <div>
    <a href={rule_address(change.trigger, proposal_id)}>{describe(change.trigger)}</a>
    if @old_note != @new_note and not @old_note.is_empty() {
      <small class="typed"><del>{@old_note}</del></small>
    }
    <small class="typed">{@new_note}</small>
  </div>
  <span class="move">
    "was " <OutcomeChip outcome={change.before}/> " becomes " <OutcomeChip outcome={change.after}/>
  </span>
}

view TakeBackButton(id: Text, trigger: Trigger) {
  <button
    class="ghost icon small"
    aria-label="Take back {describe(trigger)}"
    title="Take this out of the proposal"
    on.click={await Server.proposals.take_back(id, trigger)}
  >
    <Icon name={icons.x}/>
  </button>
}

view WithdrawButton(id: Text) {
  <button
    class="ghost"
    on.click={
      if await dialog.confirm(
        "Withdraw this proposal?",
        detail: "A record of it and its discussion stays, which every colleague can read.",
        accept: "Withdraw it",
        is_destructive: true,
      ) {
        await Server.proposals.withdraw(id)
        router.replace("/changes")
      }
    }
  >
    "Withdraw"
  </button>
}

view RewordButton(review: Review) {
  var is_open = false

  <button on.click={@is_open = true}><Icon name={icons.pencil}/>"Reword"</button>
  if @is_open {
    <RewordDialog review={review} on.close={@is_open = false}/>
  }
}

view RewordDialog(review: Review, on.close) {
  var draft = Draft.of(review.summary)

  <dialog.Dialog aria-label="Reword this proposal" on.close={on.close()}>
    <form
      edits={edit @draft}
      key={review.id}
      on.submit={
        await Server.proposals.reword(review.id, form)
        on.close()
      }
    >
      <h2>"Reword this proposal"</h2>
      <Field label="Title" value={edit @draft.title} required/>
      <LongField label="Why" value={edit @draft.reason}/>
      <footer>
        <button type="button" on.click={on.close()}>"Cancel"</button>
        <button class="primary">"Done"</button>
      </footer>
    </form>
  </dialog.Dialog>
}
