// What stays of the proposals that have been withdrawn.
import widgets/relative_time { RelativeTime }
import ../../src/changes { WithdrawnProposal }
import ../../src/discussions { Entry }
import ./discussion { ClosedDiscussion }
import ./marks { describe, OutcomeChip, rule_address }

pub view ProposalRecord(proposal: WithdrawnProposal, entries: [Entry]) {
  live summary = proposal.summary

  <title>"Withdrawn: {@summary.title}"</title>
  <header>
    <hgroup>
      <h1>{@summary.title}</h1>
      <p>
        <span class="badge warning">"Withdrawn"</span> " by {proposal.withdrawn_by}, "
        <RelativeTime at={proposal.withdrawn_at} is_past={true}/> ". Proposed by {proposal.author}."
      </p>
    </hgroup>
  </header>
  if not @summary.reason.is_blank() { <p class="typed lead">{@summary.reason}</p> }
  <section id="edited-rules">
    <h2>"What it proposed"</h2>
    if proposal.edits.is_empty() { <p class="empty">"All of its edits had been taken back."</p> }
    <ul class="list wrapping">
      for trigger in proposal.edits.keys().sorted() key trigger {
        outcome = proposal.edits[trigger]
        <li>
          <div>
            <a href={rule_address(trigger)}>{describe(trigger)}</a>
            <small class="typed">{outcome?.note else ""}</small>
          </div>
          <span class="move">"would become " <OutcomeChip outcome={outcome}/></span>
        </li>
      }
    </ul>
  </section>
  <ClosedDiscussion entries={entries}/>
}
