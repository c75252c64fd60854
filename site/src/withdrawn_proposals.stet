// What stays of the proposals that have been withdrawn.
import fields
import extra/data_table { DataTable }
import widgets/relative_time { RelativeTime }
import ../../src/changes { ListedWithdrawal, WithdrawnProposal }
import ../../src/discussions { Entry }
import ./discussion { ClosedDiscussion }
import ./marks { describe, OutcomeChip, rule_address }

data Row { id: Text, title: Text, author: Text, withdrawn_by: Text, withdrawn_at: Moment }

Row is fields.Fields

fn columns() -> List<data_table.Column> {
  [
    data_table.column("title", "Proposal", cell_class: "wrap"),
    data_table.column("author", "Author", filter: true),
    data_table.column("withdrawn_by", "Withdrawn by"),
    data_table.column("withdrawn_at", "When"),
  ]
}

pub view WithdrawnProposals(listed: [ListedWithdrawal]) {
  live rows = listed.map(it => Row {
    id: it.id,
    title: it.title,
    author: it.author,
    withdrawn_by: it.withdrawn_by,
    withdrawn_at: it.withdrawn_at,
  })

  live table = data_table.table(@rows, row => row.id, columns())

  <section id="withdrawn">
    <h2>"Withdrawn proposals"</h2>
    <DataTable
      table={@table}
      label="Withdrawn proposals"
      empty="No withdrawn proposal is on record."
    >
      view cell(row, field) {
        match field {
          "title" => <a class="row-link" href="/changes/{row.id}">{row.title}</a>
          "author" => "{row.author}"
          "withdrawn_by" => "{row.withdrawn_by}"
          else => <RelativeTime at={row.withdrawn_at} is_past={true}/>
        }
      }
    </DataTable>
  </section>
}

pub view ProposalRecord(proposal: WithdrawnProposal, entries: [Entry]) {
  live summary = proposal.summary

  <title>"Withdrawn: {@summary.title}"</title>
  <header>
    <hgroup>
      <h1>{@summary.title}</h1>
      <p>
        <span class="badge warning">"Withdrawn"</span> " by {proposal.withdrawn_by}, "
        <RelativeTime at={proposal.withdrawn_at} is_past={true}/> ". Proposed by {proposal.author}."
      </p>
    </hgroup>
  </header>
  if not @summary.reason.is_blank() { <p class="typed lead">{@summary.reason}</p> }
  <section id="edited-rules">
    <h2>"What it proposed"</h2>
    if proposal.edits.is_empty() { <p class="empty">"All of its edits had been taken back."</p> }
    <ul class="list wrapping">
      for trigger in proposal.edits.keys().sorted() key trigger {
        outcome = proposal.edits[trigger]
        <li>
          <div>
            <a href={rule_address(trigger)}>{describe(trigger)}</a>
            <small class="typed">{outcome?.note else ""}</small>
          </div>
          <span class="move">"would become " <OutcomeChip outcome={outcome}/></span>
        </li>
      }
    </ul>
  </section>
  <ClosedDiscussion entries={entries}/>
}
