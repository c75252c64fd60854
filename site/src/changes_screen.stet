// The open proposals, the history of the rules, and the proposals that were withdrawn.
import fields
import extra/data_table { DataTable }
import widgets/relative_time { RelativeTime }
import ../../src/changes { ListedChange }
import ../../src/proposals { ListedProposal }
import ./impact_view { TallyBadges }
import ./layout { Shell }
import ./withdrawn_proposals { WithdrawnProposals }

data Row { id: Text, number: Int, title: Text, author: Text, saved_at: Moment }

Row is fields.Fields

fn columns() -> List<data_table.Column> {
  [
    data_table.column("title", "Change", cell_class: "wrap"),
    data_table.column("cases", "Cases", has_data: false),
    data_table.column("author", "Saved by", filter: true),
    data_table.column("saved_at", "When"),
  ]
}

view ChangesScreen() at "/changes" in Shell {
  live open = await Server.proposals.list()
  live saved = await Server.changes.history()
  live withdrawn = await Server.changes.withdrawn(none)
  live tallies = Map.of(@saved, change => (change.id, change.tally))
  live rows = @saved.map(it => Row {
    id: it.id,
    number: it.number,
    title: it.title,
    author: it.author,
    saved_at: it.saved_at,
  })

  live table = data_table.table(@rows, row => row.id, columns())

  <title>"Changes"</title>
  <header>
    <hgroup>
      <h1>"Changes"</h1>
      <p>"Every change to the rules is replayed against the cases before it's saved."</p>
    </hgroup>
  </header>
  <OpenProposals listed={@open}/>
  <section>
    <h2>"History"</h2>
    <DataTable table={@table} label="History" empty="No change has been saved yet.">
      view cell(row, field) {
        match field {
          "title" => <a class="row-link" href="/changes/{row.id}">"{row.number}. {row.title}"</a>
          "cases" => if @tallies.get(row.id) is some(tally) { <TallyBadges tally={tally}/> }
          "author" => "{row.author}"
          else => <RelativeTime at={row.saved_at} is_past={true}/>
        }
      }
    </DataTable>
  </section>
  <WithdrawnProposals listed={@withdrawn}/>
}

pub view OpenProposals(listed: [ListedProposal]) {
  <section id="proposals">
    <h2>"Open proposals"</h2>
    if listed.is_empty() {
      <p class="empty">"Nothing is proposed. An engineer can start from any rule."</p>
    }
    <ul class="list wrapping">
      for proposal in listed {
        <li>
          <div>
            <a href="/changes/{proposal.id}">{proposal.title}</a>
            <small>
              "{proposal.changes.size.with_noun("rule", "rules")} · {proposal.author}, "
              <RelativeTime at={proposal.opened_at} is_past={true}/>
            </small>
          </div>
          <TallyBadges tally={proposal.tally}/>
        </li>
      }
    </ul>
  </section>
}
