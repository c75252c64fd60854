// What stays of the cases that have been deleted.
import fields
import extra/data_table { DataTable }
import widgets/relative_time { RelativeTime }
import ../../src/cases { DeletedCase }
import ../../src/discussions { Entry }
import ./discussion { ClosedDiscussion }
import ./layout { Shell }
import ./marks { StateChip }
import ./totals { PromiseWords }

data Row { id: Text, title: Text, deleted_by: Text, deleted_at: Moment }

Row is fields.Fields

fn columns() -> List<data_table.Column> {
  [
    data_table.column("title", "Case", cell_class: "wrap"),
    data_table.column("deleted_by", "Deleted by", filter: true),
    data_table.column("deleted_at", "When"),
  ]
}

view DeletedCasesScreen() at "/cases/deleted" in Shell {
  live listed = await Server.cases.deleted()
  live rows = @listed.map(it => Row {
    id: it.id,
    title: it.title,
    deleted_by: it.deleted_by,
    deleted_at: it.deleted_at,
  })

  live table = data_table.table(@rows, row => row.id, columns())

  <title>"Deleted cases"</title>
  <header>
    <hgroup>
      <h1>"Deleted cases"</h1>
      <p>"These stay on record, but are never replayed or counted."</p>
    </hgroup>
  </header>
  <DataTable table={@table} label="Deleted cases" empty="No deleted case is on record.">
    view cell(row, field) {
      match field {
        "title" => <a class="row-link" href="/cases/{row.id}">{row.title}</a>
        "deleted_by" => "{row.deleted_by}"
        else => <RelativeTime at={row.deleted_at} is_past={true}/>
      }
    }
  </DataTable>
}

pub view CaseRecord(case: DeletedCase, entries: [Entry]) {
  live details = case.details

  <title>"Deleted: {@details.title}"</title>
  <header>
    <hgroup>
      <h1>{@details.title}</h1>
      <p>
        <span class="badge warning">"Deleted"</span> " by {case.deleted_by}, "
        <RelativeTime at={case.deleted_at} is_past={true}/>
      </p>
    </hgroup>
  </header>
  if not @details.story.is_blank() { <p class="typed lead">{@details.story}</p> }
  <div class="columns">
    <section id="script">
      <h2>"As it last was"</h2>
      <dl class="script">
        <dt>"Started in"</dt>
        <dd><StateChip name={@details.script.start}/></dd>
        <dt>"What happened"</dt>
        <dd>
          <ol>
            for i, name in @details.script.events key i { <li>{name}</li> }
          </ol>
        </dd>
        <dt>"Customers were told"</dt>
        <dd><StateChip name={@details.script.expected}/></dd>
        if not @details.script.promises.is_empty() {
          <dt>"Promises"</dt>
          <dd><PromiseWords promises={@details.script.promises}/></dd>
        }
      </dl>
    </section>
    <ClosedDiscussion entries={entries}/>
  </div>
}
