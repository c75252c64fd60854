// Every saved case, with the unsettled ones first.
import fields
import icons { Icon }
import extra/data_table { DataTable, FilterOption, Query }
import ../../share/replay { Verdict }
import ../../src/cases { ShownCase }
import ./layout { Shell }
import ./marks { StateChip, verdict_label, VerdictBadge }
import ./totals { UnkeptPromises }

// `ending` is blank for a case that stops early.
data Row {
  id: Text,
  title: Text,
  events: Text,
  verdict: Verdict,
  expected: Text,
  ending: Text,
  author: Text,
}

Row is fields.Fields

fn row_of(case: ShownCase) -> Row {
  script = case.details.script
  Row {
    id: case.id,
    title: case.details.title,
    events: "{script.start}: {script.events.join(", ")}",
    verdict: case.verdict,
    expected: script.expected,
    ending: if case.trail.ending is :reached(name) { name } else { "" },
    author: case.author,
  }
}

fn columns() -> List<data_table.Column> {
  verdicts = Verdict.all.map(it => FilterOption { value: it.name, label: verdict_label(it) })
  [
    data_table.column("title", "Case", cell_class: "wrap", also_shows: ["events"]),
    data_table.column("verdict", "Verdict", options: verdicts),
    data_table.column("expected", "Customer is told"),
    data_table.column("ending", "Rules say"),
    data_table.column("author", "Author", filter: true),
  ]
}

view CasesScreen(
  edit search: Text = "",
  edit filter: Text = "",
  edit sort: Text = "",
  edit page: Int = 1,
  edit page_size: Int = 25,
) at "/cases" in Shell {
  live saved = await Server.cases.list()
  live rows = @saved.reversed().sorted_by(case => case.verdict is :agrees).map(row_of)
  live disagreeing =
    Map.of(@saved.filter(case => case.verdict is :disagrees), case => (case.id, case))
  live query = Query {
    search: @search,
    filter: @filter,
    sort: @sort,
    page: @page,
    page_size: @page_size,
  }

  live table = data_table.table(
    @rows,
    row => row.id,
    columns(),
    @query,
    on.query: (@search, @filter, @sort, @page, @page_size) = value.parts(),
  )

  <title>"Cases"</title>
  <header>
    <hgroup>
      <h1>"Cases"</h1>
      <p>"Invented customers, and the endings that support tells people like them to expect."</p>
    </hgroup>
    <a class="button ghost" href="/cases/deleted">"Deleted cases"</a>
    <a class="button primary" href="/cases/new"><Icon name={icons.plus}/>"New case"</a>
  </header>
  <DataTable table={@table} label="Cases" empty="Nobody has saved a case yet.">
    view cell(row, field) {
      match field {
        "title" => <div class="titled">
          <a class="row-link" href="/cases/{row.id}">{row.title}</a>
          <small>{row.events}</small>
          if @disagreeing.get(row.id) is some(case) {
            <UnkeptPromises script={case.details.script} trail={case.trail}/>
          }
        </div>
        "verdict" => <VerdictBadge verdict={row.verdict}/>
        "expected" => <StateChip name={row.expected}/>
        "ending" => if row.verdict is :stops {
          <span class="gap">"No rule"</span>
        } else {
          <StateChip name={row.ending}/>
        }
        else => "{row.author}"
      }
    }
  </DataTable>
}
