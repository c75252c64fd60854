// Accepting the rules' endings: one on its case's page, or in one go on a saved change's.
import calls
import fields
import extra/data_table
import widgets/dialog
import widgets/toasts
import ../../share/replay { Script }
import ../../share/standing { Standing }
import ../../src/acceptances
import ../../src/cases { ShownCase }
import ./marks { StateChip }
import ./totals { PromiseWords }

fn standing_of(case: ShownCase) -> Standing { Standing.of(case.details.script, case.trail) }

// A case that disagrees, and what it would be once accepted.
data Offer { case: ShownCase, accepted: Script }

fn offer_for(case: ShownCase) -> Offer? {
  if case.verdict is not :disagrees { return none }
  Offer { case, accepted: try standing_of(case).accepted() }
}

// ## One ending

pub view AcceptButton(case: ShownCase) {
  live decision = calls.deciding_on(standing_of(case))

  Offer { case: _, accepted } = offer_for(case) else return
  new_promises = accepted.promises.filter(promise => not case.details.script.promises.has(promise))

  if not new_promises.is_empty() {
    <div class="accepting">
      "If you accept what the rules do, you'll promise "
      <PromiseWords promises={new_promises}/>
      " instead."
    </div>
  }
  <button on.click={await Server.cases.accept_ending(case.id, @decision.seen)}>
    if accepted.expected == case.details.script.expected {
      "Accept the rules' totals"
    } else if new_promises.is_empty() {
      "Expect {accepted.expected} instead"
    } else {
      "Expect {accepted.expected} and these totals"
    }
  </button>
}

// ## A saved change's new endings

// `unsettled` has the cases that the change broke and that don't agree today, whoever wrote them.
pub view AcceptEndings(unsettled: [ShownCase]) {
  var is_open = false

  if unsettled.any(case => case.is_mine and case.verdict is :disagrees) {
    <div class="alert row">
      "This change broke cases of yours that still disagree with the rules."
      <button on.click={@is_open = true}>"Accept the new endings"</button>
    </div>
  }
  if @is_open {
    <AcceptDialog unsettled={unsettled} on.close={@is_open = false}/>
  }
}

view AcceptDialog(unsettled: [ShownCase], on.close) {
  var unticked = Set<Text>()
  live offers = unsettled.filter_map(offer_for).sorted_by(offer => not offer.case.is_mine)
  live ticked = Map.of(
    @offers.filter(offer => offer.case.is_mine and not @unticked.has(offer.case.id)),
    offer => (offer.case.id, standing_of(offer.case)),
  )

  live decision = calls.deciding_on(@ticked)
  live stopping = unsettled.size - @offers.size

  <dialog.Dialog class="accept-endings" aria-label="Accept the new endings" on.close={on.close()}>
    <h2>"Accept the new endings"</h2>
    <p class="muted">
      "Each ticked case will expect what today's rules give it. Untick any that you dispute."
    </p>
    <OfferTable offers={@offers} unticked={edit @unticked}/>

    // The ticks are outside the form, so that Enter on one doesn't accept them all.
    <form
      on.submit={
        accepted = @ticked.size
        await Server.acceptances.accept(@decision.seen)
        toasts.show("{accepted.with_noun("ending", "endings")} accepted.", kind: :success)
        await on.close()
      }
    >
      <p class="remaining" role="status">
        "{unsettled.size - @ticked.size} of this change's broken cases would remain unsettled."
        if @stopping > 0 {
          " That includes {@stopping.with_noun("that stops", "that stop")} early."
        }
      </p>
      <footer>
        <button type="button" on.click={on.close()}>"Cancel"</button>
        <button class="primary" disabled={@ticked.is_empty()}>
          "Accept {@ticked.size.with_noun("ending", "endings")}"
        </button>
      </footer>
    </form>
  </dialog.Dialog>
}

data Row { id: Text, title: Text, expects: Text, would_expect: Text }

Row is fields.Fields

fn row_of(offer: Offer) -> Row {
  Row {
    id: offer.case.id,
    title: offer.case.details.title,
    expects: offer.case.details.script.expected,
    would_expect: offer.accepted.expected,
  }
}

// The ticks aren't the table's own, which begin off and are on every row.
view OfferTable(offers: [Offer], edit unticked: Set<Text>) {
  live by_id = Map.of(offers, offer => (offer.case.id, offer))
  live table = data_table.table(offers.map(row_of), row => row.id, [
    data_table.column("title", "Case", cell_class: "wrap"),
    data_table.column("expects", "Expects now", cell_class: "wrap"),
    data_table.column("would_expect", "Would expect", cell_class: "wrap"),
  ])

  <data_table.Table
    table={@table}
    label="New endings"
    empty="There's nothing left to accept."
    style.max-height="45vh"
  >
    view cell(row, field) {
      offer = @by_id.get(row.id) else return
      match field {
        "title" if offer.case.is_mine => <label>
          <input
            type="checkbox"
            checked={not @unticked.has(row.id)}
            on.change={if checked { @unticked.swap_remove(row.id) } else { @unticked.add(row.id) }}
          />
          {row.title}
        </label>
        "title" => <div class="titled">
          {row.title} <small>"Only {offer.case.author} can accept this."</small>
        </div>
        "expects" => <Expectation script={offer.case.details.script}/>
        else => <Expectation script={offer.accepted}/>
      }
    }
  </data_table.Table>
  <data_table.Footer table={@table}/>
}

view Expectation(script: Script) {
  <div class="expectation">
    <StateChip name={script.expected}/>
    if not script.promises.is_empty() {
      " " <small><PromiseWords promises={script.promises}/></small>
    }
  </div>
}
