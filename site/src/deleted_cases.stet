// What stays of the cases that have been deleted.
import widgets/relative_time { RelativeTime }
import ../../src/cases { DeletedCase }
import ../../src/discussions { Entry }
import ./discussion { ClosedDiscussion }
import ./marks { StateChip }

pub view CaseRecord(case: DeletedCase, entries: [Entry]) {
  live details = case.details

  <title>"Deleted: {@details.title}"</title>
  <header>
    <hgroup>
      <h1>{@details.title}</h1>
      <p>
        <span class="badge warning">"Deleted"</span> " by {case.deleted_by}, "
        <RelativeTime at={case.deleted_at} is_past={true}/>
      </p>
    </hgroup>
  </header>
  if not @details.story.is_blank() { <p class="typed lead">{@details.story}</p> }
  <div class="columns">
    <section id="script">
      <h2>"As it last was"</h2>
      <dl class="script">
        <dt>"Started in"</dt>
        <dd><StateChip name={@details.script.start}/></dd>
        <dt>"What happened"</dt>
        <dd>
          <ol>
            for i, name in @details.script.events key i { <li>{name}</li> }
          </ol>
        </dd>
        <dt>"Customers were told"</dt>
        <dd><StateChip name={@details.script.expected}/></dd>
      </dl>
    </section>
    <ClosedDiscussion entries={entries}/>
  </div>
}
