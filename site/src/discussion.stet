// The comments on a case or a change, among the things that have happened to it.
import avatar { Avatar }
import widgets/relative_time { RelativeTime }
import ../../share/impact { Effect }
import ../../share/replay { Script }
import ../../src/discussions { Entry }
import ./marks { StateChip }
import ./totals { PromiseWords }

pub view Discussion(subject_id: Text, entries: [Entry]) {
  <section id="discussion">
    <h2>"Discussion"</h2>
    <ol class="list thread">
      for entry in entries { <EntryRow entry={entry}/> }
    </ol>
    <form
      on.submit={
        await Server.discussions.comment(subject_id, form)
        form.reset()
      }
    >
      <div>
        <textarea
          name="text"
          rows="2"
          aria-label="Your comment"
          placeholder="Ask, object or explain"
          required
        ></textarea>
      </div>
      <button>"Comment"</button>
    </form>
  </section>
}

// The discussion of a deleted case or a withdrawn proposal, which nobody can add to.
pub view ClosedDiscussion(entries: [Entry]) {
  <section id="discussion">
    <h2>"Discussion"</h2>
    if entries.is_empty() { <p class="empty">"Nothing was said."</p> }
    <ol class="list thread">
      for entry in entries { <EntryRow entry={entry}/> }
    </ol>
  </section>
}

view EntryRow(entry: Entry) {
  claim never uses Server.queries  // One for each entry would freeze a long screen.

  <li>
    <Avatar name={entry.author}/>
    <div>
      <small>"{entry.author}, " <RelativeTime at={entry.at} is_past={true}/></small>
      <p class="typed">
        match entry.happening {
          :commented(text) => "{text}"
          :rewrote(before, after) => <Rewrite before={before} after={after}/>
          :took_over(name) => "Took this case over from {name}, who has left."
          :changed_rules(id, title, effect) => {
            "{what_it_did(effect)}, by saving " <a href="/changes/{id}">{title}</a> "."
          }
        }
      </p>
    </div>
  </li>
}

table what_it_did(effect: Effect) -> Str {
  :broken    => "Broke this case"
  :repaired  => "Repaired this case"
  :shifted   => "Changed how this case ends"
  :recounted => "Changed this case's totals"
  :rerouted  => "Changed this case's path"
}

view Rewrite(before: Script, after: Script) {
  if before.expected != after.expected {
    "Changed the expected ending from " <StateChip name={before.expected}/>
    " to " <StateChip name={after.expected}/> ". "
  }
  if before.promises != after.promises {
    "Changed the promises from " <PromiseWords promises={before.promises}/>
    " to " <PromiseWords promises={after.promises}/> ". "
  }
  if before.start != after.start {
    "Changed the start from "
    <StateChip name={before.start}/>
    " to "
    <StateChip name={after.start}/> ". "
  }
  if before.events != after.events {
    "Changed the events, which were: {before.events.join(", ")}."
  }
}
