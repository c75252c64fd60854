// Writing a case. Its path is drawn as it's put together, before anything is saved.
import drafts
import editing { Draft }
import icons { Icon }
import router
import extra/sortable { Sortable }
import ../../share/impact
import ../../share/replay { Events, max_events, Promise, Promises, Script }
import ../../share/rulebook
import ../../share/terms { Term }
import ../../src/cases { Details }
import ../../src/glossary
import ../../src/rules
import ./finding { Finding }
import ./layout { Field, LongField, Shell }
import ./path_chart { PathChart }
import ./shared_glossary { actions_in_order }
import ./totals { TotalsList }

// This and EditCase each have a <form>, because a form's own view has to declare its draft.
view NewCase() at "/cases/new" in Shell {
  var draft = Draft<Details>.blank()

  <title>"New case"</title>
  <h1>"New case"</h1>

  // A form with a draft needs a key, to say which record it's for. This one is always for the case
  // that isn't saved yet, so any constant will do.
  <form
    class="case-form"
    edits={edit @draft}
    key={1}
    on.submit={
      id = await Server.cases.add(form)
      form.reset()
      router.push("/cases/{id}")
    }
  >
    <CaseFields draft={edit @draft}/>
    <drafts.Autosave name="new case"/>
    <SaveOrCancel back_to="/cases"/>
  </form>
}

view EditCase(id: Text) at "/cases/{id}/edit" in Shell {
  live details = await Server.cases.to_edit(id)
  var draft = Draft.of(@details)

  <title>"Edit your case"</title>
  <h1>"Edit your case"</h1>
  <form
    class="case-form"
    edits={edit @draft}
    key={id}
    on.submit={
      await Server.cases.update(id, form)
      router.push("/cases/{id}")
    }
  >
    <CaseFields draft={edit @draft}/>
    <drafts.Autosave name="edited case"/>
    <SaveOrCancel back_to="/cases/{id}"/>
  </form>
}

// Cancel resets the form, or its draft would be back the next time.
view SaveOrCancel(back_to: Href) {
  <footer>
    <button class="primary">"Save case"</button>
    <button
      type="button"
      on.click={
        form.reset()
        router.push(back_to)
      }
    >
      "Cancel"
    </button>
  </footer>
}

view CaseFields(edit draft: Draft<Details>) {
  live words = Server.glossary.list()
  live events = @draft.script.events.map(part => Text(part.text()))

  known = @words else return

  if known.states.is_empty() or known.events.is_empty() {
    <p class="alert warning">"An engineer has to add states and events to the glossary first."</p>
  }
  <div class="columns">
    <div class="stack">
      <Field label="Title" value={edit @draft.title} required autocomplete="off"/>
      <LongField
        label="The customer's story"
        value={edit @draft.story}
        placeholder="Invent it. Leave out real customers' details."
      />
      <StateField label="Starts in" states={known.states} value={edit @draft.script.start}/>
      <StateField
        label="We tell them it ends in"
        states={known.states}
        value={edit @draft.script.expected}
      />
      if not known.actions.is_empty() or not @draft.script.promises.is_empty() {
        <PromisesField choices={known.actions} draft={edit @draft.script}/>
      }
    </div>
    <EventsField choices={known.events} draft={edit @draft.script}/>
  </div>
  <Preview
    start={@draft.script.start.text()}
    events={@events}
    expected={@draft.script.expected.text()}
    promises={@draft.script.promises.value()}
  />
}

view StateField(label: Str, states: [Term], ...select) {
  <div>
    <label>
      {label}
      <select required ...>
        <option value="">"Choose a state"</option>
        for term in states { <option value={term.name}>{term.name}</option> }
      </select>
    </label>
  </div>
}

// An event can come more than once, so its `id` also says which time this is.
data Entry { id: Text, name: Text, position: Int }

fn entries_of(names: [Text]) -> List<Entry> {
  var entries = List<Entry>()
  for position, name in names {
    entries.push(Entry { id: "{names[..position].count(it => it == name)} {name}", name, position })
  }

  entries
}

view EventsField(choices: [Term], edit draft: Draft<Script>) {
  live entries = entries_of(@draft.events.map(part => Text(part.text())))

  fn move(from: Int, to: Int) { @draft.events.insert(to, @draft.events.remove(from)) }

  <fieldset class="events-field" tabindex="-1" form-part={edit @draft.events}>
    <legend>"What happens, in order"</legend>
    // These come first, so that they stay under the pointer as the list grows.
    <div class="row">
      for term in choices {
        <button
          type="button"
          class="small"
          aria-label="Add {term.name}"
          title={term.description.meaning}
          disabled={@entries.size >= max_events}
          on.click={@draft.events.push(Draft.of(term.name))}
        >
          <Icon name={icons.plus}/>
          {term.name}
        </button>
      }
    </div>
    if @entries.is_empty() { <p class="empty">"Press the events above to add them."</p> }
    <Sortable
      items={@entries}
      id={entry => entry.id}
      name={entry => entry.name}
      label="Events"
      on.move={move(value.from.index, value.to.index)}
    >
      view row(entry) {
        <span class="entry">"{entry.position + 1}. {entry.name}"</span>
        // If the next event is the same, it takes over this row. A new button then tells the page
        // to drop the second half of a double click.
        <button
          key={@entries.size}
          type="button"
          class="ghost icon small"
          aria-label="Remove event {entry.position + 1}"
          on.click={_ = @draft.events.remove(entry.position)}
        >
          <Icon name={icons.x}/>
        </button>
      }
    </Sortable>
  </fieldset>
}

view PromisesField(choices: [Term], edit draft: Draft<Script>) {
  live promised = @draft.promises.map(row => Text(row.action.text()))

  <fieldset class="promises-field" tabindex="-1" form-part={edit @draft.promises}>
    <legend>"We promise"</legend>
    <div class="row">
      for term in choices {
        <button
          type="button"
          class="small"
          aria-label="Promise {term.name}"
          title={term.description.meaning}
          disabled={@promised.has(term.name)}
          on.click={@draft.promises.push(Draft.of(Promise {
            action: term.name,
            frequency: :at_least_once,
          }))}
        >
          <Icon name={icons.plus}/>
          {term.name}
        </button>
      }
    </div>
    for action in actions_in_order(@promised) {
      i = @promised.find(action) else continue
      <PromiseRow
        action={action}
        draft={edit @draft.promises[i]}
        on.remove={_ = @draft.promises.remove(i)}
      />
    }
  </fieldset>
}

view PromiseRow(action: Str, edit draft: Draft<Promise>, on.remove) {
  <div class="row promise">
    <span class="action">{action}</span>
    <select aria-label="How often: {action}" value={edit @draft.frequency}>
      <option value="at_least_once">"at least once"</option>
      <option value="exactly">"exactly"</option>
    </select>
    if @draft.frequency.exactly.is_on() {
      <input
        aria-label="Times: {action}"
        inputmode="numeric"
        required
        value={edit @draft.frequency.exactly}
      />
      <small class="muted">"times (0 is never)"</small>
    }
    <button
      type="button"
      class="ghost icon small end"
      aria-label="Drop the promise of {action}"
      on.click={on.remove()}
    >
      <Icon name={icons.x}/>
    </button>
  </div>
}

// `promises` is none while one of them is unfinished, and then there's no verdict.
view Preview(start: Str, events: List<Text>, expected: Str, promises: Promises?) {
  live recorded = Server.rules.list()

  if @recorded is some(known) and Events.of(events) is some(chosen) and not start.is_empty() {
    script = Script { start, events: chosen, expected, promises: promises else [] }
    trail = impact.trail(rulebook.of(known), script)
    <div class="card stack">
      if not expected.is_empty() and promises is not none {
        <Finding script={script} trail={trail}/>
      }
      <PathChart script={script} trail={trail}/>
      <TotalsList script={script} trail={trail}/>
    </div>
  } else {
    <p class="empty">"Choose a starting state and an event, and the path is drawn here."</p>
  }
}
