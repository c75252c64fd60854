// The states and events, and what each of them means.
import icons { Icon }
import widgets/dialog
import ../../share/terms { Color, Kind, Term }
import ../../src/account
import ../../src/glossary
import ./layout { Field, LongField, Shell }

table with_article(kind: Kind) -> Str {
  :state => "a state"
  :event => "an event"
}

view GlossaryScreen() at "/" in Shell {
  live me = await Server.account.me()
  live words = await Server.glossary.list()

  <title>"Glossary"</title>
  <header>
    <hgroup><h1>"Glossary"</h1><p>"The words that every rule and case is written in."</p></hgroup>
  </header>
  <div class="columns">
    <TermList title="States" kind={:state} listed={@words.states} may_edit={@me.is_engineer}/>
    <TermList title="Events" kind={:event} listed={@words.events} may_edit={@me.is_engineer}/>
  </div>
}

view TermList(title: Str, kind: Kind, listed: [Term], may_edit: Bool) {
  var is_adding = false

  <section id="all-{kind.name}s">
    <header>
      <h2>{title}</h2>
      if may_edit {
        <button on.click={@is_adding = true}>
          <Icon name={icons.plus}/>
          "Add {with_article(kind)}"
        </button>
      }
    </header>
    if listed.is_empty() {
      <p class="empty">"Nobody has added {with_article(kind)} yet."</p>
    }
    <ul class="list">
      for term in listed { <li><TermText kind={kind} term={term}/></li> }
    </ul>
    if @is_adding {
      <NewTermDialog kind={kind} on.close={@is_adding = false}/>
    }
  </section>
}

view TermText(kind: Kind, term: Term) {
  <div class="term">
    match kind {
      :state => <span class="term-name state color-{term.description.color.name}">{term.name}</span>
      :event => <strong class="term-name">{term.name}</strong>
    }
    <small class="typed">{term.description.meaning}</small>
  </div>
}

view NewTermDialog(kind: Kind, on.close) {
  <dialog.Dialog aria-label="New {kind.name}" on.close={on.close()}>
    <form
      on.submit={
        await Server.glossary.add(kind, form)
        on.close()
      }
    >
      <h2>"New {kind.name}"</h2>
      <Field label="Name" name="name" required autocomplete="off" autofocus/>
      <small class="muted">"Cases will depend on this name, so it can't be changed later."</small>
      <LongField label="Meaning" name="meaning"/>
      if kind is :state { <ColorField name="color" value="blue"/> }
      <footer>
        <button type="button" on.click={on.close()}>"Cancel"</button>
        <button class="primary">"Add"</button>
      </footer>
    </form>
  </dialog.Dialog>
}

view ColorField(...select) {
  <label>
    "Color"
    <select ...>
      for color in Color.all { <option value={color.name}>{color.name}</option> }
    </select>
  </label>
}
