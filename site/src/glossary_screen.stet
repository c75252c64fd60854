// The states, events and actions, and what each of them means.
import icons { Icon }
import extra/sortable { Sortable }
import ../../share/terms { Kind, Term }
import ../../src/account
import ../../src/glossary
import ./layout { Shell }
import ./term_dialogs { EditTermDialog, NewTermDialog }

table with_article(kind: Kind) -> Str {
  :state  => "a state"
  :event  => "an event"
  :action => "an action"
}

view GlossaryScreen() at "/glossary" in Shell {
  live me = await Server.account.me()
  live words = await Server.glossary.list()

  <title>"Glossary"</title>
  <header>
    <hgroup><h1>"Glossary"</h1><p>"The words that every rule and case is written in."</p></hgroup>
  </header>
  <div class="columns">
    <TermList title="States" kind={:state} listed={@words.states} may_edit={@me.is_engineer}/>
    <TermList title="Events" kind={:event} listed={@words.events} may_edit={@me.is_engineer}/>
    <TermList title="Actions" kind={:action} listed={@words.actions} may_edit={@me.is_engineer}/>
  </div>
}

view TermList(title: Str, kind: Kind, listed: [Term], may_edit: Bool) {
  var is_adding = false

  <section id="all-{kind.name}s">
    <header>
      <h2>{title}</h2>
      if may_edit {
        <button on.click={@is_adding = true}>
          <Icon name={icons.plus}/>
          "Add {with_article(kind)}"
        </button>
      }
    </header>
    if listed.is_empty() {
      <p class="empty">"Nobody has added {with_article(kind)} yet."</p>
    }
    if may_edit {
      <EditableTerms title={title} kind={kind} listed={listed}/>
    } else {
      <ul class="list">
        for term in listed { <li><TermText kind={kind} term={term}/></li> }
      </ul>
    }
    if @is_adding {
      <NewTermDialog kind={kind} on.close={@is_adding = false}/>
    }
  </section>
}

view EditableTerms(title: Str, kind: Kind, listed: [Term]) {
  var editing_name: Text? = none

  // A row stays where it was dropped while its move is being saved.
  live shown = {
    var order: List<Term> = copy listed
    for call in Server.glossary.move.pending {
      from = order.find_where(term => term.name == call.args.name) else continue
      moved = order.remove(from)
      order.insert(
        order.find_where(term => Text(term.name) == call.args.before) else order.size,
        moved,
      )
    }

    order
  }

  <Sortable
    items={@shown}
    id={term => Text(term.name)}
    name={term => Text(term.name)}
    label={title}
    by_handle_only
    on.move={Server.glossary.move(value.id, value.before)}
  >
    view row(term) {
      <TermText kind={kind} term={term}/>
      <button class="ghost icon" aria-label="Edit {term.name}" on.click={@editing_name = term.name}>
        <Icon name={icons.pencil}/>
      </button>
    }
  </Sortable>
  if listed.first_where(term => Text(term.name) == @editing_name) is some(term) {
    <EditTermDialog kind={kind} term={term} on.close={@editing_name = none}/>
  }
}

view TermText(kind: Kind, term: Term) {
  <div class="term">
    match kind {
      :state => <span class="term-name state color-{term.description.color.name}">{term.name}</span>
      :event => <strong class="term-name">{term.name}</strong>
      :action => <span class="term-name action">{term.name}</span>
    }
    <small class="typed">{term.description.meaning}</small>
  </div>
}
