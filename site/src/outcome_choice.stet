// Choosing an outcome in a rule's form.
import ../../share/rulebook { Outcome }
import ../../share/terms { Glossary, Note, Term }
import ./layout { LongField }
import ./marks { ActionChips, StateChip }
import ./ticks { ticked_actions }

// Whatever the person hasn't touched follows `standing`, so that it can't undo a later edit. No
// rule is always none outside this helper.
pub helper outcome_choice(standing: Outcome?, offered: [Term]) {
  // It's none until they pick, and blank if they pick no rule. Back and a reload only restore one
  // plain var for these buttons, and not a variant, a `Text??` or a pair of vars.
  var picked: Text? = none
  var typed_note: Note? = none
  live actions = ticked_actions(standing?.actions else Set(), offered)

  live next = match @picked {
    none => standing?.next
    some("") => none
    some(state) => some(state)
  }

  live note: Note = @typed_note else standing?.note else ""

  pub live outcome = @next.map(name => Outcome { next: name, note: @note, actions: @actions.names })

  pub fn pick(state: Text?) { @picked = state else "" }
  pub fn type_note(text: Note) { @typed_note = text }
  pub fn tick(action: Str, is_on: Bool) { @actions.tick(action, is_on) }
}

// `has_note` is false for someone who can only try an outcome, since a note affects no case.
pub view OutcomeFields(
  choice: outcome_choice,
  standing: Outcome?,
  words: Glossary,
  has_note: Bool,
) {
  <NextChoices states={words.states} chosen={choice.outcome?.next} on.pick={choice.pick(value)}/>

  outcome = choice.outcome else return

  if not words.actions.is_empty() {
    <fieldset class="choices">
      <legend>"Actions"</legend>
      for term in words.actions {
        <label title={term.description.meaning}>
          <input
            type="checkbox"
            checked={outcome.actions.has(term.name)}
            on.change={choice.tick(term.name, checked)}
          />
          <span class="action">{term.name}</span>
        </label>
      }
    </fieldset>
  }

  // This is below the actions, so that it doesn't move them as they're being ticked.
  if standing is some(was) { <CarriedOver was={was} now={outcome}/> }
  if has_note {
    <LongField
      label="What else happens"
      value={outcome.note}
      on.input={choice.type_note(value)}
      maxlength="1000"
    />
  }
}

view NextChoices(states: [Term], chosen: Text?, on.pick: Text?) {
  <fieldset class="choices">
    <legend>"Afterward, the subscription is"</legend>
    for next in states.map(term => some(Text(term.name))) + [none] key next {
      <label>
        <input type="radio" name="next" checked={next == chosen} on.change={on.pick(next)}/>
        if next is some(name) {
          <StateChip name={name}/>
        } else {
          <span class="gap">"No rule"</span>
        }
      </label>
    }
  </fieldset>
}

// A note or an action that suited one next state may be wrong for another, and so may a note that
// suited other actions.
view CarriedOver(was: Outcome, now: Outcome) {
  live is_moved = now.next != was.next
  live has_note =
    (@is_moved or now.actions != was.actions) and not was.note.is_blank() and now.note == was.note
  live actions = if @is_moved { now.actions.intersection(was.actions) } else { Set<Text>() }

  if @has_note or not @actions.is_empty() {
    <div class="alert warning carried" role="status">
      <div>
        if @is_moved {
          <p>"Carried over from when it led to {was.next}. Does this still apply?"</p>
        } else {
          <p>"Carried over from before its actions changed. Does this still apply?"</p>
        }
        if @has_note { <p class="typed">"“{was.note}”"</p> }
        if not @actions.is_empty() { <p><ActionChips names={@actions}/></p> }
      </div>
    </div>
  }
}
