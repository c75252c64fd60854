// The forms that add a state, an event or an action, and edit one.
import editing { Draft }
import widgets/dialog
import ../../share/terms { Color, Kind, Term }
import ../../src/glossary
import ./layout { Field, LongField }

pub view EditTermDialog(kind: Kind, term: Term, on.close) {
  var draft = Draft.of(term.description)

  <dialog.Dialog aria-label="Edit this {kind.name}" on.close={on.close()}>
    <form
      edits={edit @draft}
      key={term.name}
      on.submit={
        await Server.glossary.describe(term.name, form)
        on.close()
      }
    >
      <h2>{term.name}</h2>
      <LongField label="Meaning" value={edit @draft.meaning} autofocus/>
      if kind is :state { <ColorField value={edit @draft.color}/> }
      <footer>
        <button
          type="button"
          class="ghost danger"
          on.click={
            await Server.glossary.remove(term.name)
            await on.close()
          }
        >
          "Remove"
        </button>
        <button type="button" on.click={on.close()}>"Cancel"</button>
        <button class="primary">"Save"</button>
      </footer>
    </form>
  </dialog.Dialog>
}

pub view NewTermDialog(kind: Kind, on.close) {
  <dialog.Dialog aria-label="New {kind.name}" on.close={on.close()}>
    <form
      on.submit={
        await Server.glossary.add(kind, form)
        on.close()
      }
    >
      <h2>"New {kind.name}"</h2>
      <Field label="Name" name="name" required autocomplete="off" autofocus/>
      <p class="muted">"Cases will depend on this name, so it can't be changed later."</p>
      <LongField label="Meaning" name="meaning"/>
      if kind is :state { <ColorField name="color" value="blue"/> }
      <footer>
        <button type="button" on.click={on.close()}>"Cancel"</button>
        <button class="primary">"Add"</button>
      </footer>
    </form>
  </dialog.Dialog>
}

view ColorField(...select) {
  <label>
    "Color"
    <select ...>
      for color in Color.all { <option value={color.name}>{color.name}</option> }
    </select>
  </label>
}
