// The admins' list of accounts. For anyone else the query is refused, and they get the error page.
import avatar { Avatar }
import icons { Icon }
import widgets/menus
import ../../src/people { Person }
import ../../src/roles { Role }
import ./layout { Field, Shell }

table title(role: Role) -> Str {
  :waiting  => "Waiting"
  :support  => "Support"
  :engineer => "Engineer"
  :admin    => "Admin"
}

view PeopleScreen() at "/people" in Shell {
  live everyone = await Server.people.list()

  <title>"People"</title>
  <header>
    <hgroup>
      <h1>"People"</h1>
      <p>"Support saves cases, and engineers also keep the rules. Anyone waiting sees nothing."</p>
    </hgroup>
  </header>
  <div class="columns">
    <section class="wide">
      <h2>"Accounts"</h2>
      <ul class="list wrapping">
        for person in @everyone.sorted_by(it => it.role != :waiting) {
          <PersonRow person={person}/>
        }
      </ul>
    </section>
    <section><h2>"Invite someone"</h2><InvitationForm/></section>
  </div>
}

view InvitationForm() {
  <form
    on.submit={
      await Server.people.invite(form)
      form.reset()
    }
  >
    <Field label="Their name" name="name" required autocomplete="off"/>
    <Field label="Their email" name="email" type="email" required autocomplete="off"/>
    <label>
      "Their role"
      <select name="role">
        for role in Role.all if role != :waiting { <option value={role}>{title(role)}</option> }
      </select>
    </label>
    <p class="muted">"An admin can demote or disable any other admin, including you."</p>
    <button class="primary">"Invite"</button>
  </form>
}

view PersonRow(person: Person) {
  <li tabindex="-1">
    <Avatar name={person.name}/>
    <div>{person.name} <small>{person.email}</small></div>
    if person.is_invited { <span class="badge">"Invited"</span> }
    if person.is_disabled { <span class="badge danger">"Disabled"</span> }
    if person.may_change {
      <AccountButtons person={person}/>
    } else {
      <span class="muted">"You"</span>
    }
  </li>
}

view AccountButtons(person: Person) {
  live verb = if person.is_disabled { "Enable" } else { "Disable" }

  <menus.Menu aria-label="Role of {person.email}" class.primary={person.role is :waiting}>
    view label() {
      if person.role is :waiting { "Let in as" } else { "{title(person.role)}" }
      <Icon name={icons.chevron_down}/>
    }
    for role in Role.all {
      <menus.RadioItem
        checked={role == person.role}
        on.click={Server.people.set_role(person.id, role)}
      >
        {title(role)}
      </menus.RadioItem>
    }
  </menus.Menu>
  <button
    class="ghost"
    aria-label="{@verb} {person.email}"
    on.click={await Server.people.set_disabled(person.id, not person.is_disabled)}
  >
    {@verb}
  </button>
  if person.is_invited {
    <button
      class="ghost"
      aria-label="Delete {person.email}"
      on.click={await Server.people.withdraw(person.id)}
    >
      "Delete"
    </button>
  }
}
