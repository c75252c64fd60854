// The states, events and actions.
import calls { Edit }
import unicode
import server/backend { User }
import ../share/terms { Description, Glossary, Kind, Name }
import ./state { colleague, State }

export query list(user: User, db: State) -> Glossary { db.glossary(colleague(user)) }

export mutation add(user: User, edit db: State, kind: Kind, name: Name, description: Description) {
  engineer = colleague(user).as_engineer()

  // Names that differ only in their spacing would look the same on a page. A byte order mark goes
  // first, or it would become a space.
  words = unicode.words(name.replace("\u{feff}", "")).join(" ")
  tidy_name = Name.of(words) else fail calls.invalid("Enter a name.", field: "name")
  db.add_term(engineer, kind, tidy_name, description)
}

export mutation describe(
  user: User,
  edit db: State,
  name: Text,
  change: Edit<Description>,
) -> Description {
  engineer = colleague(user).as_engineer()
  description = change.over(db.term(engineer, name).description)
  db.describe_term(engineer, name, description)
  description
}

export mutation move(user: User, edit db: State, name: Text, before: Text?) {
  db.move_term(colleague(user).as_engineer(), name, before)
}

export mutation remove(user: User, edit db: State, name: Text) {
  db.remove_term(colleague(user).as_engineer(), name)
}
