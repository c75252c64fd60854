// Who may see and do what. State's tables are private, so queries and mutations get their rows from
// these functions, and don't test the caller themselves.
part of state

// ## Callers

// Someone who has been let in, and so may read the whole reference. Only this module can make a
// `check`, so a query can't skip the test.
pub check Colleague { pub readonly id: Text, rank: Int }

// An engineer or an admin.
pub check Engineer { pub readonly id: Text }

pub fn colleague(user: User) -> Colleague {
  claim succeeds == (user.role >= Role.support.rank())

  if user.role < Role.support.rank() {
    fail calls.forbidden("You've joined. Now ask an admin to let you in.")
  }

  Colleague { id: user.id, rank: user.role }
}

pub fn Colleague.is_engineer(self) -> Bool { @rank >= Role.engineer.rank() }
pub fn Colleague.is_admin(self) -> Bool { @rank >= Role.admin.rank() }

pub fn Colleague.as_engineer(self) -> Engineer {
  if not @is_engineer() {
    fail calls.forbidden("Only engineers can change the reference.")
  }

  Engineer { id: @id }
}

// ## States and events

pub fn State.glossary(self, _: Colleague) -> Glossary {
  Glossary { states: @terms_of(:state), events: @terms_of(:event) }
}

fn State.terms_of(self, kind: Kind) -> List<Term> {
  rows = @terms.all().to_list().filter(((_, term)) => term.kind == kind)
  rows
    .sorted_by(((_, term)) => term.position)
    .map(((name, term)) => { Term { name, description: term.description } })
}

pub fn State.add_term(edit self, _: Engineer, kind: Kind, name: Name, description: Description) {
  if @terms.find(it => it.spelling, unicode.name_key(name)) is some((taken, _)) {
    fail calls.invalid("“{taken}” is already in the glossary.", field: "name")
  }

  last = @terms.all().values().map(term => term.position).max() else 0
  @terms.insert(name, SavedTerm { kind, description, position: last + 1 })
}
