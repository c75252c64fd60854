// Who may see and do what. State's tables are private, so queries and mutations get their rows from
// these functions, and don't test the caller themselves.
part of state

const unknown_term = "One of those states, events or actions is no longer in the glossary."
pub const not_let_in = "You've joined. Now ask an admin to let you in."

// ## Callers

// Someone who has been let in, and so may read the whole reference. Only this module can make a
// `check`, so a query can't skip the test.
pub check Colleague { pub readonly id: Text, rank: Int }

// An engineer or an admin.
pub check Engineer { pub readonly id: Text }

pub fn colleague(user: User) -> Colleague {
  claim succeeds == (user.role >= Role.support.rank())
  claim if succeeds { result.id == user.id and result.rank == user.role }

  if user.role < Role.support.rank() { fail calls.forbidden(not_let_in).with_code("waiting") }

  Colleague { id: user.id, rank: user.role }
}

pub fn Colleague.is_engineer(self) -> Bool { @rank >= Role.engineer.rank() }
pub fn Colleague.is_admin(self) -> Bool { @rank >= Role.admin.rank() }

pub fn Colleague.as_engineer(self) -> Engineer {
  claim succeeds == (@rank >= Role.engineer.rank())

  if not @is_engineer() {
    fail calls.forbidden("Only engineers can change the reference.")
  }

  Engineer { id: @id }
}

pub fn Colleague.as_admin(self) -> Engineer {
  if not @is_admin() { fail calls.forbidden("Only an admin can do that.") }
  Engineer { id: @id }
}

// ## States, events and actions

pub fn State.is_blank(self, _: Colleague) -> Bool { @terms.size() == 0 and @history.size() == 0 }

pub fn State.glossary(self, _: Colleague) -> Glossary {
  Glossary { states: @terms_of(:state), events: @terms_of(:event), actions: @terms_of(:action) }
}

pub fn State.term(self, _: Engineer, name: Str) -> SavedTerm {
  @terms.get(name) else fail calls.not_found("“{name}” is no longer in the glossary.")
}

fn State.terms_of(self, kind: Kind) -> List<Term> {
  rows = @terms.all().to_list().filter(((_, term)) => term.kind == kind)
  rows
    .sorted_by(((_, term)) => term.position)
    .map(((name, term)) => { Term { name, description: term.description } })
}

// ## Cases
// Every colleague may read every case, but only its author may change it.

// The oldest comes first.
pub fn State.all_cases(self, _: Colleague) -> List<(Text, SavedCase)> { @cases.all().to_list() }

pub fn State.find_case(self, _: Colleague, id: Str) -> SavedCase? { @cases.get(id) }

pub fn State.case(self, _: Colleague, id: Str) -> SavedCase {
  @cases.get(id) else fail calls.not_found("That case has been deleted.")
}

pub fn State.deleted_case(self, _: Colleague, id: Str) -> Record<SavedCase>? {
  // No id is in both tables, but a proof doesn't know that.
  if @cases.has(id) { none } else { @deleted_cases.get(id) }
}

// The latest deletion comes first.
pub fn State.all_deleted_cases(self, _: Colleague) -> List<(Text, Record<SavedCase>)> {
  @deleted_cases.all().to_list().sorted_by(((_, record)) => -record.position)
}

pub fn Colleague.may_edit(self, case: SavedCase) -> Bool { case.author_id == @id }

pub fn State.own_case(self, caller: Colleague, id: Str) -> SavedCase {
  claim succeeds == (@cases.row(id)?.author_id == caller.id)

  case = @case(caller, id)
  if not caller.may_edit(case) {
    fail calls.forbidden("Only {@name_of(case.author_id)} can change this case.")
  }

  case
}

fn has_left(accounts: members.Members, id: Str) -> Bool {
  claim if accounts.get(id) is some(account) {
    result == (account.disabled or account.role < Role.support.rank())
  } else {
    result
  }

  account = accounts.get(id) else return true
  account.disabled or account.role < Role.support.rank()
}

// Otherwise the case of someone who has left could never be settled. It goes to support and not to
// an engineer or an admin, who could then make it agree with their own change.
pub fn Colleague.may_take_over(self, accounts: members.Members, case: SavedCase) -> Bool {
  @rank == Role.support.rank() and not @may_edit(case) and has_left(accounts, case.author_id)
}

// ## Rules and proposals
// Every colleague may read a proposal and replay the cases, but only its author may change it.

pub fn State.rulebook(self, _: Colleague) -> Rulebook { @book() }

pub fn State.outcome(self, _: Colleague, trigger: Trigger) -> Outcome? {
  if not @has_terms_of_rule(trigger, none) { fail calls.not_found(unknown_term) }
  @outcomes.get((trigger.state, trigger.event))?.outcome
}

// Replays every case with and without these edits.
pub fn State.impact_of(self, _: Colleague, edits: Edits) -> Impact {
  // No query replays a made-up name, which could be of any length.
  claim succeeds == every trigger, outcome in edits { @has_terms_of_rule(trigger, outcome) }

  if not edits.all((trigger, outcome) => @has_terms_of_rule(trigger, outcome)) {
    fail calls.invalid(unknown_term)
  }

  @replay(edits)
}

fn State.replay(self, edits: Edits) -> Impact {
  // What's shown and what's saved both come from here, so they'd agree on a mistake.
  claim identical(result, impact.of(@book(), rulebook.edited(@book(), edits), @cases_to_replay()))

  book = @book()
  impact.of(book, rulebook.edited(book, edits), @cases_to_replay())
}

pub fn State.all_proposals(self, _: Colleague) -> List<(Text, Proposal)> {
  @proposals.all().to_list()
}

pub fn State.proposal(self, _: Colleague, id: Str) -> Proposal { @find_proposal(id) }

fn State.find_proposal(self, id: Str) -> Proposal {
  @proposals.get(id) else fail calls.not_found("That proposal is no longer open.")
}

pub fn State.withdrawn_proposal(self, _: Colleague, id: Str) -> Record<Proposal>? {
  @withdrawn_proposals.get(id)
}

// The latest withdrawal comes first.
pub fn State.all_withdrawn_proposals(self, _: Colleague) -> List<(Text, Record<Proposal>)> {
  @withdrawn_proposals.all().to_list().sorted_by(((_, record)) => -record.position)
}

pub fn Colleague.may_decide(self, proposal: Proposal) -> Bool {
  @is_engineer() and proposal.author_id == @id
}

// An admin can clear away a proposal that has been abandoned.
pub fn Colleague.may_withdraw(self, proposal: Proposal) -> Bool {
  @may_decide(proposal) or @is_admin()
}

pub fn State.own_proposal(self, engineer: Engineer, id: Str) -> Proposal {
  proposal = @find_proposal(id)
  if proposal.author_id != engineer.id {
    fail calls.forbidden("Only {@name_of(proposal.author_id)} can change or save this proposal.")
  }

  proposal
}

// The newest comes first.
pub fn State.saved_changes(self, _: Colleague) -> List<(Text, SavedChange)> {
  @history.all().to_list().sorted_by(((_, change)) => -change.number)
}

pub fn State.saved_change(self, _: Colleague, id: Str) -> SavedChange? { @history.get(id) }

// ## Discussions

// The oldest comes first, with its id.
pub fn State.remarks_on(self, _: Colleague, subject_id: Str) -> List<(Text, Remark)> {
  @remarks.all().under(subject_id).to_list().map((((_, id), remark)) => (id, remark))
}
