// The cases that people have saved.
import calls { Edit, Seen }
import server/backend { Tx, User }
import ../share/impact { Trail }
import ../share/replay { Script, Verdict }
import ../share/rulebook { Rulebook }
import ../share/standing { Standing }
import ./roles { Role }
import ./state { colleague, Colleague, database, SavedCase, State }

pub type Details = state.CaseDetails

// A case, and where today's rules take it. That's never stored, so it can't be out of date, and
// there's nothing for anyone to dismiss.
pub data ShownCase {
  key id: Text,
  details: Details,
  author: Text,
  is_mine: Bool,
  trail: Trail,
  verdict: Verdict,
}

// It has the case as it's stored, the path that the rules give it, and the verdict on that path.
pub spec fn is_true_to(case: ShownCase, book: Rulebook, id: Text, saved: SavedCase) -> Bool {
  case.id == id
    and case.details == saved.details
    and case.trail == impact.trail(book, saved.details.script)
    and (case.verdict is :agrees) == replay.is_settled(book, saved.details.script)
    and (case.verdict is :stops) == (case.trail.ending is :stopped(_))
}

pub fn shown(db: State, caller: Colleague, book: Rulebook, id: Str, saved: SavedCase) -> ShownCase {
  claim is_true_to(result, book, id, saved)

  trail = impact.trail(book, saved.details.script)
  ShownCase {
    id,
    details: saved.details,
    author: db.name_of(saved.author_id),
    is_mine: caller.may_edit(saved),
    verdict: saved.details.script.verdict(trail.ending, trail.totals),
    trail,
  }
}

export query list(user: User, db: State) -> List<ShownCase> {
  // Every colleague is sent every case, so a disagreement can't be hidden from anyone.
  claim succeeds == (user.role >= Role.support.rank())
  claim if succeeds {
    result.size == db.stored_cases().size and every i, (id, saved) in db.stored_cases() {
      is_true_to(result[i], db.stored_rules(), id, saved)
    }
  }

  caller = colleague(user)
  book = db.rulebook(caller)
  db.all_cases(caller).map(((id, saved)) => shown(db, caller, book, id, saved))
}

export query count_unsettled(user: User, db: State) -> Int {
  claim succeeds == (user.role >= Role.support.rank())
  claim if succeeds {
    result == db.stored_cases()
      .count(((_, saved)) => not replay.is_settled(db.stored_rules(), saved.details.script))
  }

  caller = colleague(user)
  book = db.rulebook(caller)
  db.all_cases(caller).count(((id, saved)) => shown(db, caller, book, id, saved).verdict != :agrees)
}

// This has no path or verdict, since it's never replayed.
pub data DeletedCase { details: Details, deleted_by: Text, deleted_at: Moment }

// What a case's link leads to.
pub type FoundCase = saved(ShownCase) | deleted(DeletedCase)

export query one(user: User, db: State, id: Text) -> FoundCase {
  spec is_known = db.stored_case(id) is not none or db.stored_deletion(id) is not none
  claim succeeds == (user.role >= Role.support.rank() and is_known)
  claim if succeeds and db.stored_case(id) is some(saved) {
    result is :saved(case) and is_true_to(case, db.stored_rules(), id, saved)
  }

  claim if succeeds and db.stored_case(id) is none and db.stored_deletion(id) is some(record) {
    result is :deleted(case)
      and case.details == record.last.details
      and case.deleted_by == db.name_of(record.removed_by_id)
      and case.deleted_at == record.removed_at
  }

  caller = colleague(user)
  if db.deleted_case(caller, id) is some(record) {
    return :deleted(DeletedCase {
      details: record.last.details,
      deleted_by: db.name_of(record.removed_by_id),
      deleted_at: record.removed_at,
    })
  }

  :saved(shown(db, caller, db.rulebook(caller), id, db.case(caller, id)))
}

pub data ListedDeletion { key id: Text, title: Text, deleted_by: Text, deleted_at: Moment }

// The latest deletion comes first.
export query deleted(user: User, db: State) -> List<ListedDeletion> {
  db.all_deleted_cases(colleague(user)).map(((id, record)) => ListedDeletion {
    id,
    title: record.last.details.title,
    deleted_by: db.name_of(record.removed_by_id),
    deleted_at: record.removed_at,
  })
}

// This is apart from `one`, because a query that takes `db` can't read the accounts.
export query may_take_over(user: User, id: Text) -> Bool {
  (caller, db) = (colleague(user), database.state())
  db.deleted_case(caller, id) is none
    and caller.may_take_over(database.members(), db.case(caller, id))
}

export query to_edit(user: User, db: State, id: Text) -> Details {
  db.own_case(colleague(user), id).details
}

// Promises have no order, so they're saved in their actions'. Otherwise dropping one and making it
// again would count as an edit, and hold up an engineer's save.
fn tidied(take details: Details) -> Details {
  details.script.promises = details.script.promises.sorted_by(promise => promise.action[..])
  details
}

// Returns the new case's id.
export mutation add(user: User, edit db: State, edit tx: Tx, details: Details) -> Text {
  id = tx.new_id()
  db.add_case(colleague(user), id, tidied(details))
  id
}

export mutation update(
  user: User,
  edit db: State,
  edit tx: Tx,
  id: Text,
  change: Edit<Details>,
) -> Details {
  caller = colleague(user)
  details = tidied(change.over(db.own_case(caller, id).details))
  db.rewrite_case(caller, edit tx, id, details)
  details
}

// What the case becomes once it's accepted. One that stops early is refused.
pub fn accepted_script(seen: Standing) -> Script {
  seen.accepted()
    else fail calls.invalid("This case stops at a missing rule, so it has no ending to accept.")
}

// Settles a disagreement in favor of the rules.
export mutation accept_ending(
  user: User,
  edit db: State,
  edit tx: Tx,
  id: Text,
  seen: Seen<Standing>,
) {
  caller = colleague(user)
  details = db.own_case(caller, id).details
  current = Standing.of(details.script, impact.trail(db.rulebook(caller), details.script))
  seen.check_unchanged(current)
  db.rewrite_case(caller, edit tx, id, Details { ..details, script: accepted_script(current) })
}

export mutation take_over(user: User, edit db: State, edit tx: Tx, id: Text) {
  db.take_over_case(colleague(user), edit tx, id)
}

export mutation delete(user: User, edit db: State, edit tx: Tx, id: Text, seen: Seen<Details>) {
  caller = colleague(user)
  seen.check_unchanged(db.own_case(caller, id).details)
  db.delete_case(caller, id, tx.now)
}
