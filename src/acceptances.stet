// Accepting the rules' endings for the cases that a change broke, in one go.
import calls { Seen }
import server/backend { Tx, User }
import ./cases { ShownCase, Standing }
import ./state { colleague, State }

// The cases that a saved change marked Broken and that are unsettled today, as they are now. A
// proposal has none.
export query left_unsettled(user: User, db: State, change_id: Text) -> List<ShownCase> {
  caller = colleague(user)
  change = db.saved_change(caller, change_id) else return []
  broken =
    Set.of(change.impact.differences.filter(it => it.effect is :broken).map(it => it.case.id))
  book = db.rulebook(caller)
  db.all_cases(caller)
    .filter(((id, _)) => broken.has(id))
    .map(((id, saved)) => cases.shown(db, caller, book, id, saved))
    .filter(case => case.verdict != :agrees)
}

// The cases to accept, by id.
pub type Ticked = Map<Text, Standing>

// Does for each case what `cases.accept_ending` does for one, so they all have to be the caller's
// own. If one is refused, the store undoes the rest.
export mutation accept(user: User, edit db: State, edit tx: Tx, seen: Seen<Ticked>) {
  caller = colleague(user)
  book = db.rulebook(caller)
  var current = Ticked()
  for id, _ in seen.value {
    if db.find_case(caller, id) is some(case) {
      current[id] = Standing.of(book, case.details.script)
    }
  }

  seen.check_unchanged(
    current,
    message: "The rules or the cases have changed since you looked, so nothing was accepted. Look at the list again.",
  )

  for id, standing in seen.value { cases.settle(edit db, caller, edit tx, id, standing) }
}
