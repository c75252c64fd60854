// Accepting the rules' endings for the cases that a change broke, in one go.
import server/backend { User }
import ./cases { ShownCase }
import ./state { colleague, State }

// The cases that a saved change marked Broken and that are unsettled today, as they are now. A
// proposal has none.
export query left_unsettled(user: User, db: State, change_id: Text) -> List<ShownCase> {
  caller = colleague(user)
  change = db.saved_change(caller, change_id) else return []
  broken =
    Set.of(change.impact.differences.filter(it => it.effect is :broken).map(it => it.case.id))
  book = db.rulebook(caller)
  db.all_cases(caller)
    .filter(((id, _)) => broken.has(id))
    .map(((id, saved)) => cases.shown(db, caller, book, id, saved))
    .filter(case => case.verdict != :agrees)
}
