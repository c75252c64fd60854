// The rules that every change to the store has to follow, whichever mutation makes it. If one is
// broken, nothing is saved. Each `proved require` has `stet prove` show that no mutation breaks it.
part of state

pub State is saved_state.Stored {
  keeps_members = true
  keeps_jobs = true
  staff_role = Role.admin.rank()  // The lowest rank for an export that takes `Staff`.

  fn rules(before: State, after: State, edit tx: saved_state.Tx) {
    // A new table won't compile until it's listed here.
    State { names, terms } = after

    only_own_name = names.all_changes(before.names, (member_id, _, _) => member_id == tx.user_id)
    tx.guard_rule(
      "only an admin sets someone else's name",
      only_own_name or tx.role >= Role.admin.rank(),
    )

    is_engineer = tx.role >= Role.engineer.rank()
    kept_engineers = tx.keeps_rule(
      "only engineers change the states and events",
      terms.all_changes(before.terms, (_, _, _) => is_engineer),
    )
    proved require kept_engineers
  }
}
