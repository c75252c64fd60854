// The rules that every change to the store has to follow, whichever mutation makes it. If one is
// broken, nothing is saved. Each `proved require` has `stet prove` show that no mutation breaks it.
part of state

pub State is saved_state.Stored {
  keeps_members = true
  keeps_jobs = true
  staff_role = Role.admin.rank()  // The lowest rank for an export that takes `Staff`.

  fn rules(before: State, after: State, edit tx: saved_state.Tx) {
    // A new table won't compile until it's listed here.
    State { names, terms, outcomes, cases, proposals, history, remarks } = after

    only_own_name = names.all_changes(before.names, (member_id, _, _) => member_id == tx.user_id)
    tx.guard_rule(
      "only an admin sets someone else's name",
      only_own_name or tx.role >= Role.admin.rank(),
    )

    is_engineer = tx.role >= Role.engineer.rank()
    kept_engineers = tx.keeps_rule(
      "only engineers change the states, events and rules",
      terms.all_changes(before.terms, (_, _, _) => is_engineer)
        and outcomes.all_changes(before.outcomes, (_, _, _) => is_engineer),
    )
    proved require kept_engineers

    is_colleague = tx.role >= Role.support.rank()
    only_own_cases = cases.all_changes(before.cases, (_, old_case, new_case) => {
      is_own = (old_case?.author_id else tx.user_id) == tx.user_id
        and (new_case?.author_id else tx.user_id) == tx.user_id
      is_taken_over = tx.role == Role.support.rank()
        and old_case is some(orphan)
        and has_left(tx.members, orphan.author_id)
        and new_case == SavedCase { author_id: tx.user_id, details: orphan.details }
      (is_colleague and is_own) or is_taken_over
    })

    kept_cases = tx.keeps_rule("only its author writes or deletes a case", only_own_cases)
    proved require kept_cases

    edits_are_noted = cases.all_changes(before.cases, (id, old_case, new_case) => {
      old_case is none
        or new_case is none
        or old_case?.details.script == new_case?.details.script
        or remarks.count_under(id) > before.remarks.count_under(id)
    })

    kept_notes =
      tx.keeps_rule("an edit to a case's script is noted in its discussion", edits_are_noted)
    proved require kept_notes

    only_own_remarks = remarks.all_new_values(
      before.remarks,
      remark => remark.author_id,
      id => is_colleague and id == tx.user_id,
    )
    kept_remarks = tx.keeps_rule("nobody comments in someone else's name", only_own_remarks)
    proved require kept_remarks

    tx.guard_rule(
      "a remark stays as it is for as long as its subject does",
      remarks.all_changes(before.remarks, ((subject_id, _), old_remark, new_remark) => {
        old_remark is none or (new_remark is none and not after.has_subject(subject_id))
      }),
    )

    only_own_proposals = proposals.all_changes(before.proposals, (id, old_row, new_row) => {
      is_own = (old_row?.author_id else tx.user_id) == tx.user_id
        and (new_row?.author_id else tx.user_id) == tx.user_id
      is_withdrawn = new_row is none and history.has(id) == before.history.has(id)
      (is_engineer and is_own) or (tx.role >= Role.admin.rank() and is_withdrawn)
    })

    kept_proposals =
      tx.keeps_rule("a proposal belongs to the engineer who made it", only_own_proposals)
    proved require kept_proposals

    history_only_grows = history.all_changes(before.history, (_, old_row, new_row) => {
      old_row is none and new_row?.author_id == tx.user_id
    })

    kept_history = tx.keeps_rule("the history is never rewritten or forged", history_only_grows)
    proved require kept_history

    is_recorded = history.size() > before.history.size()
    kept_record = tx.keeps_rule(
      "every change to the rules is in the history",
      outcomes.all_changes(before.outcomes, (_, _, _) => is_recorded),
    )
    proved require kept_record

    // This isn't proved. It's checked at each save, by replaying the cases once more.
    tx.guard_rule(
      "the history says just what a change did to the rules and the cases",
      history.all_changes(before.history, (_, _, new_row) => {
        new_row?.impact.value == impact.of(before.book(), after.book(), after.cases_to_replay())
      }),
    )
  }

  // These are also tested on the rows that a release starts with.
  fn invariants(before: State, after: State, edit checks: saved_state.Checks) {
    State { terms, outcomes, cases, proposals, .. } = after

    cases_have_terms = cases.all_new_values(
      before.cases,
      case => case.details.script,
      script => after.has_terms_of(script),
    )
    kept_case_terms = checks.keeps_rule("a case's states and events exist", cases_have_terms)
    proved require kept_case_terms

    rules_have_terms = outcomes.all_changes(before.outcomes, ((state, event), _, rule) => {
      after.has_terms_of_rule(Trigger { state, event }, rule?.outcome)
    })

    kept_rule_terms = checks.keeps_rule("a rule's states and event exist", rules_have_terms)
    proved require kept_rule_terms

    checks.guard_rule(
      "a proposal's states and events exist",
      proposals.all_new_values(
        before.proposals,
        proposal => proposal.edits,
        edits => edits.all((trigger, outcome) => after.has_terms_of_rule(trigger, outcome)),
      ),
    )

    // Without this, an engineer could take away the state that someone else's case expects.
    checks.guard_rule(
      "a state or event that's in use stays in the glossary",
      terms.all_changes(before.terms, (name, old_term, new_term) => {
        old_term is none or old_term?.kind == new_term?.kind or after.use_of(name) is none
      }),
    )
  }
}
