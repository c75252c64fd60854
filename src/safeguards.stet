// The rules that every change to the store has to follow, whichever mutation makes it. If one is
// broken, nothing is saved. Each `proved require` has `stet prove` show that no mutation breaks
// that rule, and the others are checked as each change is made.
part of state

pub State is saved_state.Stored {
  keeps_members = true
  keeps_jobs = true
  staff_role = Role.admin.rank()  // The lowest rank for an export that takes `Staff`.

  fn rules(before: State, after: State, edit tx: saved_state.Tx) {
    // A new table won't compile until it's listed here.
    State {
      names: _,
      terms: _,
      outcomes: _,
      cases: _,
      proposals: _,
      history: _,
      remarks: _,
      deleted_cases: _,
      withdrawn_proposals: _,
    } = after

    kept_names =
      tx.keeps_rule("only an admin sets someone else's name", only_own_name(before, after, tx))
    proved require kept_names
    kept_engineers = tx.keeps_rule(
      "only engineers change the glossary and the rules",
      only_engineers(before, after, tx),
    )
    proved require kept_engineers

    kept_endings = tx.keeps_rule(
      "someone else's case keeps its expected ending and its promises",
      endings_are_kept(before, after, tx),
    )
    proved require kept_endings
    kept_cases =
      tx.keeps_rule("only its author writes or deletes a case", only_own_cases(before, after, tx))
    proved require kept_cases
    kept_notes = tx.keeps_rule(
      "an edit to a case's script is noted in its discussion",
      edits_are_noted(before, after),
    )
    proved require kept_notes
    kept_takeovers = tx.keeps_rule(
      "a takeover is noted in the case's discussion",
      takeovers_are_noted(before, after),
    )
    proved require kept_takeovers

    kept_deletions =
      tx.keeps_rule("a deleted case stays on record", deletions_are_recorded(before, after))
    proved require kept_deletions
    kept_withdrawals = tx.keeps_rule(
      "a proposal that isn't saved stays on record",
      withdrawals_are_recorded(before, after),
    )
    proved require kept_withdrawals
    kept_records =
      tx.keeps_rule("a record is true, and never changes", records_are_true(before, after, tx))
    proved require kept_records

    // This isn't proved, because a proof doesn't know that a new id has never been used.
    tx.guard_rule("a record isn't restored or discussed", records_are_closed(before, after))

    kept_remarks =
      tx.keeps_rule("nobody comments in someone else's name", only_own_remarks(before, after, tx))
    proved require kept_remarks
    kept_truth = tx.keeps_rule(
      "a remark is about something that exists, and only notes what happened",
      new_remarks_are_true(before, after),
    )
    proved require kept_truth
    kept_discussions =
      tx.keeps_rule("a remark is never edited or removed", remarks_stay(before, after))
    proved require kept_discussions

    kept_proposals = tx.keeps_rule(
      "a proposal belongs to the engineer who made it",
      only_own_proposals(before, after, tx),
    )
    proved require kept_proposals
    kept_history = tx.keeps_rule(
      "the history is never rewritten or forged",
      history_only_grows(before, after, tx),
    )
    proved require kept_history
    kept_record = tx.keeps_rule(
      "every change to the rules is in the history",
      changes_are_recorded(before, after),
    )
    proved require kept_record
    kept_approvals = tx.keeps_rule(
      "a change is only saved with the replay that its engineer was shown",
      changes_were_shown(before, after),
    )
    proved require kept_approvals
    tx.guard_rule(
      "the history says just what a change did to the rules and the cases",
      history_is_true(before, after),
    )
  }

  // These are also tested on the rows that a release starts with.
  fn invariants(before: State, after: State, edit checks: saved_state.Checks) {
    kept_case_terms = checks.keeps_rule(
      "a case's states, events and actions exist",
      cases_have_terms(before, after),
    )
    proved require kept_case_terms
    kept_rule_terms =
      checks.keeps_rule("a rule's states, event and actions exist", rules_have_terms(before, after))
    proved require kept_rule_terms
    kept_proposal_terms = checks.keeps_rule(
      "a proposal's states, events and actions exist",
      proposals_have_terms(before, after),
    )
    proved require kept_proposal_terms
    kept_used_terms = checks.keeps_rule(
      "a name that's in use stays in the glossary",
      used_terms_stay(before, after),
    )
    proved require kept_used_terms

    // Each of those four only looks at what changed. Together, they keep every row's names known.
    proved require if before.has_every_term() and checks.have_passed() { after.has_every_term() }
  }
}

// ## Who may write
// A few of these functions are `inline`, so that the prover can follow them through the loops that
// load the example.

fn is_at_least(tx: saved_state.Tx, role: Role) -> Bool { tx.role >= role.rank() }

fn only_own_name(before: State, after: State, tx: saved_state.Tx) -> Bool {
  is_at_least(tx, :admin) or after.names.all_changes(before.names, (id, _, _) => id == tx.user_id)
}

fn only_engineers(before: State, after: State, tx: saved_state.Tx) -> Bool {
  after.terms.all_changes(before.terms, (_, _, _) => is_at_least(tx, :engineer))
    and after.outcomes.all_changes(before.outcomes, (_, _, _) => is_at_least(tx, :engineer))
}

// This is the harm that `only_own_cases` is there to prevent, said without any of its exceptions.
fn endings_are_kept(before: State, after: State, tx: saved_state.Tx) -> Bool {
  after.cases.all_changes(before.cases, (_, old_case, new_case) => {
    theirs = old_case else return true
    theirs.author_id == tx.user_id
      or (new_case?.details.script.expected == theirs.details.script.expected
        and new_case?.details.script.promises == theirs.details.script.promises)
  })
}

inline fn only_own_cases(before: State, after: State, tx: saved_state.Tx) -> Bool {
  after.cases.all_changes(before.cases, (_, old_case, new_case) => {
    is_own = (old_case?.author_id else tx.user_id) == tx.user_id
      and (new_case?.author_id else tx.user_id) == tx.user_id
    is_taken_over = tx.role == Role.support.rank()
      and old_case is some(orphan)
      and has_left(tx.members, orphan.author_id)
      and new_case == SavedCase { author_id: tx.user_id, details: orphan.details }
    (is_at_least(tx, :support) and is_own) or is_taken_over
  })
}

inline fn only_own_proposals(before: State, after: State, tx: saved_state.Tx) -> Bool {
  after.proposals.all_changes(before.proposals, (id, old_row, new_row) => {
    is_own = (old_row?.author_id else tx.user_id) == tx.user_id
      and (new_row?.author_id else tx.user_id) == tx.user_id
    is_withdrawn = new_row is none and after.history.has(id) == before.history.has(id)
    (is_at_least(tx, :engineer) and is_own) or (is_at_least(tx, :admin) and is_withdrawn)
  })
}

fn only_own_remarks(before: State, after: State, tx: saved_state.Tx) -> Bool {
  after.remarks.all_new_values(
    before.remarks,
    remark => remark.author_id,
    id => is_at_least(tx, :support) and id == tx.user_id,
  )
}

// ## What's kept on record

// Whether this change added an entry that says just this to the subject's discussion.
fn was_noted(before: State, after: State, subject_id: Text, content: RemarkContent) -> Bool {
  claim result == any key: (Text, Text) {
    key.0 == subject_id
      and before.remarks.row(key) is none
      and after.remarks.row(key)?.content == content
  }

  after.remarks.keys_in(:under(subject_id)).any(key => {
    not before.remarks.has(key) and after.remarks.get(key)?.content == content
  })
}

inline fn edits_are_noted(before: State, after: State) -> Bool {
  after.cases.all_changes(before.cases, (id, old_case, new_case) => {
    was = old_case?.details.script else return true
    now = new_case?.details.script else return true
    was == now or was_noted(before, after, id, :rewrite(was, now))
  })
}

inline fn takeovers_are_noted(before: State, after: State) -> Bool {
  after.cases.all_changes(before.cases, (id, old_case, new_case) => {
    was = old_case?.author_id else return true
    now = new_case?.author_id else return true
    was == now or was_noted(before, after, id, :takeover(was))
  })
}

fn new_remarks_are_true(before: State, after: State) -> Bool {
  after.remarks.all_changes(before.remarks, ((id, _), old_remark, new_remark) => {
    if old_remark is not none { return true }
    remark = new_remark else return true
    (old_case, new_case) = (before.cases.get(id), after.cases.get(id))
    match remark.content {
      :comment(_) => after.has_subject(id)
      :rewrite(was, now) =>
        was != now and old_case?.details.script == was and new_case?.details.script == now
      :takeover(from_id) => from_id != remark.author_id
        and old_case?.author_id == from_id
        and new_case?.author_id == remark.author_id
    }
  })
}

inline fn deletions_are_recorded(before: State, after: State) -> Bool {
  after.cases.all_changes(before.cases, (id, old_case, new_case) => {
    new_case is not none or after.deleted_cases.get(id)?.last == old_case
  })
}

inline fn withdrawals_are_recorded(before: State, after: State) -> Bool {
  after.proposals.all_changes(before.proposals, (id, old_row, new_row) => {
    is_saved = after.history.has(id) and not before.history.has(id)
    new_row is not none or is_saved or after.withdrawn_proposals.get(id)?.last == old_row
  })
}

// Whether this says just what the change removed, who made it, and when.
fn Record.tells_of<T: Equal>(self, removed: T?, tx: saved_state.Tx) -> Bool {
  removed == @last and @removed_by_id == tx.user_id and @removed_at == tx.now
}

fn records_are_true(before: State, after: State, tx: saved_state.Tx) -> Bool {
  of_cases = after.deleted_cases.all_changes(before.deleted_cases, (id, old_row, new_row) => {
    record = new_row else return false
    old_row is none and record.tells_of(before.cases.get(id), tx) and not after.cases.has(id)
  })

  of_cases
    and after.withdrawn_proposals.all_changes(
      before.withdrawn_proposals,
      (id, old_row, new_row) => {
        record = new_row else return false
        old_row is none
          and record.tells_of(before.proposals.get(id), tx)
          and not after.proposals.has(id)
      },
    )
}

fn records_are_closed(before: State, after: State) -> Bool {
  after.cases.all_changes(before.cases, (id, _, _) => not before.has_record(id))
    and after.proposals.all_changes(before.proposals, (id, _, _) => not before.has_record(id))
    and after.history.all_changes(before.history, (id, _, _) => not after.has_record(id))
    and after.remarks.all_changes(before.remarks, ((id, _), _, _) => not before.has_record(id))
}

fn remarks_stay(before: State, after: State) -> Bool {
  after.remarks.all_old_rows(before.remarks, _ => false)
}

fn history_only_grows(before: State, after: State, tx: saved_state.Tx) -> Bool {
  after.history.all_changes(before.history, (_, old_row, new_row) => {
    old_row is none and new_row?.author_id == tx.user_id
  })
}

fn changes_are_recorded(before: State, after: State) -> Bool {
  after.outcomes.all_changes(
    before.outcomes,
    (_, _, _) => after.history.size() > before.history.size(),
  )
}

// With the rules on either side of it, this covers every way of writing to the rules' table.
fn changes_were_shown(before: State, after: State) -> Bool {
  after.history.all_changes(before.history, (id, _, new_row) => {
    change = new_row else return true
    change.approval is some(given)
      and given.change_id == id
      and given.shown.value == change.impact.stakes()
  })
}

// This replays the cases once more, on the rules as they were really saved.
fn history_is_true(before: State, after: State) -> Bool {
  after.history.all_changes(before.history, (_, _, new_row) => {
    new_row?.impact.value == impact.of(before.book(), after.book(), after.cases_to_replay())
  })
}

// ## The glossary has every name that's used
// The checks are `inline`, so that the prover can tell what they show of the rows at a start.

spec fn State.has_every_term(self) -> Bool {
  (every id: Text {
    if @cases.row(id) is some(case) { @has_terms_of(case.details.script) }
  })
    and (every trigger: Trigger {
      if @stored_outcome(trigger) is some(outcome) { @has_terms_of_rule(trigger, outcome) }
    })
    and every id: Text {
      if @proposals.row(id) is some(proposal) {
        every trigger, outcome in proposal.edits { @has_terms_of_rule(trigger, outcome) }
      }
    }
}

pub proof fn new_state_has_every_term() { claim State {}.has_every_term() }

inline fn cases_have_terms(before: State, after: State) -> Bool {
  after.cases.all_new_values(
    before.cases,
    case => case.details.script,
    script => after.has_terms_of(script),
  )
}

inline fn rules_have_terms(before: State, after: State) -> Bool {
  after.outcomes.all_changes(before.outcomes, ((state, event), _, rule) => {
    after.has_terms_of_rule(Trigger { state, event }, rule?.outcome)
  })
}

inline fn proposals_have_terms(before: State, after: State) -> Bool {
  after.proposals.all_changes(before.proposals, (_, old_row, new_row) => {
    proposal = new_row else return true
    proposal.edits.all((trigger, outcome) => {
      is_unchanged = old_row is some(earlier) and earlier.edits.get(trigger) == some(outcome)
      is_unchanged or after.has_terms_of_rule(trigger, outcome)
    })
  })
}

// Without this, an engineer could take away the state that someone else's case expects.
fn used_terms_stay(before: State, after: State) -> Bool {
  after.terms.all_changes(before.terms, (name, old_term, new_term) => {
    old_term is none or old_term?.kind == new_term?.kind or after.use_of(name) is none
  })
}
