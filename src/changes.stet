// Reading changes to the rules. A change keeps its proposal's id when it's saved or withdrawn, so a
// link to one goes on working.
import server/backend { User }
import ../share/impact { Impact, Tally }
import ../share/rulebook { Edits, Trigger }
import ./proposals { Summary }
import ./state { colleague, Colleague, SavedChange, State }

pub data ListedChange {
  key id: Text,
  number: Int,
  title: Text,
  author: Text,
  saved_at: Moment,
  tally: Tally,
}

fn listed(db: State, id: Str, change: SavedChange) -> ListedChange {
  ListedChange {
    id,
    number: change.number,
    title: change.summary.title,
    author: db.name_of(change.author_id),
    saved_at: change.saved_at,
    tally: change.impact.tally(),
  }
}

// The newest comes first.
export query history(user: User, db: State) -> List<ListedChange> {
  db.saved_changes(colleague(user)).map(((id, change)) => listed(db, id, change))
}

pub data ListedWithdrawal {
  key id: Text,
  title: Text,
  author: Text,
  withdrawn_by: Text,
  withdrawn_at: Moment,
}

// The latest withdrawal comes first. With a trigger, it only lists the proposals for that rule.
export query withdrawn(user: User, db: State, trigger: Trigger?) -> List<ListedWithdrawal> {
  db.all_withdrawn_proposals(colleague(user)).filter_map(((id, record)) => {
    if trigger is some(wanted) and not record.last.edits.has(wanted) { return none }
    some(ListedWithdrawal {
      id,
      title: record.last.summary.title,
      author: db.name_of(record.last.author_id),
      withdrawn_by: db.name_of(record.removed_by_id),
      withdrawn_at: record.removed_at,
    })
  })
}

// `number` is none until the change is saved, and `at` is when it was proposed or else saved.
// `overtaken` has the edits that would do nothing, because another change has made them since.
pub data Review {
  id: Text,
  number: Int?,
  summary: Summary,
  author: Text,
  at: Moment,
  impact: Impact,
  overtaken: List<Trigger> = [],
  is_mine: Bool = false,
  may_withdraw: Bool = false,
}

// This has no replay, and nothing from today's rules, so it never changes.
pub data WithdrawnProposal {
  summary: Summary,
  author: Text,
  edits: Edits,
  withdrawn_by: Text,
  withdrawn_at: Moment,
}

// What a change's link leads to.
pub type FoundChange = replayed(Review) | withdrawn(WithdrawnProposal)

export query review(user: User, db: State, id: Text) -> FoundChange {
  caller = colleague(user)
  record = db.withdrawn_proposal(caller, id) else return :replayed(review_change(db, caller, id))
  :withdrawn(WithdrawnProposal {
    summary: record.last.summary,
    author: db.name_of(record.last.author_id),
    edits: record.last.edits,
    withdrawn_by: db.name_of(record.removed_by_id),
    withdrawn_at: record.removed_at,
  })
}

fn review_change(db: State, caller: Colleague, id: Str) -> Review {
  SavedChange { number, author_id, summary, saved_at, impact: found, approval: _ } =
    db.saved_change(caller, id) else return review_proposal(db, caller, id)
  Review { id, number, summary, author: db.name_of(author_id), at: saved_at, impact: found.value }
}

fn review_proposal(db: State, caller: Colleague, id: Str) -> Review {
  proposal = db.proposal(caller, id)
  found = db.impact_of(caller, proposal.edits)
  changed = Set.of(found.changes.map(change => change.trigger))
  Review {
    id,
    number: none,
    summary: proposal.summary,
    author: db.name_of(proposal.author_id),
    at: proposal.opened_at,
    impact: found,
    overtaken: proposal.edits.keys().filter(trigger => not changed.has(trigger)),
    is_mine: caller.may_decide(proposal),
    may_withdraw: caller.may_withdraw(proposal),
  }
}
