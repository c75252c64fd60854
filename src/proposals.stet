// Changes to the rules that haven't been saved yet. Whenever one is read, every case is replayed,
// so what it shows is true of the rules and cases as they are now.
import calls { Edit, Seen }
import server/backend { Tx, User }
import ../share/impact { Effect, Impact, Stakes, Tally }
import ../share/rulebook { Edits, Outcome, RuleChange, Trigger }
import ./state { colleague, State }

pub type Summary = state.Summary
pub type Title = state.Title

pub data ListedProposal {
  key id: Text,
  title: Text,
  author: Text,
  opened_at: Moment,
  changes: List<RuleChange>,
  tally: Tally,
  effects: Map<Text, Effect>,  // by case id
  is_mine: Bool,
}

// The newest comes first.
export query list(user: User, db: State) -> List<ListedProposal> {
  caller = colleague(user)
  db.all_proposals(caller).reversed().map(((id, proposal)) => {
    found = db.impact_of(caller, proposal.edits)
    ListedProposal {
      id,
      title: proposal.summary.title,
      author: db.name_of(proposal.author_id),
      opened_at: proposal.opened_at,
      changes: found.changes,
      tally: found.tally(),
      effects: Map.of(found.differences, it => (it.case.id, it.effect)),
      is_mine: caller.may_decide(proposal),
    }
  })
}

// What would happen if a rule had this outcome, along with a proposal's other edits if one is
// given. Nothing is saved.
export query try_out(
  user: User,
  db: State,
  proposal_id: Text?,
  trigger: Trigger,
  outcome: Outcome?,
) -> Impact {
  caller = colleague(user)
  var edits: Edits = if proposal_id is some(id) { db.proposal(caller, id).edits } else { Map() }
  edits[trigger] = outcome
  db.impact_of(caller, edits)
}

// Starts a proposal with its first edit, and returns its id. No outcome means removing the rule.
export mutation open(
  user: User,
  edit db: State,
  edit tx: Tx,
  trigger: Trigger,
  outcome: Outcome?,
  summary: Summary,
) -> Text {
  (engineer, id) = (colleague(user).as_engineer(), tx.new_id())
  db.open_proposal(engineer, id, summary, tx.now)
  db.propose(engineer, id, trigger, outcome)
  id
}

export mutation extend(user: User, edit db: State, id: Text, trigger: Trigger, outcome: Outcome?) {
  db.propose(colleague(user).as_engineer(), id, trigger, outcome)
}

export mutation take_back(user: User, edit db: State, id: Text, trigger: Trigger) {
  db.take_back(colleague(user).as_engineer(), id, trigger)
}

export mutation reword(user: User, edit db: State, id: Text, change: Edit<Summary>) -> Summary {
  engineer = colleague(user).as_engineer()
  summary = change.over(db.own_proposal(engineer, id).summary)
  db.reword_proposal(engineer, id, summary)
  summary
}

export mutation withdraw(user: User, edit db: State, edit tx: Tx, id: Text) {
  db.withdraw_proposal(colleague(user), id, tx.now)
}

export mutation save(user: User, edit db: State, edit tx: Tx, id: Text, seen: Seen<Stakes>) {
  db.save_proposal(colleague(user).as_engineer(), id, seen, tx.now)
}
