// The rules as they are today. proposals.stet is the only way to change them.
import server/backend { User }
import ../share/rulebook { Outcome, Rule, Trigger }
import ./roles { Role }
import ./state { colleague, State }

export query list(user: User, db: State) -> List<Rule> {
  // The page walks a case that's being typed through these.
  claim succeeds == (user.role >= Role.support.rank())
  claim if succeeds {
    result.size == db.stored_rules().size
      and every trigger, outcome in db.stored_rules() { result.has(Rule { trigger, outcome }) }
  }

  db.rulebook(colleague(user)).map((trigger, outcome) => Rule { trigger, outcome })
}

// An outcome that a change gave to a rule.
pub data PastOutcome {
  key change_id: Text,
  title: Text,
  author: Text,
  saved_at: Moment,
  outcome: Outcome?,
}

// `past` has the newest first.
pub data ShownRule { outcome: Outcome?, past: List<PastOutcome> }

export query one(user: User, db: State, trigger: Trigger) -> ShownRule {
  caller = colleague(user)
  outcome = db.outcome(caller, trigger)
  past = db.saved_changes(caller).filter_map(((change_id, saved)) => {
    change = try saved.impact.changes.first_where(it => it.trigger == trigger)
    author = db.name_of(saved.author_id)
    some(PastOutcome {
      change_id,
      title: saved.summary.title,
      author,
      saved_at: saved.saved_at,
      outcome: change.after,
    })
  })

  ShownRule { outcome, past }
}
