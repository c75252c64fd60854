// Proves that someone who hasn't been let in learns nothing about the reference, even from a
// refusal. Nothing calls this code. main.stet imports it so that it's proved.
import calls { CallError, Edit, Seen }
import server/backend { Tx, User }
import ../share/impact { Stakes }
import ../share/rulebook { Outcome, Trigger }
import ../share/standing { Standing }
import ../share/terms { Description, Kind, Name }
import ./acceptances { Ticked }
import ./account
import ./cases { Details }
import ./changes
import ./discussions { Comment }
import ./example
import ./glossary
import ./proposals { Summary }
import ./roles { Role }
import ./rules
import ./state { colleague, State }

// Every export that's handed the reference, with its arguments. Add a case for each new one.
// `cases.may_take_over` reads the store itself, so it's only tested.
pub type Call =
  | me
  | list_cases
  | count_unsettled
  | one_case(id: Text)
  | list_deleted
  | case_to_edit(id: Text)
  | add_case(Details)
  | update_case(id: Text, change: Edit<Details>)
  | accept_ending(id: Text, seen: Seen<Standing>)
  | take_over(id: Text)
  | delete_case(id: Text, seen: Seen<Details>)
  | left_unsettled(change_id: Text)
  | accept_endings(seen: Seen<Ticked>)
  | history
  | list_withdrawn(trigger: Trigger?)
  | review(id: Text)
  | thread(id: Text)
  | comment(id: Text, text: Comment)
  | load_example
  | list_terms
  | add_term(kind: Kind, name: Name, description: Description)
  | describe_term(name: Text, change: Edit<Description>)
  | move_term(name: Text, before: Text?)
  | remove_term(name: Text)
  | list_proposals
  | try_out(id: Text?, trigger: Trigger, outcome: Outcome?)
  | open(trigger: Trigger, outcome: Outcome?, summary: Summary)
  | extend(id: Text, trigger: Trigger, outcome: Outcome?)
  | take_back(id: Text, trigger: Trigger)
  | reword(id: Text, change: Edit<Summary>)
  | withdraw(id: Text)
  | save(id: Text, seen: Seen<Stakes>)
  | list_rules
  | one_rule(Trigger)

fn make(call: Call, user: User, edit db: State, edit tx: Tx) {
  match call {
    :me => _ = account.me(user, db)
    :list_cases => _ = cases.list(user, db)
    :count_unsettled => _ = cases.count_unsettled(user, db)
    :one_case(id) => _ = cases.one(user, db, id)
    :list_deleted => _ = cases.deleted(user, db)
    :case_to_edit(id) => _ = cases.to_edit(user, db, id)
    :add_case(details) => _ = cases.add(user, edit db, edit tx, details)
    :update_case(id, change) => _ = cases.update(user, edit db, edit tx, id, change)
    :accept_ending(id, seen) => cases.accept_ending(user, edit db, edit tx, id, seen)
    :take_over(id) => cases.take_over(user, edit db, edit tx, id)
    :delete_case(id, seen) => cases.delete(user, edit db, edit tx, id, seen)
    :left_unsettled(change_id) => _ = acceptances.left_unsettled(user, db, change_id)
    :accept_endings(seen) => acceptances.accept(user, edit db, edit tx, seen)
    :history => _ = changes.history(user, db)
    :list_withdrawn(trigger) => _ = changes.withdrawn(user, db, trigger)
    :review(id) => _ = changes.review(user, db, id)
    :thread(id) => _ = discussions.thread(user, db, id)
    :comment(id, text) => discussions.comment(user, edit db, edit tx, id, text)
    :load_example => example.load(user, edit db, edit tx)
    :list_terms => _ = glossary.list(user, db)
    :add_term(kind, name, description) => glossary.add(user, edit db, kind, name, description)
    :describe_term(name, change) => _ = glossary.describe(user, edit db, name, change)
    :move_term(name, before) => glossary.move(user, edit db, name, before)
    :remove_term(name) => glossary.remove(user, edit db, name)
    :list_proposals => _ = proposals.list(user, db)
    :try_out(id, trigger, outcome) => _ = proposals.try_out(user, db, id, trigger, outcome)
    :open(trigger, outcome, summary) =>
      _ = proposals.open(user, edit db, edit tx, trigger, outcome, summary)
    :extend(id, trigger, outcome) => proposals.extend(user, edit db, id, trigger, outcome)
    :take_back(id, trigger) => proposals.take_back(user, edit db, id, trigger)
    :reword(id, change) => _ = proposals.reword(user, edit db, id, change)
    :withdraw(id) => proposals.withdraw(user, edit db, edit tx, id)
    :save(id, seen) => proposals.save(user, edit db, edit tx, id, seen)
    :list_rules => _ = rules.list(user, db)
    :one_rule(trigger) => _ = rules.one(user, db, trigger)
  }
}

// Whatever is stored, each call gets the refusal that `colleague` gives, and that is handed nothing
// that's stored.
pub fn newcomer_learns_nothing(
  call: Call,
  user: User,
  edit db: State,
  edit tx: Tx,
) -> ProofOnly<Bool> fails nothing {
  claim result

  if user.role >= Role.support.rank() { return proof_only(true) }
  _ = colleague(user) catch turned_away {
    make(call, user, edit db, edit tx) catch refusal {
      return proof_only(refusal is CallError(given) and identical(given, turned_away))
    }

    return proof_only(false)
  }

  proof_only(false)
}
