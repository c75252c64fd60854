// What the server saves. Rows are held in memory, and each change is synced to a log on disk before
// the reply is sent. access.stet says who may see and do what, writes.stet changes the rows, and
// safeguards.stet has the rules that every change has to follow.
part access
part safeguards
part writes

import calls { Seen }
import unicode
import server/backend { User }
import server/members
import server/saved_state
import server/store
import ../share/impact { Case, Impact, Stakes }
import ../share/replay { Script }
import ../share/rulebook { Edits, Outcome, Rulebook, Trigger }
import ../share/terms { Description, Glossary, Kind, Name, Note, Term }
import ./approval { Approval }
import ./roles { Role }

pub type UserName = Text
  where not it.is_blank() and it.char_count() <= 100, "Enter a name of up to 100 characters."

// `position` orders the terms of one kind.
pub data SavedTerm { kind: Kind, description: Description, position: Int }

pub data TermIndexes { spelling: store.Index<Text> }

pub TermIndexes is store.Indexes<Text, SavedTerm> {
  fn add_keys(edit self, name: Text, _term: SavedTerm) {
    @spelling.add_unique(unicode.name_key(name))
  }
}

pub data SavedRule { outcome: Outcome }

pub type Title = Text
  where not it.is_blank() and it.char_count() <= 120, "Enter a title of up to 120 characters."

// The parts of a case that its author writes.
pub data CaseDetails { title: Title, story: Note = "", script: Script }

pub data SavedCase { author_id: Text, details: CaseDetails }

// What a change to the rules is, and why it's wanted.
pub data Summary { title: Title, reason: Note = "" }

// Edits to the rules that haven't been saved yet.
pub data Proposal { author_id: Text, summary: Summary, edits: Edits = Map(), opened_at: Moment }

// A proposal that has been saved, with what it did to the cases as they were then.
pub data SavedChange {
  number: Int,
  author_id: Text,
  summary: Summary,
  saved_at: Moment,
  impact: Frozen<Impact>,      // so that listing the history doesn't copy every path
  approval: Approval? = none,  // none in the entries that were saved before approvals were kept
}

// What stays of a deleted case or a withdrawn proposal. `position` orders the records of one kind,
// since two may have the same time.
pub data Record<T> { last: T, removed_by_id: Text, removed_at: Moment, position: Int }

pub type Comment = Text
  where not it.is_blank() and it.char_count() <= 2_000, "Write a comment of up to 2,000 characters."

pub type RemarkContent =
  | comment(Comment)
  | rewrite(before: Script, after: Script)
  | takeover(from_id: Text)

// An entry in the discussion of a case or a change.
pub data Remark { author_id: Text, at: Moment, content: RemarkContent }

// The reference's tables are private, so other modules need a checked caller to reach them.
pub type State {
  // By user id. Show these to others, and not email addresses.
  pub names: store.Table<Text, UserName> = store.Table(),
  terms: store.Table<Text, SavedTerm, store.InMemory, TermIndexes> = store.Table(),  // by name
  outcomes: store.Table<(Text, Text), SavedRule> = store.Table(),  // by state and event
  cases: store.Table<Text, SavedCase> = store.Table(),  // by id
  proposals: store.Table<Text, Proposal> = store.Table(),  // by id
  history: store.Table<Text, SavedChange> = store.Table(),  // by the proposal's id
  remarks: store.Table<(Text, Text), Remark> = store.Table(),  // by subject and id

  // Records have tables of their own, so that nothing that replays, counts or edits can meet one.
  deleted_cases: store.Table<Text, Record<SavedCase>> = store.Table(),       // by the case's id
  withdrawn_proposals: store.Table<Text, Record<Proposal>> = store.Table(),  // by its id
}

pub State is store.Tables

pub const database = saved_state.Database<State>.new()

// Users sign in with an email address that they've shown is theirs. Their session is in a cookie.
pub const store_options: saved_state.Options = saved_state.Options {
  members: members.Options {
    token_transport: :cookie,
    names: :confirmed_emails,
    top_role: Role.admin.rank(),  // so that an admin who leaves can be removed by another
  },
}

pub fn State.name_of(self, user_id: Str) -> Text { @names.get(user_id) else "" }

fn State.has_term(self, kind: Kind, name: Str) -> Bool { @terms.get(name)?.kind == kind }

// The writes and the safeguards both call these two, so only their claims would notice a mistake.
fn State.has_terms_of(self, script: Script) -> Bool {
  claim result
    == (@terms.row(script.start)?.kind == :state
      and @terms.row(script.expected)?.kind == :state
      and every event in script.events { @terms.row(event)?.kind == :event }
      and every promise in script.promises { @terms.row(promise.action)?.kind == :action })

  @has_term(:state, script.start)
    and @has_term(:state, script.expected)
    and script.events.all(event => @has_term(:event, event))
    and script.promises.all(promise => @has_term(:action, promise.action))
}

fn State.has_terms_of_rule(self, trigger: Trigger, outcome: Outcome?) -> Bool {
  claim result
    == (@terms.row(trigger.state)?.kind == :state
      and @terms.row(trigger.event)?.kind == :event
      and (if outcome is some(wanted) {
        @terms.row(wanted.next)?.kind == :state
          and every action in wanted.actions { @terms.row(action)?.kind == :action }
      }))

  has_outcome = if outcome is some(known) {
    @has_term(:state, known.next) and known.actions.all(action => @has_term(:action, action))
  } else {
    true
  }

  @has_term(:state, trigger.state) and @has_term(:event, trigger.event) and has_outcome
}

fn mentions(trigger: Trigger, outcome: Outcome?, name: Str) -> Bool {
  trigger.state == name
    or trigger.event == name
    or (outcome is some(known) and (known.next == name or known.actions.has(name)))
}

spec fn State.is_named_by_case(self, name: Str) -> Bool {
  any id: Text {
    @cases.row(id)?.details.script is some(script)
      and (script.start == name
        or script.expected == name
        or any event in script.events { event == name }
        or any promise in script.promises { promise.action == name })
  }
}

spec fn is_named_in(edits: Edits, name: Str) -> Bool {
  any trigger, outcome in edits {
    trigger.state == name
      or trigger.event == name
      or outcome?.next == name
      or (outcome is some(wanted) and wanted.actions.has(name))
  }
}

spec fn State.is_named_by_rule(self, name: Str) -> Bool {
  any trigger: Trigger {
    @stored_outcome(trigger) is some(outcome)
      and (trigger.state == name
        or trigger.event == name
        or outcome.next == name
        or outcome.actions.has(name))
  }
}

spec fn State.is_named_by_proposal(self, name: Str) -> Bool {
  any id: Text {
    @proposals.row(id) is some(proposal) and is_named_in(proposal.edits, name)
  }
}

// Says what still needs this state, event or action, if anything does. A removal and its safeguard
// both call this, so only the claim would notice a use that it missed.
fn State.use_of(self, name: Str) -> Text? {
  claim (result is not none)
    == (@is_named_by_case(name) or @is_named_by_rule(name) or @is_named_by_proposal(name))

  for case in @cases.all().values() {
    Script { start, events, expected, promises } = case.details.script
    is_promised = promises.any(promise => promise.action == name)
    if start == name or expected == name or events.has(name) or is_promised {
      return "the case “{case.details.title}”"
    }
  }

  if @book().any((trigger, outcome) => mentions(trigger, outcome, name)) { return "a rule" }
  for proposal in @proposals.all().values() {
    if proposal.edits.any((trigger, outcome) => mentions(trigger, outcome, name)) {
      return "the proposal “{proposal.summary.title}”"
    }
  }

  none
}

// These say what's stored, for claims to compare the code with. No code can call them.
pub spec fn State.stored_cases(self) -> List<(Text, SavedCase)> { @cases.entries() }
pub spec fn State.stored_case(self, id: Text) -> SavedCase? { @cases.row(id) }
pub spec fn State.stored_deletion(self, id: Text) -> Record<SavedCase>? { @deleted_cases.row(id) }
pub spec fn State.stored_change(self, id: Text) -> SavedChange? { @history.row(id) }
pub spec fn State.stored_rules(self) -> Rulebook { @book() }

pub spec fn State.has_rules_and_history_of(self, other: State) -> Bool {
  identical(@outcomes, other.outcomes) and identical(@history, other.history)
}

pub spec fn State.stores_no_terms_or_history(self) -> Bool {
  @terms.size() == 0 and @history.size() == 0
}

spec fn State.stored_outcome(self, trigger: Trigger) -> Outcome? {
  @outcomes.row((trigger.state, trigger.event))?.outcome
}

// A save and its safeguard both call these two, so only their claims would notice a row left out.
fn State.book(self) -> Rulebook {
  claim every trigger: Trigger { identical(result.get(trigger), @stored_outcome(trigger)) }

  Map.of(
    @outcomes.all().to_list(),
    (((state, event), rule)) => (Trigger { state, event }, rule.outcome),
  )
}

fn State.cases_to_replay(self) -> List<Case> {
  spec stored = @cases.entries()
  claim result.size == stored.size and every i, case in result {
    case.id == stored[i].0
      and case.title == stored[i].1.details.title
      and case.script == stored[i].1.details.script
  }

  claim every id: Text {
    if @cases.row(id) is some(saved) {
      any case in result { case.id == id and case.script == saved.details.script }
    }
  }

  @cases.all().to_list().map(((id, case)) => Case {
    id,
    title: case.details.title,
    author: @name_of(case.author_id),
    script: case.details.script,
  })
}

fn State.has_record(self, id: Str) -> Bool {
  @deleted_cases.has(id) or @withdrawn_proposals.has(id)
}

// Whether this is a case, a proposal or a saved change, which can still be discussed.
fn State.has_subject(self, id: Str) -> Bool {
  claim result
    == (@cases.row(id) is not none
      or @proposals.row(id) is not none
      or @history.row(id) is not none)

  @cases.has(id) or @proposals.has(id) or @history.has(id)
}
