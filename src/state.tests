// These tests break each rule in safeguards.stet on purpose. The mutations never do, so nothing
// else would notice if a rule were weakened or removed.

fn term(kind: Kind) -> SavedTerm { SavedTerm { kind, description: Description {}, position: 1 } }

fn case_by(author_id: Str, expected: Str = "Active", event: Str = "Pays") -> SavedCase {
  script = Script { start: "Trial", events: [event], expected }
  SavedCase { author_id, details: CaseDetails { title: "Converts", script } }
}

fn promising(author_id: Str, action: Str, times: replay.Times) -> SavedCase {
  var case = case_by(author_id)
  case.details.script.promises = [replay.Promise { action, frequency: :exactly(times) }]
  case
}

fn proposal_by(author_id: Str) -> Proposal {
  Proposal { author_id, summary: Summary { title: "Start charging" }, opened_at: Moment.epoch() }
}

fn change_by(author_id: Str, found: Impact) -> SavedChange {
  summary = Summary { title: "Start charging" }
  SavedChange { number: 1, author_id, summary, saved_at: Moment.epoch(), impact: Frozen.of(found) }
}

fn remark_by(author_id: Str, text: Comment = "Why?") -> Remark {
  Remark { author_id, at: Moment.epoch(), content: :comment(text) }
}

fn note(edit db: State, author_id: Str, content: RemarkContent, subject_id: Str = "1") {
  db.remarks.put((subject_id, "b"), Remark { author_id, at: Moment.epoch(), content })
}

// What's noted when Sam's case goes from expecting one ending to expecting another.
fn rewrite(was: Str, now: Str) -> RemarkContent {
  :rewrite(case_by("sam", was).details.script, case_by("sam", now).details.script)
}

fn record_of<T: Copy>(last: T, removed_by_id: Str) -> Record<T> {
  Record { last, removed_by_id, removed_at: Moment.epoch(), position: 1 }
}

fn delete_sams_case(edit db: State, record: Record<SavedCase>) {
  db.cases.remove("1")
  db.deleted_cases.put("1", record)
}

fn withdraw_eves_proposal(edit db: State, record: Record<Proposal>) {
  db.proposals.remove("1")
  db.withdrawn_proposals.put("1", record)
}

// Sam has the only case and remark, and has deleted another case. Eve has the only proposal and the
// only saved change, and has withdrawn another proposal.
fn sample_state() -> State {
  var sample = State {}
  for name in ["Trial", "Active"] { sample.terms.insert(name, term(:state)) }
  sample.terms.insert("Pays", term(:event))
  sample.terms.insert("Refund", term(:action))
  sample.cases.insert("1", case_by("sam"))
  sample.deleted_cases.insert("deleted", record_of(case_by("sam"), "sam"))
  sample.proposals.insert("1", proposal_by("eve"))
  sample.withdrawn_proposals.insert("withdrawn", record_of(proposal_by("eve"), "eve"))
  sample.history.insert("0", change_by("eve", impact.of(Map(), Map(), [])))
  sample.remarks.insert(("1", "a"), remark_by("sam"))
  sample
}

// Returns the name of the rule that this edit breaks, or "" if it's allowed.
fn broken_rule(user_id: Str, role: Role, make_edit: fn(edit State)) -> Text {
  broken_rule_from(sample_state(), user_id, role, make_edit)
}

fn broken_rule_from(before: State, user_id: Str, role: Role, make_edit: fn(edit State)) -> Text {
  var after = copy before, tx = saved_state.fake_tx(user_id, Moment.epoch(), role.rank())
  make_edit(edit after)
  saved_state.run_rules(before, after, edit tx)
  if tx.broken_rule is some(error) { "{error.text()}" } else { "" }
}

test "only an admin sets someone else's name" {
  expect broken_rule("ann", :waiting, db => db.names.put("ann", "Ann")) == ""
  expect broken_rule("ada", :admin, db => db.names.put("ann", "Ann")) == ""
  expect broken_rule("eve", :engineer, db => db.names.put("ann", "Ann"))
    == "only an admin sets someone else's name"
}

test "only engineers change the glossary and the rules" {
  expect broken_rule("eve", :engineer, db => db.terms.put("Paused", term(:state))) == ""
  expect broken_rule("sam", :support, db => db.terms.put("Paused", term(:state)))
    == "only engineers change the glossary and the rules"
}

test "only its author writes or deletes a case" {
  rule = "only its author writes or deletes a case"
  expect broken_rule("sam", :support, db => {
    db.cases.put("1", case_by("sam", "Trial"))
    note(edit db, "sam", rewrite("Active", "Trial"))
  }) == ""

  record = record_of(case_by("sam"), "sam")
  expect broken_rule("sam", :support, db => delete_sams_case(edit db, record)) == ""
  expect broken_rule("sam", :waiting, db => db.cases.remove("1")) == rule

  role = each(Role.support, Role.engineer, Role.admin)
  expect broken_rule("bo", role, db => db.cases.put("2", case_by("bo"))) == ""
  expect broken_rule("bo", role, db => db.cases.put("2", case_by("sam"))) == rule
  expect broken_rule("bo", role, db => db.cases.put("1", case_by("sam", event: "Fails"))) == rule
}

test "someone else's case keeps its expected ending and its promises" {
  (rule, role) = (
    "someone else's case keeps its expected ending and its promises",
    each(Role.support, Role.engineer, Role.admin),
  )
  expect broken_rule("bo", role, db => db.cases.put("1", case_by("sam", "Trial"))) == rule
  expect broken_rule("bo", role, db => db.cases.put("1", case_by("bo", "Trial"))) == rule
  expect broken_rule("bo", role, db => db.cases.remove("1")) == rule
}

test "nobody adds, changes or removes a promise in someone else's case, even in a takeover" {
  (rule, role) = (
    "someone else's case keeps its expected ending and its promises",
    each(Role.support, Role.engineer, Role.admin),
  )

  author_id = each("sam", "bo")
  expect broken_rule("bo", role, db => db.cases.put("1", promising(author_id, "Refund", 1))) == rule
  var promised = sample_state()
  promised.cases.put("1", promising("sam", "Refund", 1))
  for case in [promising(author_id, "Refund", 2), case_by(author_id)] {
    expect broken_rule_from(promised, "bo", role, db => db.cases.put("1", case)) == rule
  }
}

test "a case's states, events and actions exist" {
  case = each(
    case_by("sam", "Paused"),
    case_by("sam", "Pays"),
    case_by("sam", event: "Trial"),
    promising("sam", "Late fee", 0),
    promising("sam", "Active", 0),
  )
  expect broken_rule("sam", :support, db => db.cases.put("2", case))
    == "a case's states, events and actions exist"
}

test "a proposal belongs to the engineer who made it" {
  rule = "a proposal belongs to the engineer who made it"
  record = record_of(proposal_by("eve"), "eve")
  expect broken_rule("eve", :engineer, db => withdraw_eves_proposal(edit db, record)) == ""
  expect broken_rule("sam", :support, db => db.proposals.put("2", proposal_by("sam"))) == rule
  expect broken_rule("ada", :admin, db => db.proposals.put("2", proposal_by("eve"))) == rule
  expect broken_rule("ada", :admin, db => db.proposals.put("1", proposal_by("ada"))) == rule
  (ians, adas) = (record_of(proposal_by("eve"), "ian"), record_of(proposal_by("eve"), "ada"))
  expect broken_rule("ian", :engineer, db => withdraw_eves_proposal(edit db, ians)) == rule
  expect broken_rule("ada", :admin, db => withdraw_eves_proposal(edit db, adas)) == ""
  expect broken_rule("ada", :admin, db => {
    db.proposals.remove("1")
    db.history.put("1", change_by("ada", impact.of(Map(), Map(), db.cases_to_replay())))
  }) == rule
}

fn approving(id: Str, found: Impact) -> Approval {
  approval.of(id, Seen.of(found.stakes()), found.stakes()) catch _ { panic("it's up to date") }
}

// Saves the rule that Sam's case needs, with a true record of that, which its author was shown.
fn start_charging(edit db: State, author_id: Str, next: Str = "Active") {
  before = db.book()
  db.outcomes.put(("Trial", "Pays"), SavedRule { outcome: Outcome { next } })
  found = impact.of(before, db.book(), db.cases_to_replay())
  db.history.put("2", SavedChange {
    ..change_by(author_id, found),
    approval: approving("2", found),
  })
}

test "no rule changes without an engineer, and a true record of what it did" {
  expect broken_rule("eve", :engineer, db => start_charging(edit db, "eve")) == ""
  expect broken_rule("sam", :support, db => start_charging(edit db, "sam"))
    == "only engineers change the glossary and the rules"
  expect broken_rule("eve", :engineer, db => start_charging(edit db, "eve", "Paused"))
    == "a rule's states, event and actions exist"
  expect broken_rule("eve", :engineer, db => {
    start_charging(edit db, "eve")
    db.history.remove("2")
  }) == "every change to the rules is in the history"

  expect broken_rule("eve", :engineer, db => {
    start_charging(edit db, "eve")
    _ = db.history.update("2", change => {
      change.impact.edit_value(it => it.differences.clear())
      change.approval = approving("2", change.impact.value)
    })
  }) == "the history says just what a change did to the rules and the cases"
}

test "no rule changes unless its engineer was shown the replay, however true its record is" {
  var charging = sample_state()
  start_charging(edit charging, "eve")

  // This breaks Sam's case, and uses none of the table operations that `save_proposal` does.
  expect broken_rule_from(charging, "eve", :engineer, db => {
    _ = db.outcomes.update(("Trial", "Pays"), rule => { rule.outcome.next = "Trial" })
    db.history.put(
      "3",
      change_by("eve", impact.of(charging.book(), db.book(), db.cases_to_replay())),
    )
  }) == "a change is only saved with the replay that its engineer was shown"
}

test "an approval is only good for its own change, and for all that the change does" {
  expect broken_rule("eve", :engineer, db => {
    start_charging(edit db, "eve")
    _ = db.history.update("2", change => {
      found = copy change.impact.value
      change.approval = each(
        approving("0", found),
        approving("2", Impact { ..found, differences: [] }),
        approving("2", Impact { ..found, changes: [] }),
      )
    })
  }) == "a change is only saved with the replay that its engineer was shown"
}

test "the history is never rewritten or forged" {
  rule = "the history is never rewritten or forged"
  expect broken_rule("eve", :engineer, db => db.history.remove("0")) == rule
  expect broken_rule("eve", :engineer, db => _ = db.history.update("0", it => { it.number = 7 }))
    == rule
  expect broken_rule("eve", :engineer, db => start_charging(edit db, "ada")) == rule
}

test "a discussion is a true record" {
  expect broken_rule("eve", :engineer, db => db.remarks.put(("1", "b"), remark_by("eve"))) == ""
  expect broken_rule("eve", :engineer, db => db.remarks.put(("1", "b"), remark_by("sam")))
    == "nobody comments in someone else's name"
  edited = each(case_by("sam", "Trial"), promising("sam", "Refund", 1))
  expect broken_rule("sam", :support, db => db.cases.put("1", edited))
    == "an edit to a case's script is noted in its discussion"

  rule = "a remark is never edited or removed"
  expect broken_rule("eve", :engineer, db => db.remarks.remove(("1", "a"))) == rule
  expect broken_rule("sam", :support, db => db.remarks.put(("1", "a"), remark_by("sam", "Yes")))
    == rule
}

test "an edit to a case needs a new note on that case, which says what the edit was" {
  (subject_id, content) = each(
    ("1", RemarkContent.comment("I changed it.")),
    ("1", rewrite("Trial", "Active")),
    ("1", rewrite("Trial", "Trial")),
    ("0", rewrite("Active", "Trial")),
  )

  expect broken_rule("sam", :support, db => {
    db.cases.put("1", case_by("sam", "Trial"))
    note(edit db, "sam", content, subject_id: subject_id)
  }) == "an edit to a case's script is noted in its discussion"
}

test "a remark is about something that exists, and only notes what happened" {
  rule = "a remark is about something that exists, and only notes what happened"
  expect broken_rule("sam", :support, db => note(edit db, "sam", :comment("Hi"), subject_id: "9"))
    == rule
  expect broken_rule("sam", :support, db => note(edit db, "sam", :takeover("sam"))) == rule
  content = each(
    rewrite("Active", "Active"),
    rewrite("Active", "Trial"),
    rewrite("Trial", "Active"),
    RemarkContent.takeover("sam"),
    RemarkContent.takeover("cy"),
  )
  expect broken_rule("bo", :support, db => note(edit db, "bo", content)) == rule
}

// A fake Tx has no accounts, so here Sam counts as having left. cases.tests has an author who
// hasn't.
test "only support takes over a case, and that changes nothing else about it" {
  rule = "only its author writes or deletes a case"
  expect broken_rule("bo", :support, db => {
    db.cases.put("1", case_by("bo"))
    note(edit db, "bo", :takeover("sam"))
  }) == ""

  expect broken_rule("bo", :support, db => db.cases.put("1", case_by("bo")))
    == "a takeover is noted in the case's discussion"
  expect broken_rule("bo", :support, db => db.cases.put("1", case_by("cy"))) == rule
  role = each(Role.waiting, Role.engineer, Role.admin)
  expect broken_rule("bo", role, db => db.cases.put("1", case_by("bo"))) == rule
}

test "a name that's in use stays in the glossary" {
  rule = "a name that's in use stays in the glossary"
  expect broken_rule("eve", :engineer, db => db.terms.remove(each("Trial", "Active", "Pays")))
    == rule
  expect broken_rule("eve", :engineer, db => db.terms.put("Active", term(:event))) == rule
}

test "a proposal's states, events and actions exist" {
  var proposal = proposal_by("eve")
  proposal.edits[Trigger { state: "Trial", event: "Pays" }] = each(
    Outcome { next: "Paused" },
    Outcome { next: "Active", actions: Set.of(["Refund", "Late fee"]) },
    Outcome { next: "Active", actions: Set.of(["Trial"]) },
  )
  expect broken_rule("eve", :engineer, db => db.proposals.put("1", proposal))
    == "a proposal's states, events and actions exist"
}

test "an action that a rule, a proposal or a case names stays in the glossary" {
  (outcome, trigger) = (
    Outcome { next: "Active", actions: Set.of(["Refund"]) },
    Trigger { state: "Trial", event: "Pays" },
  )
  var using = sample_state()
  expect broken_rule_from(using, "eve", :engineer, db => db.terms.remove("Refund")) == ""
  match each(0..3) {
    0 => using.outcomes.put(("Trial", "Pays"), SavedRule { outcome })
    1 => _ = using.proposals.update("1", proposal => { proposal.edits[trigger] = outcome })
    else => using.cases.put("1", promising("sam", "Refund", 0))
  }

  expect broken_rule_from(using, "eve", :engineer, db => db.terms.remove("Refund"))
    == "a name that's in use stays in the glossary"
}

test "a deleted case stays on record as it was, with its discussion" {
  (rule, record) = ("a deleted case stays on record", record_of(case_by("sam"), "sam"))
  expect broken_rule("sam", :support, db => db.cases.remove("1")) == rule
  altered = record_of(case_by("sam", "Trial"), "sam")
  expect broken_rule("sam", :support, db => delete_sams_case(edit db, altered)) == rule
  expect broken_rule("sam", :support, db => {
    delete_sams_case(edit db, record)
    db.remarks.remove(("1", "a"))
  }) == "a remark is never edited or removed"
}

test "a case's record is true, and never changes" {
  (rule, record) = ("a record is true, and never changes", record_of(case_by("sam"), "sam"))
  untrue = each(
    Record { ..record, removed_by_id: "bo" },
    Record { ..record, removed_at: Moment.epoch() + 1h },
  )

  expect broken_rule("sam", :support, db => delete_sams_case(edit db, untrue)) == rule
  expect broken_rule("sam", :support, db => db.deleted_cases.put(each("1", "9"), record)) == rule
  expect broken_rule("sam", :support, db => db.deleted_cases.put("deleted", untrue)) == rule
  expect broken_rule("sam", :admin, db => db.deleted_cases.remove("deleted")) == rule
}

test "a withdrawn proposal stays on record as it was, with its discussion" {
  (rule, record) =
    ("a proposal that isn't saved stays on record", record_of(proposal_by("eve"), "eve"))
  expect broken_rule("eve", :engineer, db => db.proposals.remove("1")) == rule
  altered = record_of(proposal_by("ian"), "eve")
  expect broken_rule("eve", :engineer, db => withdraw_eves_proposal(edit db, altered)) == rule
  expect broken_rule("eve", :engineer, db => {
    withdraw_eves_proposal(edit db, record)
    db.remarks.remove(("1", "a"))
  }) == "a remark is never edited or removed"
}

test "a proposal's record is true, and never changes" {
  (rule, record) = ("a record is true, and never changes", record_of(proposal_by("eve"), "eve"))
  untrue = each(
    Record { ..record, removed_by_id: "ada" },
    Record { ..record, removed_at: Moment.epoch() + 1h },
  )

  expect broken_rule("eve", :engineer, db => withdraw_eves_proposal(edit db, untrue)) == rule
  expect broken_rule("eve", :engineer, db => db.withdrawn_proposals.put(each("1", "9"), record))
    == rule
  expect broken_rule("eve", :engineer, db => db.withdrawn_proposals.put("withdrawn", untrue))
    == rule
  expect broken_rule("eve", :admin, db => db.withdrawn_proposals.remove("withdrawn")) == rule
}

test "a record isn't restored or discussed" {
  (rule, id) = ("a record isn't restored or discussed", each("deleted", "withdrawn"))
  expect broken_rule("sam", :support, db => db.cases.put(id, case_by("sam"))) == rule
  expect broken_rule("eve", :engineer, db => db.proposals.put(id, proposal_by("eve"))) == rule
  expect broken_rule("eve", :engineer, db => db.history.put(id, change_by("eve", db.replay(Map()))))
    == rule
  expect broken_rule("sam", :support, db => db.remarks.put((id, "b"), remark_by("sam"))) == rule
}
