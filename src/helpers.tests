// Every helper that more than one file of tests uses, apart from `play`, which needs `main` and so
// is in main.tests. Any other is in the file that uses it.
//
// `Server.FILE.NAME(…)` makes the call that the page would. A client's `send` sends it and returns
// the result, or fails as it would on the page. `post_call` returns the whole reply.
import calls { Edit, ExportCall, Seen }
import test_tabs { BrowserTab, css }
import server/scenarios {
  Checkpoint, Reply, TestClient, anonymous, as_user, becomes_true, checkpoint, last_as_reply,
}
import ../share/impact { Effect }
import ../share/joining { anyone_may_join }
import ../share/replay { Frequency, Promise, Promises, Script }
import ../share/rulebook { Outcome, Trigger }
import ../share/standing { Standing }
import ../share/terms { Description }
import ./acceptances
import ./account
import ./cases { Details, ShownCase }
import ./changes { Review }
import ./discussions { Happening }
import ./example
import ./glossary
import ./people
import ./proposals { Summary }
import ./reset
import ./roles { Role }
import ./rules

// ## People

// The settings in `play` add an admin, who is `signed_in("admin")`.
pub fn signed_in(name: Str) -> TestClient {
  signing_in = Server.account.sign_in("{name}@example.com", "a-password")
  as_user(name).with_login(anonymous().post_call(signing_in))
}

// Returns someone whom the admin has invited, and their account's id.
pub fn invited(name: Str, role: Role = :support) -> (TestClient, Text) {
  (admin, since) = (signed_in("admin"), checkpoint())
  admin.send(Server.people.invite(name, "{name}@example.com", role))
  anonymous().send(Server.reset.set_password(mailed_code(name, since), "a-password"))
  (signed_in(name), id_of(admin, name))
}

pub fn support(name: Str) -> TestClient { invited(name, :support).0 }
pub fn engineer(name: Str) -> TestClient { invited(name, :engineer).0 }

pub fn id_of(staff: TestClient, name: Str) -> Text {
  everyone = staff.send(Server.people.list())
  copy (everyone.first_where(it => it.email == "{name}@example.com") else panic("not listed")).id
}

// Someone who has made an account, and is waiting to be let in.
pub fn joined(name: Str) -> TestClient {
  if not anyone_may_join { return invited(name).0 }
  since = checkpoint()
  _ = post_join(name, none)
  as_user(name).with_login(post_join(name, mailed_code(name, since)))
}

pub fn post_join(name: Str, code: Text?) -> Reply {
  anonymous().post_call(Server.account.join(name, "{name}@example.com", "a-password", code))
}

// Returns the code in the newest mail to them, which starts with that or with a link that ends in
// it.
pub fn mailed_code(name: Str, since: Checkpoint) -> Text {
  to_them: Text = "MAIL {name.lower_ascii()}@example.com"
  expect becomes_true(20s, () => not since.outgoing_calls(to_them).is_empty())
  line = copy last_as_reply(since.outgoing_calls(to_them)).body.lines()[0]
  Text(line.cut('#').1 else line)
}

// ## Cases

pub fn case_of(title: Str, start: Str, events: List<Text>, expected: Str) -> Details {
  Details { title, script: Script { start, events, expected } }
}

pub fn promise(action: Str, frequency: Frequency) -> Promise { Promise { action, frequency } }

pub fn promising(take details: Details, promises: Promises) -> Details {
  details.script.promises = promises
  details
}

// An edit that changes only the expected ending.
pub fn expecting(details: Details, expected: Str) -> Edit<Details> {
  Edit.of(details, Details { ..details, script: Script { ..details.script, expected } })
}

pub fn saved_case(reader: TestClient, id: Str) -> ShownCase {
  :saved(case) = reader.send(Server.cases.one(id)) else panic("it has been deleted")
  case
}

pub fn details_of(reader: TestClient, id: Str) -> Details { saved_case(reader, id).details }

pub fn rewrite(author: TestClient, id: Str, details: Details) {
  _ = author.send(Server.cases.update(id, Edit.of(details_of(author, id), details)))
}

fn standing_of(reader: TestClient, id: Str) -> Standing {
  ShownCase { details, trail, .. } = saved_case(reader, id)
  Standing.of(details.script, trail)
}

// The call that accepts a case's ending, from a page that's drawn now.
pub fn accepting_one(reader: TestClient, id: Str) -> ExportCall<()> {
  Server.cases.accept_ending(id, Seen.of(standing_of(reader, id)))
}

// The call that accepts these cases, from a list that's drawn now.
pub fn accepting(reader: TestClient, ids: [Text]) -> ExportCall<()> {
  Server.acceptances.accept(Seen.of(Map.of(ids, id => (copy id, standing_of(reader, id)))))
}

// The edits that a case's discussion notes.
pub fn notes_on(reader: TestClient, id: Str) -> List<Happening> {
  reader.send(Server.discussions.thread(id))
    .map(it => it.happening)
    .filter(it => it is :rewrote(_, _))
}

// ## Changes to the rules

pub fn when(state: Str, event: Str) -> Trigger { Trigger { state, event } }

// Today's outcome for a rule, with these actions in place of its own.
pub fn with_actions(reader: TestClient, state: Str, event: Str, actions: [Text]) -> Outcome {
  today = reader.send(Server.rules.one(when(state, event))).outcome else panic("there's no rule")
  Outcome { ..today, actions: Set.of(actions) }
}

// What a test wants of a rule. `to` is a next state with no note or actions, and `actions` changes
// only those.
pub type Wanted = to(Text) | actions(List<Text>) | outcome(Outcome) | no_rule

// Opens a proposal for one rule, and returns its id. With no title, it gets one such as
// "Active, Fails: Canceled".
pub fn propose(
  author: TestClient,
  state: Str,
  event: Str,
  wanted: Wanted,
  title: Text? = none,
) -> Text {
  outcome: Outcome? = match wanted {
    :to(next) => Outcome { next }
    :actions(actions) => with_actions(author, state, event, actions)
    :outcome(whole) => copy whole
    :no_rule => none
  }

  summary = Summary { title: title else "{state}, {event}: {outcome?.next else "No rule"}" }
  author.send(Server.proposals.open(when(state, event), outcome, summary))
}

pub fn review_of(reader: TestClient, id: Str) -> Review {
  :replayed(found) = reader.send(Server.changes.review(id)) else panic("it has been withdrawn")
  found
}

pub fn effects(reader: TestClient, id: Str) -> List<(Text, Effect)> {
  review_of(reader, id).impact.differences.map(it => (it.case.title, it.effect))
}

// The call that saves a proposal, from a screen that's drawn now.
pub fn saving(reader: TestClient, id: Str) -> ExportCall<()> {
  Server.proposals.save(id, Seen.of(review_of(reader, id).impact.stakes()))
}

// Proposes a change to one rule, and saves it.
pub fn set_rule(author: TestClient, state: Str, event: Str, wanted: Wanted) {
  author.send(saving(author, propose(author, state, event, wanted)))
}

// ## A small reference to start from

// Adds the states and events that most scenes use.
pub fn add_terms(author: TestClient) {
  for name in ["Trial", "Active", "Past due", "Canceled"] {
    author.send(Server.glossary.add(:state, name, Description {}))
  }

  for name in ["Pays", "Fails", "Cancels"] {
    author.send(Server.glossary.add(:event, name, Description {}))
  }
}

// A failed payment makes an active subscription past due, and Sam has a case that says so. This
// returns Sam, Eve the engineer and the case's id.
pub fn one_rule_and_case() -> (TestClient, TestClient, Text) {
  (sam, eve) = (support("sam"), engineer("eve"))
  add_terms(eve)
  set_rule(eve, "Active", "Fails", :to("Past due"))
  id = sam.send(Server.cases.add(case_of("Lapses", "Active", ["Fails"], "Past due")))
  (sam, eve, id)
}

// ## The example, and cases in its words

// Loads the example, and returns the admin, who is the author of its cases.
pub fn with_example() -> TestClient {
  admin = signed_in("admin")
  admin.send(Server.example.load())
  admin
}

pub fn late_payer(frequency: Frequency = :at_least_once) -> Details {
  promising(case_of("Late payer", "Canceled", ["Payment succeeds"], "Canceled"), [
    promise("Refund", frequency),
  ])
}

pub fn two_failures() -> Details {
  promising(case_of("Two failures", "Active", ["Payment fails", "Payment fails"], "Past due"), [
    promise("Refund", :exactly(0)), promise("Send reminder", :exactly(1)),
  ])
}

pub fn gives_up() -> Details {
  case_of("Gives up", "Past due", ["Customer cancels"], "Canceled")
}

pub fn fails_then_cancels() -> Details {
  promising(
    case_of("Fails, then cancels", "Active", ["Payment fails", "Customer cancels"], "Canceled"),
    [promise("Send reminder", :exactly(1)), promise("Take payment", :exactly(0))],
  )
}

pub fn five_cases() -> List<Details> {
  [
    gives_up(),
    fails_then_cancels(),
    promising(
      case_of(
        "Cancels, then pays",
        "Past due",
        ["Customer cancels", "Payment succeeds"],
        "Canceled",
      ),
      [promise("Refund", :at_least_once)],
    ),
    case_of("Cancels and waits", "Past due", ["Customer cancels", "Period ends"], "Canceled"),
    case_of("Cancels by mistake", "Past due", ["Customer cancels"], "Active"),
  ]
}

pub fn with_reminder(next: Str) -> Wanted {
  :outcome(Outcome { next, actions: Set.of(["Send reminder"]) })
}

// Saves that canceling in Past due leads to this state, and returns the change's id.
pub fn save_canceling(eve: TestClient, next: Str) -> Text {
  id = propose(eve, "Past due", "Customer cancels", with_reminder(next))
  eve.send(saving(eve, id))
  id
}

// The example, with five cases of Sam's. Eve's change has broken the first three.
pub data Aftermath { sam: TestClient, eve: TestClient, case_ids: List<Text>, change_id: Text }

pub fn aftermath() -> Aftermath {
  (_, sam, eve) = (with_example(), support("sam"), engineer("eve"))
  case_ids = five_cases().map(details => sam.send(Server.cases.add(details)))
  change_id = save_canceling(eve, "Leaving")
  Aftermath { sam, eve, case_ids, change_id }
}

// ## The page

pub const late_payment_address = "/rules/one?state=Canceled&event=Payment%20succeeds"
pub const retries_address = "/rules/one?state=Past%20due&event=Retries%20run%20out"

pub fn sign_in_by_form(tab: BrowserTab, name: Str, password: Str) {
  tab.type("Email", "{name}@example.com")
  tab.type("Password", password)
  tab.click("Sign in")
}

pub fn write_case(tab: BrowserTab, title: Str, start: Str, events: [Str], expected: Str) {
  tab.type("Title", title)
  tab.type("Starts in", start)
  for event in events { tab.click("Add {event}") }
  tab.type("We tell them it ends in", expected)
}

// A replay's counts: Broken, Repaired, Still unsettled, Different actions and New path.
pub fn counts(tab: BrowserTab) -> List<Text> { tab.texts(css(".impact .stats dt + dd")) }

// The overview's counts of the cases that agree, disagree and stop early, and of the rules.
pub fn figures(tab: BrowserTab) -> List<Text> { tab.texts(css(".stats dd")) }

// The path that's drawn, in words.
pub fn route(tab: BrowserTab) -> Text { tab.attribute(css(".chart"), "aria-label") else "" }
