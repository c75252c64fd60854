// Runs generated actions on the server and on a plain model of the spec, and compares what they
// show. The model calls nothing in share/, so a mistake there can't be in both.
import calls { Edit, ExportCall, Seen }
import server/scenarios { TestClient, kill, start }
import ../share/impact { Effect }
import ../share/replay { Promise, Totals, Verdict }
import ../share/rulebook { Outcome }
import ../share/terms { Description }
import ./acceptances
import ./cases { Details }
import ./changes
import ./discussions { Happening }
import ./glossary
import ./helpers {
  accepting, accepting_one, add_terms, case_of, details_of, engineer, expecting, promising,
  review_of, saving, support, when,
}
import ./main { play }
import ./proposals { Summary }
import ./rules

with scenarios

// With so few states and events, most changes affect some case.
const states: List<Text> = ["Trial", "Active", "Canceled"]
const events: List<Text> = ["Pays", "Fails"]
const action_names: List<Text> = ["Charge", "Remind"]

type Stage = Int where 0 <= it < 3
type Event = Int where 0 <= it < 2
type Story = (Event, Event?, Event?)
type Count = Int where 0 <= it <= 3
type Wish = any_number | one_or_more | just(Count)

// These have an item for each of the two actions.
type Wishes = [Wish; 2]
type Taken = [Bool; 2]

data PlainOutcome { next: Stage, taken: Taken = [false, false] }

type Person = sam | eve | ian
type Engineer = eve | ian

// An engineer reads the replay whenever they propose an edit, and again if a save is refused.
// Anything may happen between someone's ticking a change's new endings and their confirming them.
type Action =
  | add_case(Person, Stage, Story, Stage, Wishes)
  | expect_instead(Person, Stage)
  | promise_instead(Person, Wishes)
  | accept(Person)
  | tick_endings(Person, change: u8, unticked: Count?)
  | confirm_endings(Person)
  | delete_case(Person)
  | propose(Engineer, Stage, Event, PlainOutcome?)
  | save(Engineer)
  | withdraw(Engineer)
  | comment(Person, position: u8)
  | crash

type Actions = List<Action> where it.size <= 24

// ## The model

type Rules = Map<(Int, Int), PlainOutcome>
type PlainEdits = Map<(Int, Int), PlainOutcome?>

data PlainCase {
  id: Text,
  author: Person,
  start: Int,
  story: List<Int>,
  expected: Int,
  wishes: Wishes,
}

// The start, and then the state after each event that has a rule.
fn visited(known: Rules, case: PlainCase) -> List<Int> {
  var path: List<Int> = [case.start]
  for event in case.story {
    outcome = known.get((path[path.size - 1], event)) else return path
    path.push(outcome.next)
  }

  path
}

// The last state, and the event that has no rule there if the case stops.
type End = (Int, Int?)

fn end(known: Rules, case: PlainCase) -> End {
  path = visited(known, case)
  (path[path.size - 1], case.story.get(path.size - 1))
}

fn counted(known: Rules, case: PlainCase) -> List<Int> {
  path = visited(known, case)
  var counts: List<Int> = [0, 0]
  for step in 0..path.size - 1 {
    for i in 0..2 {
      if known[(path[step], case.story[step])].taken[i] { counts[i] += 1 }
    }
  }

  counts
}

fn is_granted(wish: Wish, count: Int) -> Bool {
  match wish {
    :any_number => true
    :one_or_more => count >= 1
    :just(wanted) => count == wanted
  }
}

fn verdict(known: Rules, case: PlainCase) -> Verdict {
  (state, missing) = end(known, case)
  is_kept = [0, 1].all(i => is_granted(case.wishes[i], counted(known, case)[i]))
  if missing is not none {
    :stops
  } else if state == case.expected and is_kept {
    :agrees
  } else {
    :disagrees
  }
}

data Affected {
  id: Text,
  expected: Int,
  wishes: Wishes,
  before: End,
  after: End,
  counts: (List<Int>, List<Int>),
  effect: Effect,
}

data Replay { changes: List<(Int, Int, PlainOutcome?, PlainOutcome?)>, affected: List<Affected> }

fn replay_of(before: Rules, after: Rules, saved: [PlainCase]) -> Replay {
  var found = Replay { changes: [], affected: [] }
  for state in 0..3 {
    for event in 0..2 {
      (was, now) = (before.get((state, event)), after.get((state, event)))
      if was != now { found.changes.push((state, event, was, now)) }
    }
  }

  for case in saved {
    counts = (counted(before, case), counted(after, case))
    if visited(before, case) == visited(after, case) and counts.0 == counts.1 { continue }
    (was, now) = (end(before, case), end(after, case))
    effect: Effect = match (verdict(before, case), verdict(after, case)) {
      (:agrees, :disagrees | :stops) => :broken
      (:disagrees | :stops, :agrees) => :repaired
      _ if was != now => :shifted
      _ if counts.0 != counts.1 => :recounted
      _ => :rerouted
    }

    found.affected.push(Affected {
      id: case.id,
      expected: case.expected,
      wishes: case.wishes,
      before: was,
      after: now,
      counts,
      effect,
    })
  }

  found
}

// `shown` is the replay that its author last read, and `call` is what their Save button would send.
data Draft { id: Text, edits: PlainEdits, shown: Replay, call: ExportCall<()> }

// The cases that someone has ticked, as they were shown, and what their button would send.
data Ticks { shown: List<(PlainCase, End, List<Int>)>, call: ExportCall<()> }

data Model {
  known: Rules = Map(),
  saved: List<PlainCase> = [],
  drafts: Map<Engineer, Draft> = Map(),
  history: List<(Text, Replay)> = [],
  ticks: Map<Person, Ticks> = Map(),
  deleted: List<PlainCase> = [],
  withdrawn: List<(Engineer, Draft)> = [],
  comments: Map<Text, List<Text>> = Map(),  // for everything that has ever had a discussion
}

fn Model.with_edits(self, edits: PlainEdits) -> Rules {
  var known = copy @known
  for trigger, wanted in edits {
    if wanted is some(next) { known[trigger] = next } else { _ = known.swap_remove(trigger) }
  }

  known
}

fn Model.replay(self, edits: PlainEdits) -> Replay { replay_of(@known, @with_edits(edits), @saved) }

fn Model.left_unsettled(self, change: Replay) -> List<PlainCase> {
  @saved.filter(case => {
    change.affected.any(it => it.id == case.id and it.effect is :broken)
      and verdict(@known, case) != :agrees
  })
}

fn Model.standing(self, case: PlainCase) -> (PlainCase, End, List<Int>) {
  (case, end(@known, case), counted(@known, case))
}

fn accepted(known: Rules, take case: PlainCase) -> PlainCase {
  case.expected = end(known, case).0
  for i, count in counted(known, case) {
    if not is_granted(case.wishes[i], count) { case.wishes[i] = :just(count) }
  }

  case
}

// ## The model's values in the server's words

fn real_outcome(plain: PlainOutcome) -> Outcome {
  taken = [0, 1].filter(i => plain.taken[i]).map(i => copy action_names[i])
  Outcome { next: states[plain.next], actions: Set.of(taken) }
}

fn real_totals(counts: [Int]) -> Totals {
  Map.of([0, 1].filter(i => counts[i] > 0), i => (copy action_names[i], counts[i]))
}

fn real_details(case: PlainCase) -> Details {
  promises = [0, 1].filter_map(i => match case.wishes[i] {
    :any_number => none
    :one_or_more => some(Promise { action: action_names[i], frequency: :at_least_once })
    :just(count) => some(Promise { action: action_names[i], frequency: :exactly(count) })
  })

  story = case.story.map(it => copy events[it])
  promising(case_of("A case", states[case.start], story, states[case.expected]), promises)
}

// ## Taking each action in both

fn Model.read_replay(edit self, who: Engineer, client: TestClient, id: Text, edits: PlainEdits) {
  @drafts[who] = Draft { id, edits, shown: @replay(edits), call: saving(client, id) }
}

fn Model.propose(
  edit self,
  who: Engineer,
  client: TestClient,
  state: Int,
  event: Int,
  next: PlainOutcome?,
) {
  var edits = copy @drafts.get(who)?.edits else Map()
  is_news = next != @known.get((state, event))
  if not is_news and not edits.has((state, event)) { return }
  if is_news { edits[(state, event)] = next } else { _ = edits.swap_remove((state, event)) }

  (trigger, outcome) = (when(states[state], events[event]), next.map(real_outcome))
  id = if @drafts.get(who) is some(draft) {
    client.send(Server.proposals.extend(draft.id, trigger, outcome))
    copy draft.id
  } else {
    client.send(Server.proposals.open(trigger, outcome, Summary { title: "A change" }))
  }

  _ = @comments.get_or_insert(id, [])
  @read_replay(who, client, id, edits)
}

fn Model.save(edit self, who: Engineer, client: TestClient) {
  draft = copy @drafts.get(who) else return
  found = @replay(draft.edits)
  if found != draft.shown {
    expect client.send(draft.call) fails e and e.code == "changed_elsewhere"
    @read_replay(who, client, draft.id, draft.edits)
  } else if found.changes.is_empty() {
    expect client.send(draft.call) fails e and e.message.contains("doesn't change any rule")
  } else {
    client.send(draft.call)
    @known = @with_edits(draft.edits)
    @history.push((draft.id, found))
    _ = @drafts.swap_remove(who)
  }
}

fn Model.comment(edit self, client: TestClient, position: Int) {
  id = copy @comments.keys()[position % @comments.size]
  is_closed = @deleted.any(case => case.id == id) or @withdrawn.any(((_, draft)) => draft.id == id)
  text = "Comment {@comments[id].size} on {id}"
  expect client.post_call(Server.discussions.comment(id, text)).status()
    == if is_closed { 404 } else { 200 }
  if not is_closed { @comments[id].push(text) }
}

fn Model.accept(edit self, who: Person, client: TestClient) {
  case = copy @saved.last() else return
  status = client.post_call(accepting_one(client, case.id)).status()
  (_, missing) = end(@known, case)
  expect status == if who != case.author { 403 } else if missing is not none { 400 } else { 200 }
  if status == 200 { @saved[@saved.size - 1] = accepted(@known, case) }
}

// `change` counts back from the latest.
fn Model.tick_endings(edit self, who: Person, client: TestClient, change: Int, unticked: Count?) {
  var ticked = @left_unsettled(@history.reversed()[change % @history.size].1)
    .filter(case => case.author == who and verdict(@known, case) is :disagrees)
  if unticked is some(position) and position < ticked.size { _ = ticked.remove(position) }
  call = accepting(client, ticked.map(case => case.id))
  @ticks[who] = Ticks { shown: ticked.map(case => @standing(case)), call }
}

fn Model.confirm_endings(edit self, who: Person, client: TestClient) {
  Ticks { shown, call } = copy @ticks.get(who) else return
  if not shown.all(seen => @saved.any(case => @standing(case) == seen)) {
    expect client.send(call) fails e and e.code == "changed_elsewhere"
    return
  }

  client.send(call)
  @saved = @saved.map(case => {
    if shown.any(seen => seen.0.id == case.id) { accepted(@known, case) } else { copy case }
  })
}

fn Model.act(edit self, clients: [TestClient], action: Action) {
  match action {
    :add_case(author, first, (one, two, three), expected, wishes) => {
      story = [some(one), two, three].filter_map(it => it.map(event => Int(event)))
      case = PlainCase { id: "", author, start: first, story, expected, wishes }
      id = clients[Int(author)].send(Server.cases.add(real_details(case)))
      @comments[id] = []
      @saved.push(PlainCase { ..case, id })
    }
    :expect_instead(who, expected) => if @saved.size > 0 {
      edit case = @saved[@saved.size - 1]
      client = clients[Int(who)]
      call = Server.cases.update(case.id, expecting(details_of(client, case.id), states[expected]))
      expect client.post_call(call).status() == if who == case.author { 200 } else { 403 }
      if who == case.author { case.expected = expected }
    }
    :promise_instead(who, wishes) => if @saved.size > 0 {
      edit case = @saved[@saved.size - 1]
      change = Edit.of(real_details(case), real_details(PlainCase { ..case, wishes }))
      expect clients[Int(who)].post_call(Server.cases.update(case.id, change)).status()
        == if who == case.author { 200 } else { 403 }
      if who == case.author { case.wishes = wishes }
    }
    :accept(who) => @accept(who, clients[Int(who)])
    :tick_endings(who, change, unticked) => @tick_endings(who, clients[Int(who)], change, unticked)
    :confirm_endings(who) => @confirm_endings(who, clients[Int(who)])
    :delete_case(who) => if @saved.first() is some(case) {
      (client, is_author) = (clients[Int(who)], who == case.author)
      call = Server.cases.delete(case.id, Seen.of(details_of(client, case.id)))
      expect client.post_call(call).status() == if is_author { 200 } else { 403 }
      if is_author { @deleted.push(@saved.remove(0)) }
    }
    :propose(who, state, event, next) => @propose(who, clients[1 + Int(who)], state, event, next)
    :save(who) => @save(who, clients[1 + Int(who)])
    :withdraw(who) => if @drafts.swap_remove(who) is some(draft) {
      client = clients[1 + Int(who)]
      client.send(Server.proposals.withdraw(draft.id))
      expect client.send(draft.call) fails e and e.kind is :not_found
      @withdrawn.push((who, draft))
    }
    :comment(who, position) => @comment(clients[Int(who)], position)
    :crash => {
      kill()
      start([])
    }
  }
}

// ## Comparing them

fn expect_replay(reader: TestClient, id: Str, wanted: Replay) {
  found = review_of(reader, id).impact
  expect found.differences.map(it => (it.case.id, it.effect, it.before.totals, it.after.totals))
    == wanted.affected.map(
      it => (it.id, it.effect, real_totals(it.counts.0), real_totals(it.counts.1))
    )
  expect Map.of(found.changes, it => (it.trigger, it.after)) == Map.of(
    wanted.changes,
    ((state, event, _, now)) => (when(states[state], events[event]), now.map(real_outcome)),
  )
}

fn Model.expect_same(self, reader: TestClient) {
  expect Map.of(reader.send(Server.rules.list()), it => (it.trigger, it.outcome)) == Map.of_pairs(
    @known.map(((state, event), next) => (when(states[state], events[event]), real_outcome(next)))
  )
  expect reader.send(Server.cases.list())
      .map(it => (it.id, it.details, it.verdict, it.trail.states, it.trail.totals))
    == @saved.map(
      case => (
        case.id,
        real_details(case),
        verdict(@known, case),
        visited(@known, case)[1..].map(it => copy states[it]),
        real_totals(counted(@known, case)),
      )
    )
  expect reader.send(Server.cases.count_unsettled())
    == @saved.count(case => verdict(@known, case) != :agrees)

  listed = reader.send(Server.proposals.list())
  expect listed.size == @drafts.size
  for _, draft in @drafts {
    wanted = @replay(draft.edits)
    expect_replay(reader, draft.id, wanted)
    expect listed.first_where(it => it.id == draft.id)?.effects
      == Map.of(wanted.affected, it => (it.id, it.effect))
  }

  expect reader.send(Server.changes.history()).reversed().map(it => it.id)
    == @history.map(it => it.0)
  for (id, wanted) in @history {
    expect_replay(reader, id, wanted)
    expect reader.send(Server.acceptances.left_unsettled(id)).map(it => (it.id, it.verdict))
      == @left_unsettled(wanted).map(case => (case.id, verdict(@known, case)))
  }
}

fn Model.expect_same_records(self, reader: TestClient) {
  expect reader.send(Server.cases.deleted()).reversed().map(it => (it.id, it.deleted_by))
    == @deleted.map(case => (case.id, Text(case.author.name)))
  for case in @deleted {
    expect reader.send(Server.cases.one(case.id)) is :deleted(record)
      and record.details == real_details(case)
  }

  expect reader.send(Server.changes.withdrawn(none)).reversed().map(it => (it.id, it.withdrawn_by))
    == @withdrawn.map(((who, draft)) => (draft.id, Text(who.name)))
  for (_, draft) in @withdrawn {
    wanted = draft.edits.map(((state, event), next) => {
      (when(states[state], events[event]), next.map(real_outcome))
    })

    expect reader.send(Server.changes.review(draft.id)) is :withdrawn(record)
      and record.edits == Map.of_pairs(wanted)
  }

  for id, wanted in @comments {
    if wanted.is_empty() { continue }
    said = reader.send(Server.discussions.thread(id)).map(it => it.happening)
    expect said.filter(it => it is :commented(_)) == wanted.map(text => Happening.commented(text))
  }
}

// This leaves two cases that agree, and an open proposal of each engineer's that affects both.
const opening: List<Action> = [
  :propose(:eve, 0, 0, PlainOutcome { next: 1, taken: [true, false] }),
  :propose(:eve, 1, 0, PlainOutcome { next: 1, taken: [true, false] }),
  :propose(:eve, 1, 1, PlainOutcome { next: 2, taken: [false, true] }),
  :save(:eve),
  :add_case(:sam, 0, (0, 1, none), 2, [:any_number, :any_number]),
  :add_case(:sam, 0, (0, 0, 1), 2, [:just(2), :one_or_more]),
  :propose(:eve, 1, 1, PlainOutcome { next: 1 }),
  :propose(:ian, 0, 0, PlainOutcome { next: 0, taken: [true, false] }),
]

// Eve's save breaks both of those cases, and Sam is about to accept their new endings.
const breaking: List<Action> = [:save(:eve), :tick_endings(:sam, 0, none)]

const closing: List<Action> = [
  :confirm_endings(:sam), :save(:eve), :save(:ian), :tick_endings(:sam, 0, none),
  :confirm_endings(:sam),
]

test "the server agrees with a plain model of the rules and cases" (
  actions: Actions,
  begins_broken: Bool,
) {
  set_time_limit(5m)
  play(() => {
    clients = [support("sam"), engineer("eve"), engineer("ian")]
    add_terms(clients[1])
    for name in action_names {
      clients[1].send(Server.glossary.add(:action, name, Description {}))
    }

    var model = Model {}
    for action in opening { model.act(clients, action) }
    if begins_broken {
      for action in breaking { model.act(clients, action) }
    }

    for action in actions + closing {
      model.act(clients, action)
      model.expect_same(clients[0])
      model.expect_same_records(clients[0])
    }
  })
}
