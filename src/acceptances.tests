import calls { Edit, Seen }
import server/scenarios { TestClient }
import ../share/replay { Verdict }
import ../share/rulebook { Outcome }
import ./cases { case_of, Details, details_of, expecting }
import ./changes { saving, set_rule }
import ./example { with_example }
import ./main { play }
import ./people { engineer, support }
import ./promises { promise, promising }
import ./proposals { effects, Summary, when }

with scenarios

pub fn gives_up() -> Details {
  case_of("Gives up", "Past due", ["Customer cancels"], "Canceled")
}

pub fn fails_then_cancels() -> Details {
  promising(
    case_of("Fails, then cancels", "Active", ["Payment fails", "Customer cancels"], "Canceled"),
    [promise("Send reminder", :exactly(1)), promise("Take payment", :exactly(0))],
  )
}

fn five_cases() -> List<Details> {
  [
    gives_up(),
    fails_then_cancels(),
    promising(
      case_of(
        "Cancels, then pays",
        "Past due",
        ["Customer cancels", "Payment succeeds"],
        "Canceled",
      ),
      [promise("Refund", :at_least_once)],
    ),
    case_of("Cancels and waits", "Past due", ["Customer cancels", "Period ends"], "Canceled"),
    case_of("Cancels by mistake", "Past due", ["Customer cancels"], "Active"),
  ]
}

// Proposes that canceling in Past due leads to this state, with a reminder.
pub fn propose_canceling(eve: TestClient, next: Str) -> Text {
  outcome = Outcome { next, actions: Set.of(["Send reminder"]) }
  trigger = when("Past due", "Customer cancels")
  eve.send(Server.proposals.open(trigger, outcome, Summary { title: "Cancel to {next}" }))
}

pub fn save_canceling(eve: TestClient, next: Str) -> Text {
  id = propose_canceling(eve, next)
  eve.send(saving(eve, id))
  id
}

// The example, with five cases of Sam's. Eve's change has broken the first three.
pub data Aftermath { sam: TestClient, eve: TestClient, case_ids: List<Text>, change_id: Text }

pub fn aftermath() -> Aftermath {
  (_, sam, eve) = (with_example(), support("sam"), engineer("eve"))
  case_ids = five_cases().map(details => sam.send(Server.cases.add(details)))
  change_id = save_canceling(eve, "Leaving")
  Aftermath { sam, eve, case_ids, change_id }
}

fn left_by(reader: TestClient, change_id: Str) -> List<(Text, Verdict)> {
  reader.send(Server.acceptances.left_unsettled(change_id))
    .map(it => (it.details.title, it.verdict))
}

test "a change leaves unsettled the cases that it broke, until they agree again or are deleted" {
  play(() => {
    Aftermath { sam, eve, case_ids, change_id } = aftermath()
    expect effects(sam, change_id).map(it => it.1)
      == [:broken, :broken, :broken, :repaired, :shifted]
    expect sam.send(Server.cases.count_unsettled()) == 6
    expect left_by(each(copy sam, copy eve), change_id) == [
      ("Gives up", :disagrees),
      ("Fails, then cancels", :disagrees),
      ("Cancels, then pays", :stops),
    ]

    _ = sam.send(Server.cases.update(case_ids[0], expecting(gives_up(), "Leaving")))
    sam.send(Server.cases.delete(case_ids[1], Seen.of(fails_then_cancels())))
    expect left_by(sam, change_id) == [("Cancels, then pays", :stops)]
  })
}

test "what a change has left goes by today's rules, and each case as it is now" {
  play(() => {
    Aftermath { sam, eve, case_ids, change_id } = aftermath()
    rewritten = case_of("Gives up early", "Trial", ["Customer cancels"], "Paused")
    _ = sam.send(Server.cases.update(case_ids[0], Edit.of(gives_up(), rewritten)))
    _ = sam.send(Server.cases.add(gives_up()))
    set_rule(eve, "Leaving", "Payment succeeds", "Active")
    left = sam.send(Server.acceptances.left_unsettled(change_id))
    expect left.map(it => it.details) == [rewritten, five_cases()[1], five_cases()[2]]
    expect left.map(it => it.trail.ending)
      == [:reached("Canceled"), :reached("Leaving"), :reached("Active")]
  })
}

test "a proposal leaves nothing unsettled, whether it's open or withdrawn" {
  play(() => {
    Aftermath { sam, eve, .. } = aftermath()
    id = propose_canceling(eve, "Paused")
    expect effects(sam, id).has(("Cancels and waits", :broken)) and left_by(sam, id) == []
    eve.send(Server.proposals.withdraw(id))
    expect left_by(sam, id) == []
  })
}
