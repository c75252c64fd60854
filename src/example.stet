// An invented reference, to show what the app does before anyone has recorded their own.
import calls { Seen }
import server/backend { Tx, User }
import ../share/replay { Promise, Promises, Script }
import ../share/rulebook { Outcome, Trigger }
import ../share/terms { Color, Description }
import ./roles { Role }
import ./state { CaseDetails, colleague, State, Summary }

export mutation load(user: User, edit db: State, edit tx: Tx) {
  // This saves rules without anyone seeing their replay, so it must never meet someone else's work.
  claim if succeeds {
    user.role >= Role.admin.rank() and (old db).stores_no_terms_or_history()
  }

  caller = colleague(user)
  admin = caller.as_admin()
  if not db.is_blank(caller) {
    fail calls.invalid("The example can only be loaded while the reference is empty.")
  }

  for (name, color, meaning) in states {
    db.add_term(admin, :state, name, Description { meaning, color })
  }

  for (name, meaning) in events { db.add_term(admin, :event, name, Description { meaning }) }
  for (name, meaning) in actions { db.add_term(admin, :action, name, Description { meaning }) }
  for details in cases() { db.add_case(caller, tx.new_id(), details) }

  // The rules go through a proposal, as any others do.
  id = tx.new_id()
  db.open_proposal(admin, id, Summary { title: "Record the example's rules" }, tx.now)
  for (state, event, next, note, taken) in rules {
    db.propose(admin, id, Trigger { state, event }, Outcome { next, note, actions: Set.of(taken) })
  }

  replayed = db.impact_of(caller, db.own_proposal(admin, id).edits)
  db.save_proposal(admin, id, Seen.of(replayed.stakes()), tx.now)
}

const states: List<(Text, Color, Text)> = [
  ("Trial", :blue, "Fourteen free days, with every feature."),
  ("Active", :green, "Paid up, and renews by itself."),
  ("Past due", :amber, "A payment has failed. The customer keeps access while we retry."),
  ("Paused", :violet, "No access and no charges, until the customer resumes."),
  ("Leaving", :orange, "Canceled, but paid up until the end of the period."),
  ("Canceled", :gray, "No access. We keep the customer's data for 90 days."),
]

const events: List<(Text, Text)> = [
  ("Payment succeeds", "A charge goes through, whether it's the first try or a retry."),
  ("Payment fails", "The bank declines a charge."),
  ("Retries run out", "The fourth retry fails, two weeks after the first."),
  ("Customer pauses", "The customer asks for a break."),
  ("Customer resumes", "The customer undoes a pause or a cancellation."),
  ("Customer cancels", "The customer cancels, by themselves or through support."),
  ("Period ends", "The trial, or the month that was paid for, is over."),
]

const actions: List<(Text, Text)> = [
  ("Take payment", "The customer's money comes to us."),
  ("Refund", "We give a payment back."),
  ("Send reminder", "We email the customer about a payment that has failed."),
]

// Each is a state, an event, the next state, a note and the actions.
const rules: List<(Text, Text, Text, Text, List<Text>)> = [
  ("Trial", "Payment succeeds", "Active", "The first month starts that day.", ["Take payment"]),
  ("Trial", "Payment fails", "Trial", "We ask for another card.", ["Send reminder"]),
  ("Trial", "Customer cancels", "Canceled", "Nothing is charged.", []),
  ("Trial", "Period ends", "Canceled", "We send one email with an offer to come back.", []),
  ("Active", "Payment succeeds", "Active", "We send a receipt.", ["Take payment"]),
  ("Active", "Payment fails", "Past due", "We retry after 1, 3, 7 and 14 days.", ["Send reminder"]),
  ("Active", "Customer pauses", "Paused", "Unused days are kept as credit.", []),
  ("Active", "Customer cancels", "Leaving", "Access lasts until the period ends.", []),
  ("Active", "Period ends", "Active", "We charge for the next month.", []),
  ("Past due", "Payment succeeds", "Active", "The billing date doesn't move.", ["Take payment"]),
  ("Past due", "Payment fails", "Past due", "We email the customer each time.", ["Send reminder"]),
  ("Past due", "Retries run out", "Canceled", "The open invoice is written off.", []),
  ("Past due", "Customer cancels", "Canceled", "Access ends at once.", []),
  ("Paused", "Customer resumes", "Active", "Their credit is used first.", []),
  ("Paused", "Customer cancels", "Canceled", "", []),
  ("Paused", "Period ends", "Paused", "Nothing is charged.", []),
  ("Leaving", "Customer resumes", "Active", "It renews on its usual date.", []),
  ("Leaving", "Period ends", "Canceled", "", []),
  (
    "Canceled",
    "Payment succeeds",
    "Canceled",
    "The payment is refunded.",
    ["Take payment", "Refund"],
  ),
]

fn case(
  title: Str,
  story: Str,
  start: Str,
  happenings: List<Text>,
  expected: Str,
  promises: Promises = [],
) -> CaseDetails {
  CaseDetails { title, story, script: Script { start, events: happenings, expected, promises } }
}

// The last two are left unsettled on purpose.
fn cases() -> List<CaseDetails> {
  [
    case(
      "Card expires, then is replaced",
      "Two charges fail before the customer notices. We tell them that nothing was lost.",
      "Active",
      ["Payment fails", "Payment fails", "Payment succeeds"],
      "Active",
      promises: [Promise { action: "Take payment", frequency: :exactly(1) }],
    ),
    case(
      "Never updates their card",
      "The customer ignores every email.",
      "Active",
      ["Payment fails", "Retries run out"],
      "Canceled",
    ),
    case(
      "Takes the summer off",
      "A teacher signs up, and pauses over the holidays.",
      "Trial",
      ["Payment succeeds", "Customer pauses", "Period ends", "Customer resumes"],
      "Active",
    ),
    case(
      "Cancels, then thinks again",
      "The customer comes back before their month is over.",
      "Active",
      ["Customer cancels", "Customer resumes", "Period ends"],
      "Active",
    ),
    case(
      "Pays after being canceled",
      "The customer pays the old invoice a day too late. We tell them that this brings them back.",
      "Active",
      ["Payment fails", "Retries run out", "Payment succeeds"],
      "Active",
    ),
    case(
      "Asks for a break while behind",
      "The customer can't pay this month. We offer a pause, so that they don't have to cancel.",
      "Active",
      ["Payment fails", "Customer pauses", "Period ends"],
      "Paused",
    ),
  ]
}
