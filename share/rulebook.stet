// What each event does to a subscription in each state.
import ./terms { Note }

// An event that comes while a subscription is in a state.
pub data Trigger { state: Text, event: Text }

pub Trigger is Ordered

// `note` says in words what else happens. Only the `actions` are counted when a case is replayed.
pub data Outcome { next: Text, note: Note = "", actions: Set<Text> = Set() }

pub data Rule { trigger: Trigger, outcome: Outcome }

// This is a Map, so a trigger can't have two outcomes.
pub type Rulebook = Map<Trigger, Outcome>

pub fn of(rules: [Rule]) -> Rulebook {
  claim every rule in rules { result.has(rule.trigger) }
  claim every trigger, outcome in result { rules.has(Rule { trigger, outcome }) }

  Map.of(rules, rule => (rule.trigger, rule.outcome))
}

// The outcomes that some triggers are to have. None means that the rule is to be removed.
pub type Edits = Map<Trigger, Outcome?>

pub fn edited(book: Rulebook, edits: Edits) -> Rulebook {
  claim every trigger: Trigger {
    identical(
      result.get(trigger),
      if edits.has(trigger) { edits[trigger] } else { book.get(trigger) },
    )
  }

  var changed = copy book
  for trigger, wanted in edits {
    invariant every other: Trigger {
      identical(
        changed.get(other),
        if edits.has(other) and not _rest.has(other) { edits[other] } else { book.get(other) },
      )
    }

    if wanted is some(outcome) {
      changed[trigger] = outcome
    } else {
      _ = changed.swap_remove(trigger)
    }
  }

  changed
}

// How one rule differs between two rulebooks. None means that there's no rule.
pub data RuleChange { key trigger: Trigger, before: Outcome?, after: Outcome? }

// Lists the rules that differ, in the order of their triggers.
pub fn changes(before: Rulebook, after: Rulebook) -> List<RuleChange> {
  // A save writes just what's listed here, so a rule that was left out would never be saved.
  claim every trigger: Trigger {
    if before.get(trigger) != after.get(trigger) {
      any change in result { change.trigger == trigger }
    }
  }

  claim every change in result {
    identical(change.before, before.get(change.trigger))
      and identical(change.after, after.get(change.trigger))
      and change.before != change.after
  }

  claim result.all_distinct(change => change.trigger)

  triggers = before.keys() + after.keys().filter(trigger => not before.has(trigger))
  prove triggers.all_distinct(trigger => trigger)
  prove every trigger: Trigger {
    if before.has(trigger) or after.has(trigger) { triggers.has(trigger) }
  }

  compared = triggers.sorted()
    .map(trigger => RuleChange { trigger, before: before.get(trigger), after: after.get(trigger) })
  prove compared.all_distinct(change => change.trigger)
  compared.filter(change => change.before != change.after)
}
