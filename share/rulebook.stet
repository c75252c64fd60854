// What each event does to a subscription in each state.
import ./terms { Note }

// An event that comes while a subscription is in a state.
pub data Trigger { state: Text, event: Text }

pub Trigger is Ordered

// `note` says what else happens, such as an email or a retry.
pub data Outcome { next: Text, note: Note = "" }

pub data Rule { trigger: Trigger, outcome: Outcome }

// This is a Map, so a trigger can't have two outcomes.
pub type Rulebook = Map<Trigger, Outcome>

pub fn of(rules: [Rule]) -> Rulebook { Map.of(rules, rule => (rule.trigger, rule.outcome)) }
