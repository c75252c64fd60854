// The words that rules and cases are written in: the states that a subscription can be in, the
// events that can happen to it, and the actions that a rule takes, such as a refund. Each is known
// by its name, which never changes.

// A form shows the message that follows each `where`.
pub type Name = Text
  where not it.is_blank() and it.char_count() <= 40, "Enter a name of up to 40 characters."

pub type Note = Text where it.char_count() <= 1_000, "Keep this to 1,000 characters."

pub type Kind = state | event | action

// A state has the same color wherever it's drawn.
pub type Color = gray | blue | teal | green | amber | orange | red | pink | violet

pub data Description { meaning: Note = "", color: Color = :gray }
pub data Term { key name: Name, description: Description }

pub data Glossary { states: List<Term>, events: List<Term>, actions: List<Term> }
