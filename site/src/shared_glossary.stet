// The copy of the glossary that the whole page shares, for the colors and the order of names.
//
// A view that draws names which it was given calls the functions here. A screen can have thousands
// of those, and if each had a query of its own, replacing them would take time as the square of
// that. A screen or a form that lists the glossary's terms has its own query, named `words`,
// because it can't be drawn until they've come, and this copy may come later.
import ../../share/terms { Color, Glossary, Term }
import ../../src/glossary

const blank = Glossary { states: [], events: [], actions: [] }

var shared = blank

// Keeps the copy up to date. It's drawn once, around the screens.
pub view FollowGlossary() {
  live latest = Server.glossary.list()

  task keep {
    restart on @latest

    @shared = @latest else blank
  }
}

// A state in the history may have left the glossary since.
pub fn color_of(state: Str) -> Color {
  @shared.states.first_where(term => term.name == state)?.description.color else :gray
}

// Any that have left the glossary come last, as they were given.
pub fn states_in_order(states: [Text]) -> List<Text> {
  states.sorted_by(name => position_in(@shared.states, name))
}

// Any that have left the glossary come last, by name.
pub fn actions_in_order(actions: [Text]) -> List<Text> {
  actions.sorted().sorted_by(name => position_in(@shared.actions, name))
}

fn position_in(listed: [Term], name: Str) -> Int {
  listed.find_where(term => term.name == name) else listed.size
}
