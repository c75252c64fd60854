// The boxes that someone has ticked or unticked in a rule's form.
import ../../share/terms { Term }

// An action whose box hasn't been pressed follows `standing`. A press counts for nothing once its
// action has left the glossary, and so has no box.
pub helper ticked_actions(standing: Set<Text>, offered: [Term]) {
  // A line for each press, such as "+Refund" or "-Refund". It's text because Back and a reload only
  // restore a form whose handlers change no list or record (stet doc WEB.typing).
  var presses: Text = ""

  pub live names: Set<Text> = {
    var ticked = copy standing
    for line in @presses.lines() {
      for term in offered {
        if line == line_for(term.name, true) { ticked.add(term.name) }
        if line == line_for(term.name, false) { ticked.swap_remove(term.name) }
      }
    }

    ticked
  }

  pub fn tick(action: Str, is_on: Bool) { @presses += line_for(action, is_on) + "\n" }
}

fn line_for(action: Str, is_on: Bool) -> Text {
  if is_on { "+{action}" } else { "-{action}" }
}
