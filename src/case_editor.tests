// Runs generated presses on the case editor, and compares its events with a plain list.
import test_tabs { BrowserTab, css }
import server/scenarios { wait }
import ./cases
import ./helpers { add_terms, case_of, details_of, engineer }
import ./main { play }

with scenarios, test_tabs

// With only two events, most lists repeat one.
const events: List<Text> = ["Pays", "Fails"]

type Event = Int where 0 <= it < 2
type Position = Int where 0 <= it < 4
type Press = click | double_click | enter

type Step = add(Event) | remove(Position, Press) | look_away | reload

type Steps = List<Step> where it.size <= 8

// The last event is never removed, so that the case can still be saved.
fn perform(step: Step, tab: BrowserTab, edit wanted: List<Text>) {
  match step {
    :add(event) => {
      tab.click("Add {events[event]}")
      wanted.push(events[event])
    }
    :remove(position, press) => if position < wanted.size - 1 {
      button: Text = "Remove event {position + 1}"
      match press {
        :click => tab.click(button)
        :double_click => tab.double_click(button)
        :enter => tab.press_in(button, "enter")
      }

      _ = wanted.remove(position)
    }
    :look_away => {
      tab.click("Glossary")
      tab.back()
    }
    :reload => tab.reload()
  }
}

test "a case is saved with just the events that its author left in it" (steps: Steps) {
  set_time_limit(5m)
  play(() => {
    eve = engineer("eve")
    add_terms(eve)
    var wanted: List<Text> = ["Fails", "Fails", "Fails", "Pays", "Pays"]
    id = eve.send(Server.cases.add(case_of("Struggles", "Active", wanted, "Active")))
    tab = eve.open_tab("/cases/{id}/edit")
    for step in steps {
      perform(step, tab, edit wanted)
      wait(1s)
      expect tab.texts(css(".entry")).map(it => Text(it.cut(' ').1 else "")) == wanted
    }

    tab.click("Save case")
    expect details_of(eve, id).script.events == wanted
  })
}
