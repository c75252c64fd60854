// Runs generated steps on the form that changes a rule. Whatever the engineer hasn't touched has to
// be as it now stands, in the proposal that they've chosen or else in the rules.
import test_tabs
import server/scenarios { wait }
import ../share/rulebook { Outcome }
import ./helpers { engineer, propose, retries_address, set_rule, when, with_example }
import ./main { play }
import ./proposals

with scenarios, test_tabs

const states: List<Text> = ["Trial", "Paused", "Canceled"]
const actions: List<Text> = ["Refund", "Send reminder"]

type Stage = Int where 0 <= it < 3
type Action = Int where 0 <= it < 2

type Step =
  | pick(Stage)
  | type_note
  | toggle(Action)
  | put_in_proposal(Bool)
  | colleague_saves(Stage, Action?)
  | edit_in_another_tab(Stage, Action?)

type Steps = List<Step> where it.size <= 6

data Form {
  today: Outcome = Outcome { next: "Canceled", note: "The open invoice is written off." },
  proposed: Outcome = Outcome { next: "Paused", note: "The debt waits." },
  is_in_proposal: Bool,
  picked: Text? = none,
  typed: Text? = none,
  toggled: Map<Text, Bool> = Map(),
}

fn just(action: Action?) -> Set<Text> {
  if action is some(position) { Set.of([actions[position]]) } else { Set() }
}

fn Form.wanted(self) -> Outcome {
  standing = if @is_in_proposal { @proposed } else { @today }
  ticked = actions.filter(name => @toggled.get(name) else standing.actions.has(name))
  Outcome {
    next: @picked else standing.next,
    note: @typed else standing.note,
    actions: Set.of(ticked),
  }
}

test "the form only proposes what the engineer entered" (is_in_proposal: Bool, steps: Steps) {
  set_time_limit(5m)
  play(() => {
    (_, eve, ian) = (with_example(), engineer("eve"), engineer("ian"))
    var form = Form { is_in_proposal }
    id = propose(eve, "Past due", "Retries run out", :outcome(form.proposed), title: "Be patient")
    tab = eve.open_tab(
      if is_in_proposal { "{retries_address}&proposal={id}" } else { retries_address }
    )
    for i, step in steps {
      note: Text = "Note {i}"
      match step {
        :pick(stage) => if states[stage] != form.wanted().next {
          tab.click(states[stage])
          form.picked = states[stage]
        }
        :type_note => {
          tab.type("What else happens", note)
          form.typed = note
        }
        :toggle(action) => {
          tab.click(actions[action])
          form.toggled[actions[action]] = not form.wanted().actions.has(actions[action])
        }
        :put_in_proposal(is_chosen) => {
          tab.type("Put it in", if is_chosen { "Be patient" } else { "A new proposal" })
          form.is_in_proposal = is_chosen
        }
        :colleague_saves(stage, action) => {
          form.today = Outcome { next: states[stage], note, actions: just(action) }
          set_rule(ian, "Past due", "Retries run out", :outcome(form.today))
        }
        :edit_in_another_tab(stage, action) => {
          form.proposed = Outcome { next: states[stage], note, actions: just(action) }
          eve.send(Server.proposals.extend(id, when("Past due", "Retries run out"), form.proposed))
        }
      }

      wait(2s)
      expect tab.is_checked(form.wanted().next)
      expect tab.value("What else happens") == form.wanted().note
      expect Set.of(actions.filter(name => tab.is_checked(name))) == form.wanted().actions
    }

    button = if form.is_in_proposal { "Add to the proposal" } else { "Propose this" }
    expect tab.is_disabled(button) == (form.wanted() == form.today)
    if form.wanted() != form.today {
      tab.click(button)
      expect eve.send(Server.proposals.list())[0].changes.map(it => it.after)
        == [some(form.wanted())]
    }
  })
}
