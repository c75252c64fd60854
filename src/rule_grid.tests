// Whether the names in the grid of rules can be read, which takes a browser's layout.
import test_tabs { BrowserTab, css }
import server/scenarios { TestClient }
import ../share/rulebook { Outcome }
import ../share/terms { Description, Kind, Name }
import ./changes { saving }
import ./example { with_example }
import ./main { play }
import ./people { engineer }
import ./proposals { Summary, when }
import ./glossary

with scenarios, test_tabs

// Only the rows in view are drawn, so the window is high enough for them all.
const height = 9_000

fn add_term(eve: TestClient, kind: Kind, name: Str) {
  eve.send(Server.glossary.add(kind, Name.of(name) else panic("too long"), Description {}))
}

// Adds these names to the glossary, and saves a rule in Trial that has them all.
fn add_rule(eve: TestClient, event: Str, next: Str, actions: List<Text> = []) {
  add_term(eve, :event, event)
  add_term(eve, :state, next)
  for action in actions { add_term(eve, :action, action) }
  (outcome, summary) = (Outcome { next, actions: Set.of(actions) }, Summary { title: "More" })
  eve.send(saving(eve, eve.send(Server.proposals.open(when("Trial", event), outcome, summary))))
}

fn last_two(tab: BrowserTab, selector: Str) -> List<Text> {
  tab.texts(css(selector)).reversed()[..2].reversed()
}

test "names that begin alike can be told apart" {
  play(() => {
    (_, eve) = (with_example(), engineer("eve"))
    add_rule(eve, "Customer changes card", "Awaiting payment review")
    add_rule(eve, "Customer changes plan", "Awaiting payment method")
    (tab, width) = (eve.open_tab("/rules"), each(1920, 820, 390))
    tab.resize(width, height)
    expect last_two(tab, "td strong") == ["Customer changes card", "Customer changes plan"]
    expect last_two(tab, "td .state") == ["Awaiting payment review", "Awaiting payment method"]
    expect not tab.overflows_horizontally(css(".rule-grid :is(th, td)"))

    // On a phone each row is a card, whose cells carry their columns' names.
    for state in ["Awaiting payment review", "Awaiting payment method"] {
      expect tab.count(css("td[data-label='In {state}']")) == 9
      if width > 390 { expect tab.is_visible(css("th", text: "In {state}")) }
    }
  })
}

test "names of 40 characters with no space can be read to their last character" {
  play(() => {
    (_, eve) = (with_example(), engineer("eve"))
    (event, state, action) = ("E".repeat(39), "W".repeat(39), "M".repeat(39))
    for last in [1, 2] {
      add_rule(eve, "{event}{last}", "{state}{last}", ["{action}{last}"])
    }

    tab = eve.open_tab("/rules")
    tab.resize(each(1920, 820, 390), height)
    expect last_two(tab, "td strong") == ["{event}1", "{event}2"]
    expect last_two(tab, "td .state") == ["{state}1", "{state}2"]
    expect last_two(tab, "td .action") == ["{action}1", "{action}2"]
    expect not tab.overflows_horizontally(css(".rule-grid :is(th, td)"))
  })
}
