// The grid of rules.
import test_tabs { BoundingBox, BrowserTab, css }
import server/scenarios { TestClient }
import ../../share/rulebook { Outcome, Trigger }
import ../../share/terms { Description, Kind, Name }
import ../cases
import ../glossary
import ../helpers { case_of, engineer, set_rule, support, with_example }
import ../main { play }
import ../rules

with scenarios, test_tabs

// ## What's in it

// What the grid says for one event, in each state from left to right.
fn outcomes_in(tab: BrowserTab, row: Int) -> List<Text> {
  tab.texts(css("tbody tr[aria-rowindex='{row + 1}'] .rule-cell > span:nth-child(2)"))
}

fn counts_in(tab: BrowserTab, row: Int) -> List<Text> {
  tab.texts(css("tbody tr[aria-rowindex='{row + 1}'] .rule-cell > small"))
}

test "the grid has each outcome, and how many cases come to it" {
  play(() => {
    _ = with_example()
    tab = support("sam").open_tab("/rules")
    expect tab.texts(css("th"))[1..4] == ["In Trial", "In Active", "In Past due"]
    expect outcomes_in(tab, 2) == ["Stays", "Past due", "Stays", "No rule", "No rule", "No rule"]
    expect counts_in(tab, 2) == ["4 cases", "1 case"]
    expect outcomes_in(tab, 4) == ["No rule", "Paused", "No rule", "No rule", "No rule", "No rule"]
    expect counts_in(tab, 4) == ["1 case", "stops 1 case"]

    // The case that stops never comes to its last event.
    expect counts_in(tab, 7) == ["1 case", "1 case"]
  })
}

test "the grid has each rule's actions, in the glossary's order" {
  play(() => {
    admin = with_example()
    tab = support("sam").open_tab("/rules")
    payments = css("tbody tr[aria-rowindex='2'] .actions")
    expect tab.texts(payments)
      == ["Take payment", "Take payment", "Take payment", "Take payment Refund"]
    expect tab.texts(css("tbody tr[aria-rowindex='3'] .actions"))
      == ["Send reminder", "Send reminder", "Send reminder"]
    expect tab.count(css(".action")) == 8

    admin.send(Server.glossary.move("Take payment", none))
    tab.reload()
    expect tab.texts(payments)[3] == "Refund Take payment"
  })
}

test "with an empty glossary, the grid says what's needed" {
  play(() => {
    tab = support("sam").open_tab("/rules")
    expect tab.is_visible("There are no rules until the glossary has states and events.")
  })
}

test "names that mean something in an address still lead to their own rule" {
  play(() => {
    (eve, state, event) = (engineer("eve"), each("50% off & more?", "..", "event"), "a/b #1+2")
    eve.send(Server.glossary.add(:state, state, Description {}))
    eve.send(Server.glossary.add(:event, event, Description {}))
    tab = eve.open_tab("/rules")
    tab.click(css(".rule-cell"))
    tab.click(state)
    tab.click("Propose this")
    tab.click("Save this change")
    expect eve.send(Server.rules.list()).map(rule => rule.trigger) == [Trigger { state, event }]
  })
}

// ## Whether long names can be read, which takes a browser's layout

// Only the rows in view are drawn, so the window is high enough for them all.
const height = 9_000

fn add_term(eve: TestClient, kind: Kind, name: Str) {
  eve.send(Server.glossary.add(kind, Name.of(name) else panic("too long"), Description {}))
}

// Adds these names to the glossary, and saves a rule in Trial that has them all.
fn add_rule(eve: TestClient, event: Str, next: Str, actions: List<Text> = []) {
  add_term(eve, :event, event)
  add_term(eve, :state, next)
  for action in actions { add_term(eve, :action, action) }
  set_rule(eve, "Trial", event, :outcome(Outcome { next, actions: Set.of(actions) }))
}

fn last_two(tab: BrowserTab, selector: Str) -> List<Text> {
  tab.texts(css(selector)).reversed()[..2].reversed()
}

test "names that begin alike can be told apart" {
  play(() => {
    (_, eve) = (with_example(), engineer("eve"))
    add_rule(eve, "Customer changes card", "Awaiting payment review")
    add_rule(eve, "Customer changes plan", "Awaiting payment method")
    (tab, width) = (eve.open_tab("/rules"), each(1920, 820, 390))
    tab.resize(width, height)
    expect last_two(tab, "td strong") == ["Customer changes card", "Customer changes plan"]
    expect last_two(tab, "td .state") == ["Awaiting payment review", "Awaiting payment method"]
    expect not tab.overflows_horizontally(css(".rule-grid :is(th, td)"))

    // On a phone each row is a card, whose cells carry their columns' names.
    for state in ["Awaiting payment review", "Awaiting payment method"] {
      expect tab.count(css("td[data-label='In {state}']")) == 9
      if width > 390 { expect tab.is_visible(css("th", text: "In {state}")) }
    }
  })
}

test "names of 40 characters with no space can be read to their last character" {
  play(() => {
    (_, eve) = (with_example(), engineer("eve"))
    (event, state, action) = ("E".repeat(39), "W".repeat(39), "M".repeat(39))
    for last in [1, 2] {
      add_rule(eve, "{event}{last}", "{state}{last}", ["{action}{last}"])
    }

    tab = eve.open_tab("/rules")
    tab.resize(each(1920, 820, 390), height)
    expect last_two(tab, "td strong") == ["{event}1", "{event}2"]
    expect last_two(tab, "td .state") == ["{state}1", "{state}2"]
    expect last_two(tab, "td .action") == ["{action}1", "{action}2"]
    expect not tab.overflows_horizontally(css(".rule-grid :is(th, td)"))
  })
}

// Layout is in fractions of a pixel, so edges that meet may seem to cross.
fn is_inside(part: BoundingBox, whole: BoundingBox) -> Bool {
  part.x >= whole.x - 0.5
    and part.y >= whole.y - 0.5
    and part.x + part.width <= whole.x + whole.width + 0.5
    and part.y + part.height <= whole.y + whole.height + 0.5
}

// Each name is whole, inside one cell, and clear of every other name.
fn expect_readable(tab: BrowserTab) {
  (cell, name) =
    (css(".rule-grid :is(th, td)"), css(".rule-grid :is(th > *, strong, .state, .action)"))
  expect not tab.overflows_horizontally(cell) and not tab.overflows_horizontally(name)
  expect not tab.overflows_horizontally(css("html"))
  (cells, names) = (tab.bounding_boxes(cell), tab.bounding_boxes(name))
  for i, box in names {
    expect cells.any(it => is_inside(box, it))
    expect not names[..i].any(other => other.overlaps(box))
  }
}

test "any name that's allowed can be read in full, in a window of any width" {
  set_time_limit(2m)
  play(() => {
    (_, eve) = (with_example(), engineer("eve"))
    pattern = each("W", "i", "Wide words ", "a-b/", "請求", "👩", "تأخير ")
    var longest = ""
    for letter in pattern.repeat(40).chars {
      if longest.char_count() < 38 { longest.push_char(letter) }
    }

    for last in ["1", "2"] {
      add_rule(eve, "{longest}e{last}", "{longest}s{last}", [
        "{longest}a{last}",
        "{longest}b{last}",
      ])
    }

    tab = eve.open_tab("/rules")
    for width in [320, 390, 639, 640, 768, 769, 820, 1100, 1920, 3840] {
      tab.resize(width, height)
      expect tab.count(css("td strong")) == 9
      expect_readable(tab)
    }
  })
}

test "the grid scrolls to its last state, with its events kept in view" {
  play(() => {
    (_, eve) = (with_example(), engineer("eve"))
    for last in 1..=9 {
      add_rule(eve, "{"E".repeat(39)}{last}", "{"W".repeat(39)}{last}")
    }

    tab = eve.open_tab("/rules")
    tab.resize(each(820, 1920), height)
    events = tab.bounding_boxes(css("td strong"))
    tab.scroll_by(css(".rule-grid"), 9_000.0, 0.0)
    (grid, corner) = (tab.bounding_box(css(".rule-grid")), tab.bounding_box(css("th:first-child")))
    last = tab.bounding_box(css("th:last-child > *"))
    expect tab.bounding_boxes(css("td strong")) == events
    expect is_inside(last, grid) and not last.overlaps(corner)

    // The other columns would show through a gap before the events.
    expect corner.x == grid.x
  })
}

// ## The same names on other screens

test "a long name isn't drawn over its neighbors or off the screen, where it's chosen or listed" {
  play(() => {
    (_, eve) = (with_example(), engineer("eve"))
    (event, state, action) = ("E".repeat(40), "W".repeat(40), "M".repeat(40))
    add_rule(eve, event, state, [action])
    id = eve.send(Server.cases.add(case_of("Long", "Trial", [event], "Active")))
    addresses: List<Text> = [
      "/",
      "/glossary",
      "/cases/{id}",
      "/cases/{id}/edit",
      "/rules/one?state=Trial&event={event}",
    ]

    for address in addresses {
      tab = eve.open_tab(address)
      for width in [320, 820, 1920] {
        tab.resize(width, height)
        expect not tab.overflows_horizontally(css("html, .choices > label, .term, main button"))
      }
    }
  })
}
