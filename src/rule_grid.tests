// Whether long names can be read, above all in the grid of rules. That takes a browser's layout.
import test_tabs { BoundingBox, BrowserTab, css }
import server/scenarios { TestClient }
import ../share/rulebook { Outcome }
import ../share/terms { Description, Kind, Name }
import ./cases
import ./glossary
import ./helpers { case_of, engineer, set_rule, with_example }
import ./main { play }

with scenarios, test_tabs

// Only the rows in view are drawn, so the window is high enough for them all.
const height = 9_000

fn add_term(eve: TestClient, kind: Kind, name: Str) {
  eve.send(Server.glossary.add(kind, Name.of(name) else panic("too long"), Description {}))
}

// Adds these names to the glossary, and saves a rule in Trial that has them all.
fn add_rule(eve: TestClient, event: Str, next: Str, actions: List<Text> = []) {
  add_term(eve, :event, event)
  add_term(eve, :state, next)
  for action in actions { add_term(eve, :action, action) }
  set_rule(eve, "Trial", event, :outcome(Outcome { next, actions: Set.of(actions) }))
}

fn last_two(tab: BrowserTab, selector: Str) -> List<Text> {
  tab.texts(css(selector)).reversed()[..2].reversed()
}

test "names that begin alike can be told apart" {
  play(() => {
    (_, eve) = (with_example(), engineer("eve"))
    add_rule(eve, "Customer changes card", "Awaiting payment review")
    add_rule(eve, "Customer changes plan", "Awaiting payment method")
    (tab, width) = (eve.open_tab("/rules"), each(1920, 820, 390))
    tab.resize(width, height)
    expect last_two(tab, "td strong") == ["Customer changes card", "Customer changes plan"]
    expect last_two(tab, "td .state") == ["Awaiting payment review", "Awaiting payment method"]
    expect not tab.overflows_horizontally(css(".rule-grid :is(th, td)"))

    // On a phone each row is a card, whose cells carry their columns' names.
    for state in ["Awaiting payment review", "Awaiting payment method"] {
      expect tab.count(css("td[data-label='In {state}']")) == 9
      if width > 390 { expect tab.is_visible(css("th", text: "In {state}")) }
    }
  })
}

test "names of 40 characters with no space can be read to their last character" {
  play(() => {
    (_, eve) = (with_example(), engineer("eve"))
    (event, state, action) = ("E".repeat(39), "W".repeat(39), "M".repeat(39))
    for last in [1, 2] {
      add_rule(eve, "{event}{last}", "{state}{last}", ["{action}{last}"])
    }

    tab = eve.open_tab("/rules")
    tab.resize(each(1920, 820, 390), height)
    expect last_two(tab, "td strong") == ["{event}1", "{event}2"]
    expect last_two(tab, "td .state") == ["{state}1", "{state}2"]
    expect last_two(tab, "td .action") == ["{action}1", "{action}2"]
    expect not tab.overflows_horizontally(css(".rule-grid :is(th, td)"))
  })
}

// Layout is in fractions of a pixel, so edges that meet may seem to cross.
fn is_inside(part: BoundingBox, whole: BoundingBox) -> Bool {
  part.x >= whole.x - 0.5
    and part.y >= whole.y - 0.5
    and part.x + part.width <= whole.x + whole.width + 0.5
    and part.y + part.height <= whole.y + whole.height + 0.5
}

// Each name is whole, inside one cell, and clear of every other name.
fn expect_readable(tab: BrowserTab) {
  (cell, name) =
    (css(".rule-grid :is(th, td)"), css(".rule-grid :is(th > *, strong, .state, .action)"))
  expect not tab.overflows_horizontally(cell) and not tab.overflows_horizontally(name)
  expect not tab.overflows_horizontally(css("html"))
  (cells, names) = (tab.bounding_boxes(cell), tab.bounding_boxes(name))
  for i, box in names {
    expect cells.any(it => is_inside(box, it))
    expect not names[..i].any(other => other.overlaps(box))
  }
}

test "any name that's allowed can be read in full, in a window of any width" {
  set_time_limit(2m)
  play(() => {
    (_, eve) = (with_example(), engineer("eve"))
    pattern = each("W", "i", "Wide words ", "a-b/", "請求", "👩", "تأخير ")
    var longest = ""
    for letter in pattern.repeat(40).chars {
      if longest.char_count() < 38 { longest.push_char(letter) }
    }

    for last in ["1", "2"] {
      add_rule(eve, "{longest}e{last}", "{longest}s{last}", [
        "{longest}a{last}",
        "{longest}b{last}",
      ])
    }

    tab = eve.open_tab("/rules")
    for width in [320, 390, 639, 640, 768, 769, 820, 1100, 1920, 3840] {
      tab.resize(width, height)
      expect tab.count(css("td strong")) == 9
      expect_readable(tab)
    }
  })
}

test "the grid scrolls to its last state, with its events kept in view" {
  play(() => {
    (_, eve) = (with_example(), engineer("eve"))
    for last in 1..=9 {
      add_rule(eve, "{"E".repeat(39)}{last}", "{"W".repeat(39)}{last}")
    }

    tab = eve.open_tab("/rules")
    tab.resize(each(820, 1920), height)
    events = tab.bounding_boxes(css("td strong"))
    tab.scroll_by(css(".rule-grid"), 9_000.0, 0.0)
    (grid, corner) = (tab.bounding_box(css(".rule-grid")), tab.bounding_box(css("th:first-child")))
    last = tab.bounding_box(css("th:last-child > *"))
    expect tab.bounding_boxes(css("td strong")) == events
    expect is_inside(last, grid) and not last.overlaps(corner)

    // The other columns would show through a gap before the events.
    expect corner.x == grid.x
  })
}

test "a long name isn't drawn over its neighbors or off the screen, where it's chosen or listed" {
  play(() => {
    (_, eve) = (with_example(), engineer("eve"))
    (event, state, action) = ("E".repeat(40), "W".repeat(40), "M".repeat(40))
    add_rule(eve, event, state, [action])
    id = eve.send(Server.cases.add(case_of("Long", "Trial", [event], "Active")))
    addresses: List<Text> = [
      "/",
      "/glossary",
      "/cases/{id}",
      "/cases/{id}/edit",
      "/rules/one?state=Trial&event={event}",
    ]

    for address in addresses {
      tab = eve.open_tab(address)
      for width in [320, 820, 1920] {
        tab.resize(width, height)
        expect not tab.overflows_horizontally(css("html, .choices > label, .term, main button"))
      }
    }
  })
}
