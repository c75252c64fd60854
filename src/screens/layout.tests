// The bar that's on every screen.
import test_tabs { BrowserTab, css }
import server/scenarios { TestClient }
import ../cases
import ../helpers { case_of, invited, signed_in, support, with_example }
import ../main { play }
import ../roles { Role }

with scenarios, test_tabs

test "Overview opens the overview from each other screen, by pointer or keyboard" {
  play(() => {
    (_, sam) = (with_example(), support("sam"))
    a_case: Text = "/cases/{sam.send(Server.cases.list())[0].id}"
    tab = sam.open_tab(each("/rules", "/cases", a_case, "/changes", "/glossary"))
    if each(true, false) {
      tab.click(css("header nav a", showing: "Overview"))
    } else {
      tab.press_in("What Happens", "tab")
      tab.press("enter")
    }

    expect tab.address() == "/"
    expect tab.texts(css("#unsettled h3"))
      == ["Pays after being canceled", "Asks for a break while behind"]
    expect tab.texts(css("header nav [aria-current=page]")) == ["Overview 2 unsettled"]
  })
}

// What each link says, and where it leads. The last is only for admins.
const screens: [(Str, Str)] = [
  ("Overview", "/"),
  ("Rules", "/rules"),
  ("Cases", "/cases"),
  ("Changes", "/changes"),
  ("Glossary", "/glossary"),
  ("People", "/people"),
]

// A test that measures nothing has no layout, and can click what's covered.
fn press_middle(tab: BrowserTab, target: Str) {
  box = tab.bounding_box(target)
  tab.point_at(target, box.width / 2.0, box.height / 2.0)
  tab.click(target)
}

const widths = [320, 390, 769, 800, 820, 835, 860, 880, 1_100]

fn expect_each_link_opens_its_screen(tab: BrowserTab, role: Role, by_keyboard: Bool) {
  offered = if role is :admin { screens } else { screens[..5] }
  expect tab.count(css("header nav a")) == offered.size
  for i, (label, address) in offered {
    if by_keyboard {
      tab.focus("What Happens")
      for _ in 0..=i { tab.press("tab") }
      tab.press("enter")
    } else {
      press_middle(tab, css("header nav a", showing: label))
    }

    expect tab.address() == address and tab.title() == label
    expect tab.count(css("header nav [aria-current]")) == 1
      and tab.has_text(css("header nav [aria-current=page]"), label)
  }
}

test "every link in the bar leads to its own screen, for each role, by pointer or keyboard" {
  set_time_limit(5m)
  play(() => {
    _ = with_example()
    role = each(Role.support, Role.engineer, Role.admin)
    tab = invited("ann", role).0.open_tab("/account")
    by_keyboard = each(false, true)
    for width in widths {
      tab.resize(width, 800)
      expect_each_link_opens_its_screen(tab, role, by_keyboard)
    }
  })
}

fn add_unsettled(author: TestClient, count: Int) {
  for _ in 0..count {
    _ = author.send(Server.cases.add(case_of("Stops", "Trial", ["Customer pauses"], "Trial")))
  }
}

test "an admin who presses People stays signed in, whatever the width and the count of cases" {
  set_time_limit(5m)
  play(() => {
    more = each(0, 4_500)
    add_unsettled(with_example(), more)
    for width in widths {
      tab = signed_in("admin").open_tab("/account", browser: "{width}")
      tab.resize(width, 800)
      expect tab.texts(css("header nav .badge")) == ["{more + 2} unsettled"]
      press_middle(tab, "People")
      expect tab.address() == "/people" and tab.is_visible("Invite")
      press_middle(tab, "Sign out")
      expect tab.is_visible("Sign in")
    }
  })
}

// Each control is whole, inside the window, and clear of the others and of the screen's heading.
fn expect_clear_bar(tab: BrowserTab, width: Int) {
  controls = css(".shell > header :is(a, button)")
  boxes = tab.bounding_boxes(controls) + [tab.bounding_box(css("h1"))]
  for i, box in boxes {
    expect box.x >= 0.0 and box.x + box.width <= F64(width) and box.y >= 0.0
    expect not boxes[..i].any(other => other.overlaps(box))
  }

  expect not tab.overflows_horizontally(controls)
}

test "nothing in the bar overlaps or is out of the window, for any role, from 320 pixels up" {
  set_time_limit(5m)
  play(() => {
    add_unsettled(with_example(), each(0, 4_500))
    for role in [Role.support, Role.engineer, Role.admin] {
      tab = invited("new-{role.name}", role).0.open_tab("/glossary")
      for width in 320..=1_300 by 7 {
        tab.resize(width, 800)
        expect_clear_bar(tab, width)
      }
    }
  })
}
