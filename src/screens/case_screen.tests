// One case's page. Its button for accepting an ending is tested in accept_endings.tests.
import calls { Edit }
import test_tabs { BrowserTab, css }
import server/scenarios { wait }
import ../../share/replay { Frequency }
import ../../share/terms { Description }
import ../cases
import ../glossary
import ../helpers { case_of, engineer, promise, promising, support, with_example }
import ../main { play }

with scenarios, test_tabs

fn place_of(tab: BrowserTab, selector: Str) -> Text {
  tab.attribute(css(selector), "style") else ""
}

test "a case that disagrees is drawn ending in another lane than the one that it expects" {
  play(() => {
    tab = with_example().open_tab("/cases")
    tab.click("Pays after being canceled")
    expect tab.texts(css(".finding p"))
      == ["Customers are told Active, but the rules end in Canceled."]
    expect tab.texts(css(".steps .move")) == [
      "Active → Past due Send reminder",
      "Past due → Canceled",
      "stays Canceled Take payment Refund",
    ]

    expect tab.texts(css(".steps small")) == [
      "We retry after 1, 3, 7 and 14 days.",
      "The open invoice is written off.",
      "The payment is refunded.",
    ]

    // The lanes' middles are at 20, 60 and 100.
    expect tab.texts(css(".lanes .state")) == ["Active", "Past due", "Canceled"]
    expect tab.attribute(css("path.current"), "d")
      == "M0 20 C55 20 45 60 100 60 C155 60 145 100 200 100 C255 100 245 100 300 100"
    expect place_of(tab, ".target") == "left: 100%; top: 20px;"
    expect place_of(tab, ".dot:last-child") == "left: 100%; top: 100px;"
  })
}

test "a case that stops is drawn up to the missing rule, and no further" {
  play(() => {
    tab = with_example().open_tab("/cases")
    tab.click("Asks for a break while behind")
    expect tab.has_text(css(".finding"), "but there's no rule for “Customer pauses” in Past due.")
    expect tab.texts(css(".lanes .state")) == ["Active", "Past due", "Paused"]
    expect tab.attribute(css("path.current"), "d") == "M0 20 C55 20 45 60 100 60 h50"
    expect place_of(tab, ".stop") == "left: 50%; top: 60px;" and tab.count(css(".dot")) == 2
    expect tab.texts(css(".unreached")) == ["Period ends"]
    expect tab.count(css(".steps li")) == 3
      and tab.has_text(css(".steps li:last-child"), "Not reached")
  })
}

test "a case's page shows its totals, which are only so far if it stops" {
  play(() => {
    _ = with_example()
    tab = support("sam").open_tab("/cases")
    for (title, totals) in [
      (
        "Card expires, then is replaced",
        "Take payment 1 (promised: exactly once), Send reminder 2",
      ),
      ("Pays after being canceled", "Take payment 1, Refund 1, Send reminder 1"),
      ("Asks for a break while behind", "Send reminder 1 so far"),
      ("Cancels, then thinks again", "No actions"),
    ] {
      tab.click(title)
      expect tab.texts(css(".totals li")).join(", ") == totals
      tab.back()
    }
  })
}

test "a case that stops has totals so far, and promises that are neither kept nor unkept" {
  play(() => {
    (_, sam) = (with_example(), support("sam"))
    id = sam.send(
      Server.cases.add(
        promising(
          case_of(
            "Wants a break",
            "Active",
            ["Payment fails", "Customer pauses", "Payment succeeds"],
            "Past due",
          ),
          [
            promise("Send reminder", :exactly(1)),
            promise("Take payment", each(Frequency.exactly(0), :at_least_once)),
          ],
        )
      )
    )
    tab = sam.open_tab("/cases/{id}")
    expect tab.has_text(css(".finding"), "no rule for “Customer pauses” in Past due.")
    expect tab.is_visible("Stops early") and tab.texts(css("nav .badge")) == ["3 unsettled"]
    expect tab.texts(css(".totals li"))[0].starts_with("Take payment 0 so far (promised: ")
    expect tab.texts(css(".totals li"))[1..] == ["Send reminder 1 so far (promised: exactly once)"]
    expect not tab.screen().contains("kept") and tab.count(css(".finding button")) == 0
  })
}

test "an open case follows the glossary's colors and order, with no reload" {
  play(() => {
    admin = with_example()
    tab = support("sam").open_tab("/cases")
    tab.click("Pays after being canceled")
    expect tab.count(css(".color-red")) == 0

    gray = admin.send(Server.glossary.list()).states[5].description
    red = Description { ..gray, color: :red }
    _ = admin.send(Server.glossary.describe("Canceled", Edit.of(gray, red)))
    admin.send(Server.glossary.move("Canceled", "Trial"))
    admin.send(Server.glossary.move("Take payment", none))
    wait(5s)
    expect tab.texts(css(".lanes .state")) == ["Canceled", "Active", "Past due"]
    expect tab.texts(css(".totals li")) == ["Refund 1", "Send reminder 1", "Take payment 1"]

    // It has a chip in the finding, in its lane and in two steps. Its lane is now the top one.
    expect tab.texts(css(".state.color-red")) == List.filled(4, "Canceled")
    expect not tab.texts(css(".state:not(.color-red)")).has("Canceled")
    expect tab.count(css(".dot.color-red")) == 2
      and tab.count(css(".dot.color-red[style*='top: 20px']")) == 2
  })
}

test "only its author is offered Edit and Delete for a case" {
  play(() => {
    tab = with_example().open_tab("/cases")
    tab.click("Pays after being canceled")
    other = engineer("eve").open_tab(tab.address())
    expect not other.is_visible("Edit") and not other.is_visible("Delete")
    other.visit("{tab.address()}/edit")
    expect other.is_visible("Only Admin can change this case.")

    tab.click("Edit")
    tab.type("We tell them it ends in", "Canceled")
    tab.click("Save case")
    expect tab.is_visible("Agrees")
    tab.click("Delete")
    expect tab.has_text(css("dialog"), "A record of it and its discussion stays")
    tab.click("Delete case")
    expect tab.address() == "/cases" and tab.count(css("tbody a")) == 5
  })
}
