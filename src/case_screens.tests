import test_tabs { BrowserTab, css }
import server/scenarios
import ./example { with_example }
import ./main { play }
import ./people { support }

with scenarios, test_tabs

fn column(tab: BrowserTab, number: Int) -> List<Text> {
  tab.texts(css("tbody td:nth-child({number})"))
}

test "the list puts unsettled cases first, beside what the rules say" {
  play(() => {
    _ = with_example()
    tab = support("sam").open_tab("/cases")
    expect tab.texts(css("tbody a"))[..3] == [
      "Asks for a break while behind",
      "Pays after being canceled",
      "Cancels, then thinks again",
    ]
    expect column(tab, 2) == ["Stops early", "Disagrees", "Agrees", "Agrees", "Agrees", "Agrees"]
    expect column(tab, 3) == ["Paused", "Active", "Active", "Active", "Canceled", "Active"]
    expect column(tab, 4) == ["No rule", "Canceled", "Active", "Active", "Canceled", "Active"]

    tab.visit("/cases?search=retries")
    expect tab.texts(css("tbody a")) == ["Pays after being canceled", "Never updates their card"]
  })
}

test "an empty list says so" {
  play(() => {
    expect support("sam").open_tab("/cases").is_visible("Nobody has saved a case yet.")
  })
}

test "a case that disagrees is drawn ending in another lane than the one that it expects" {
  play(() => {
    tab = with_example().open_tab("/cases")
    tab.click("Pays after being canceled")
    expect tab.texts(css(".finding p"))
      == ["Customers are told Active, but the rules end in Canceled."]
    expect tab.texts(css(".steps .move"))
      == ["Active → Past due", "Past due → Canceled", "stays Canceled"]

    // The lanes' middles are at 20, 60 and 100.
    expect tab.texts(css(".lanes .state")) == ["Active", "Past due", "Canceled"]
    expect tab.attribute(css("path.current"), "d")
      == "M0 20 C55 20 45 60 100 60 C155 60 145 100 200 100 C255 100 245 100 300 100"
    expect place_of(tab, ".target") == "left: 100%; top: 20px;"
    expect place_of(tab, ".dot:last-child") == "left: 100%; top: 100px;"
  })
}

fn place_of(tab: BrowserTab, selector: Str) -> Text {
  tab.attribute(css(selector), "style") else ""
}

test "a case that stops is drawn up to the missing rule, and no further" {
  play(() => {
    tab = with_example().open_tab("/cases")
    tab.click("Asks for a break while behind")
    expect tab.has_text(css(".finding"), "but there's no rule for “Customer pauses” in Past due.")
    expect tab.texts(css(".lanes .state")) == ["Active", "Past due", "Paused"]
    expect tab.attribute(css("path.current"), "d") == "M0 20 C55 20 45 60 100 60 h50"
    expect place_of(tab, ".stop") == "left: 50%; top: 60px;" and tab.count(css(".dot")) == 2
    expect tab.texts(css(".unreached")) == ["Period ends"]
    expect tab.count(css(".steps li")) == 3
      and tab.has_text(css(".steps li:last-child"), "Not reached")
  })
}
