// The list of cases.
import test_tabs { BrowserTab, css }
import server/scenarios
import ../cases
import ../helpers { support, two_failures, with_example }
import ../main { play }

with scenarios, test_tabs

fn column(tab: BrowserTab, number: Int) -> List<Text> {
  tab.texts(css("tbody td:nth-child({number})"))
}

test "the list puts unsettled cases first, beside what the rules say" {
  play(() => {
    _ = with_example()
    tab = support("sam").open_tab("/cases")
    expect tab.texts(css("tbody a"))[..3] == [
      "Asks for a break while behind",
      "Pays after being canceled",
      "Cancels, then thinks again",
    ]
    expect column(tab, 2) == ["Stops early", "Disagrees", "Agrees", "Agrees", "Agrees", "Agrees"]
    expect column(tab, 3) == ["Paused", "Active", "Active", "Active", "Canceled", "Active"]
    expect column(tab, 4) == ["No rule", "Canceled", "Active", "Active", "Canceled", "Active"]

    tab.visit("/cases?search=retries")
    expect tab.texts(css("tbody a")) == ["Pays after being canceled", "Never updates their card"]
  })
}

test "an empty list says so" {
  play(() => {
    expect support("sam").open_tab("/cases").is_visible("Nobody has saved a case yet.")
  })
}

test "the list of cases says why one disagrees though it ends as expected" {
  play(() => {
    (_, sam) = (with_example(), support("sam"))
    _ = sam.send(Server.cases.add(two_failures()))
    expect sam.open_tab("/cases").texts(css("tbody .unkept li"))
      == ["Unkept: Send reminder exactly once, but the total is 2."]
  })
}
