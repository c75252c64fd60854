// The first screen.
import test_tabs { css }
import server/scenarios { becomes_true }
import ../cases
import ../helpers {
  case_of, figures, one_rule_and_case, propose, saving, set_rule, signed_in, support, with_example,
}
import ../main { play }

with scenarios, test_tabs

test "a new server explains itself, and offers only its admin the example" {
  play(() => {
    reader = support("sam").open_tab("/")
    expect reader.is_visible("No engineer has recorded anything yet.")
    expect not reader.is_visible("Load an example")
    tab = signed_in("admin").open_tab("/")
    tab.click("Load an example")
    expect figures(tab) == ["4", "1", "1", "19 of 42"]
  })
}

test "the overview lists your own disagreements first, and the most wanted rule" {
  play(() => {
    (_, sam) = (with_example(), support("sam"))
    for title in ["One", "Two"] {
      _ = sam.send(Server.cases.add(case_of(title, "Trial", ["Customer pauses"], "Trial")))
    }

    tab = sam.open_tab("/")
    expect figures(tab) == ["4", "1", "3", "19 of 42"]
      and tab.texts(css("nav .badge")) == ["4 unsettled"]
    expect tab.texts(css("#unsettled h3"))
      == ["One", "Two", "Pays after being canceled", "Asks for a break while behind"]
    expect tab.texts(css("#missing a"))
      == ["“Customer pauses” in Trial", "“Customer pauses” in Past due"]
    expect tab.texts(css("#missing .muted")) == ["stops 2 cases", "stops 1 case"]

    tab.click("Cases that disagree")
    expect tab.texts(css("tbody a")) == ["Pays after being canceled"]
  })
}

test "support is warned of a proposal, and what it breaks stays listed until it's repaired" {
  play(() => {
    (sam, eve, case_id) = one_rule_and_case()
    (tab, case_tab) = (sam.open_tab("/"), sam.open_tab("/cases/{case_id}"))
    _ = propose(eve, "Trial", "Pays", :to("Active"))
    id = propose(eve, "Active", "Fails", :to("Canceled"))
    expect becomes_true(
      15s,
      () => tab.texts(css("#proposals .tally")) == ["1 broken", "No case affected"],
    )
    expect tab.is_visible("Every case ends as customers are told.")
    case_tab.reload()
    expect case_tab.texts(css(".alert"))
      == ["If eve's proposal Active, Fails: Canceled is saved, it will break this case."]

    eve.send(saving(eve, id))
    expect becomes_true(15s, () => tab.texts(css("#unsettled h3")) == ["Lapses"])
    set_rule(eve, "Active", "Fails", :to("Past due"))
    expect becomes_true(15s, () => tab.is_visible("Every case ends as customers are told."))
    expect tab.count(css("nav .badge")) == 0
  })
}
