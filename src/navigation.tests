// The bar that's on every screen.
import test_tabs { css }
import server/scenarios
import ./example { with_example }
import ./main { play }
import ./people { support }
import ./cases

with scenarios, test_tabs

test "Overview opens the overview from each other screen, by pointer or keyboard" {
  play(() => {
    (_, sam) = (with_example(), support("sam"))
    a_case: Text = "/cases/{sam.send(Server.cases.list())[0].id}"
    tab = sam.open_tab(each("/rules", "/cases", a_case, "/changes", "/glossary"))
    if each(true, false) {
      tab.click(css("nav a", showing: "Overview"))
    } else {
      tab.press_in("What Happens", "tab")
      tab.press("enter")
    }

    expect tab.address() == "/"
    expect tab.texts(css("#unsettled h3"))
      == ["Pays after being canceled", "Asks for a break while behind"]
    expect tab.texts(css("nav [aria-current=page]")) == ["Overview 2 unsettled"]
  })
}
