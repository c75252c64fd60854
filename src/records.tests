// What stays of a deleted case or a withdrawn proposal.
import test_tabs { css }
import server/scenarios { kill, start }
import ./cases { case_of, Details }
import ./example { with_example }
import ./main { play }
import ./people { invited, support }

with scenarios, test_tabs

test "someone whose case was taken over and deleted can see what happened" {
  play(() => {
    (admin, (sam, sam_id), sue) = (with_example(), invited("sam"), support("sue"))
    owes = case_of("Owes and pauses", "Past due", ["Retries run out"], "Paused")
    id = sam.send(Server.cases.add(Details { ..owes, story: "They ask for time." }))
    expect sam.send(Server.cases.count_unsettled()) == 3

    admin.send(Server.people.set_role(sam_id, :waiting))
    sues_tab = sue.open_tab("/cases/{id}")
    for button in ["Take it over", "Delete", "Delete case"] { sues_tab.click(button) }
    admin.send(Server.people.set_role(sam_id, :support))
    if each(false, true) {
      kill()
      start([])
    }

    expect sam.send(Server.cases.list()).size == 6 and sam.send(Server.cases.count_unsettled()) == 2
    tab = sam.open_tab("/cases/{id}")
    expect tab.texts(css("h1")) == ["Owes and pauses"] and tab.is_visible("They ask for time.")
    expect tab.texts(css("main .badge")) == ["Deleted"]
    expect tab.has_text(css("hgroup"), "Deleted by sue, ")
    expect tab.texts(css("#script dd")) == ["Past due", "Retries run out", "Paused"]
    expect tab.texts(css(".thread p")) == ["Took this case over from sam, who has left."]
    expect tab.count(css("main button, main form, .chart")) == 0
  })
}
