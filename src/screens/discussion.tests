// What a discussion says of the things that have happened.
import calls { Edit }
import test_tabs { css }
import server/scenarios
import ../cases { Details }
import ../helpers { case_of, details_of, one_rule_and_case }
import ../main { play }

with scenarios, test_tabs

test "a new title isn't noted in the discussion, but new events are" {
  play(() => {
    (sam, _, id) = one_rule_and_case()
    old_details = details_of(sam, id)
    renamed = Details { ..old_details, title: "Falls behind" }
    _ = sam.send(Server.cases.update(id, Edit.of(old_details, renamed)))
    longer = case_of("Falls behind", "Trial", ["Pays", "Fails"], "Past due")
    _ = sam.send(Server.cases.update(id, Edit.of(renamed, longer)))
    expect sam.open_tab("/cases/{id}").texts(css(".thread p"))
      == ["Changed the start from Active to Trial. Changed the events, which were: Fails."]
  })
}
