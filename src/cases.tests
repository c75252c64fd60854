import tasks
import test_tabs
import server/scenarios
import ./discussions
import ./helpers {
  add_terms, case_of, details_of, engineer, expecting, invited, joined, saved_case, signed_in,
  support,
}
import ./main { play }
import ./people

with scenarios

fn converts() -> Details { case_of("Converts", "Trial", ["Pays"], "Active") }

test "its author saves, edits and deletes a case, which colleagues can read" {
  play(() => {
    (sam, eve) = (support("sam"), engineer("eve"))
    add_terms(eve)
    id = sam.send(Server.cases.add(converts()))
    edited = sam.send(Server.cases.update(id, expecting(converts(), "Canceled")))
    listed = eve.send(Server.cases.list())
    expect listed.map(it => (it.author, it.is_mine, it.details.script.expected))
      == [("sam", false, "Canceled")]

    sam.send(Server.cases.delete(id, Seen.of(edited)))
    expect eve.send(Server.cases.one(id)) is :deleted(record) and record.details == edited
    expect eve.send(Server.cases.one("0")) fails e and e.message == "That case has been deleted."
  })
}

test "nobody changes or deletes someone else's case, whatever their role" {
  play(() => {
    sam = support("sam")
    add_terms(engineer("eve"))
    id = sam.send(Server.cases.add(converts()))
    (other, _) = invited("bo", each(Role.support, Role.engineer, Role.admin))
    expect other.send(Server.cases.update(id, expecting(converts(), "Canceled"))) fails e
      and e.message == "Only sam can change this case."
    expect other.send(Server.cases.delete(id, Seen.of(converts()))) fails e and e.kind is :forbidden
    expect details_of(sam, id) == converts()
  })
}

test "a screen that's out of date can't overwrite or delete a case" {
  play(() => {
    sam = support("sam")
    add_terms(engineer("eve"))
    id = sam.send(Server.cases.add(converts()))
    _ = sam.send(Server.cases.update(id, expecting(converts(), "Canceled")))
    expect sam.send(Server.cases.update(id, expecting(converts(), "Trial"))) fails e
      and e.code == "changed_elsewhere"
    expect sam.send(Server.cases.delete(id, Seen.of(converts()))) fails e
      and e.code == "changed_elsewhere"
  })
}

test "a case can only name states and events from the glossary, each in its place" {
  play(() => {
    eve = engineer("eve")
    add_terms(eve)
    id = eve.send(Server.cases.add(converts()))
    for wrong in [
      case_of("Unknown start", "Frozen", ["Pays"], "Active"),
      case_of("A state as an event", "Trial", ["Pays", "Active"], "Active"),
      case_of("An event as an ending", "Trial", ["Pays"], "Pays"),
    ] {
      expect eve.send(Server.cases.add(wrong)) fails e and e.message.contains("in the glossary")
      expect eve.send(Server.cases.update(id, Edit.of(converts(), wrong))) fails e
        and e.message.contains("in the glossary")
    }
  })
}

test "someone who hasn't been let in can't read or add cases" {
  play(() => {
    (eve, mal) = (engineer("eve"), joined("mal"))
    add_terms(eve)
    id = eve.send(Server.cases.add(converts()))
    expect mal.send(Server.cases.list()) fails e and e.kind is :forbidden
    expect mal.send(Server.cases.one(id)) fails e and e.kind is :forbidden
    expect mal.send(Server.cases.add(converts())) fails e and e.kind is :forbidden
  })
}

test "once its author has left, a case can be taken over by support, but not by an engineer"
    with test_tabs {
  play(() => {
    ((sam, sam_id), bo, eve, admin) =
      (invited("sam"), support("bo"), engineer("eve"), signed_in("admin"))
    add_terms(eve)
    id = sam.send(Server.cases.add(converts()))
    expect bo.send(Server.cases.take_over(id)) fails e and e.kind is :forbidden
    expect not bo.open_tab("/cases/{id}").is_visible("Take it over")

    admin.send(
      each(Server.people.set_disabled(sam_id, true), Server.people.set_role(sam_id, :waiting))
    )
    for other in [eve, admin] {
      expect not other.send(Server.cases.may_take_over(id))
      expect other.send(Server.cases.take_over(id)) fails e and e.kind is :forbidden
    }

    tab = bo.open_tab("/cases/{id}")
    tab.click("Take it over")
    expect tab.is_visible("Took this case over from sam, who has left.") and tab.is_visible("Edit")
    expect support("cy").send(Server.cases.take_over(id)) fails e and e.kind is :forbidden
  })
}

test "of two people who take over a case at once, exactly one gets it" {
  play(() => {
    ((sam, sam_id), takers) = (invited("sam"), [support("bo"), support("cy")])
    add_terms(engineer("eve"))
    id = sam.send(Server.cases.add(converts()))
    signed_in("admin").send(Server.people.set_disabled(sam_id, true))
    simulate(only: [], () => {
      statuses = tasks.map_index(2, i => takers[i].post_call(Server.cases.take_over(id)).status())
      expect statuses.sorted() == [200, 403]
      expect takers.map(it => saved_case(it, id).is_mine) == statuses.map(it => it == 200)
      expect takers[0].send(Server.discussions.thread(id)).map(it => it.happening)
        == [:took_over("sam")]
    })
  })
}
