import calls { Seen }
import server/access_test { Customer }
import server/scenarios { Reply, TestClient, anonymous, checkpoint }
import server/two_worlds
import ../share/replay { Promises }
import ../share/rulebook { Outcome }
import ../share/standing { Standing }
import ../share/terms { Description }
import ./acceptances
import ./cases
import ./changes
import ./discussions
import ./example
import ./glossary
import ./helpers {
  accepting, case_of, engineer, invited, joined, mailed_code, promise, promising, propose, set_rule,
  signed_in, support, when, with_example,
}
import ./main { play }
import ./people
import ./proposals
import ./reset
import ./rules

// This fails if someone who has only joined can see or change what's another's, or if anyone can
// use what isn't for their role. It finds each export by itself.
test "each route keeps users apart" with scenarios {
  set_time_limit(5m)
  access_test.run(play, set_up_users, [
    :shared("/_calls/account/join"),
    :shared("/_calls/reset/*"),
  ])
}

// This plays a scene twice, changing only a secret, and fails if any route then sends an outsider
// something different.
test "only an admin can tell what a member's email address is" with scenarios {
  set_time_limit(5m)
  two_worlds.run(play, worlds => {
    (admin, (bo, _)) = (signed_in("admin"), invited("bo", :engineer))
    admin.send(Server.example.load())
    _ = worlds.secretly_either(
      owner: admin,
      outsiders: [copy bo, anonymous()],
      () => admin.post_call(Server.people.invite("Ann", "ann@example.com", :support)),
      () => admin.post_call(Server.people.invite("Ann", "amy@example.com", :support)),
    )

    // The test can't make up arguments for these three.
    id = bo.send(Server.cases.add(case_of("ann@example.com", "Trial", ["Period ends"], "Active")))
    bo.send(accepting(bo, [id]))
    _ = propose(bo, "Trial", "Period ends", :to("Active"))
    for outsider in [bo, anonymous()] { ask_about_a_rule(outsider) }
  })
}

test "someone who hasn't been let in can't tell what's in the reference" with scenarios {
  set_time_limit(5m)

  // Signing in is left out because the test would try it with the admin's own password, and the
  // new session's cookie is random.
  two_worlds.run(
    play,
    worlds => {
      (admin, newcomer) = (signed_in("admin"), joined("mal"))
      _ = worlds.secretly(
        owner: admin,
        outsiders: [copy newcomer, anonymous()],
        () => admin.post_call(Server.example.load()),
      )

      // The test can't make up arguments for this.
      for (name, outsider) in [("cy", newcomer), ("di", anonymous())] {
        ask_about_a_rule(outsider)
        _ = joined(name)
        since = checkpoint()
        outsider.send(Server.reset.send_link("{name}@example.com"))
        outsider.send(Server.reset.set_password(mailed_code(name, since), "another-password"))
      }
    },
    except: ["POST /_calls/account/sign_in"],
  )
}

test "someone who's waiting is refused a record just as if it had never existed" with scenarios {
  play(() => {
    (admin, mal) = (with_example(), joined("mal"))
    case = copy admin.send(Server.cases.list())[0]
    admin.send(Server.cases.delete(case.id, Seen.of(case.details)))
    proposal_id = propose(admin, "Past due", "Retries run out", :to("Paused"))
    admin.send(Server.proposals.withdraw(proposal_id))

    var replies = List<Reply>()
    replies.push(mal.post_call(Server.cases.deleted()))
    replies.push(mal.post_call(Server.changes.withdrawn(none)))
    for id in [case.id, proposal_id] {
      replies.push(mal.post_call(Server.cases.one(id)))
      replies.push(mal.post_call(Server.cases.may_take_over(id)))
      replies.push(mal.post_call(Server.changes.review(id)))
      replies.push(mal.post_call(Server.discussions.thread(id)))
    }

    unknown = mal.post_call(Server.cases.one("0"))
    expect unknown.text_at("code") == "waiting"
    for reply in replies { expect (reply.status(), reply.body) == (403, unknown.body) }
  })
}

// These take too many combinations of names for the test to try them all.
fn ask_about_a_rule(outsider: TestClient) {
  trigger = when("Past due", "Retries run out")
  _ = outsider.post_call(Server.rules.one(trigger))
  _ = outsider.post_call(Server.proposals.try_out(none, trigger, none))
  _ = outsider.post_call(Server.changes.withdrawn(trigger))
  script = case_of("A guess", trigger.state, [trigger.event], "Paused").script
  guess = Standing { script, ending: :reached("Canceled") }
  _ = outsider.post_call(Server.acceptances.accept(Seen.of(Map.of_pairs([(Text("0"), guess)]))))
}

// What a role may use is listed after `except`, so that a route that's added later is refused too.
const not_for_newcomers = """
  /_calls/* except /_calls/sign_out /_calls/reset/* /_calls/account/join /_calls/account/sign_in
  /_calls/session /_calls/account/my_name /_calls/account/change_password
  """

const not_for_support = """
  /_calls/people/* /_calls/example/* /_calls/glossary/* /_calls/proposals/* except /_calls/glossary/list
  /_calls/proposals/list /_calls/proposals/try_out
  """

// This is called for each of two users, on one server.
fn set_up_users(name: Str) -> Customer {
  (user, signed_out, admin) = (joined(name), joined("old-{name}"), signed_in("admin"))
  expect signed_out.post("/_calls/sign_out", "").status() == 204
  (sam, eve) = (support("sam-{name}"), engineer("eve-{name}"))
  (leaver, leaver_id) = invited("left-{name}", :engineer)
  use_the_reference(admin, sam, name)
  Customer {
    people: [user],
    staff: [copy admin, copy eve, copy sam],  // They may see the whole reference.
    staff_only: [not_for_newcomers],
    refused: [
      (signed_out, "/_calls/account/my_name"),
      (sam, not_for_support),
      (eve, "/_calls/people/* /_calls/example/*"),
    ],
    leavers: [(leaver, admin.new_call(Server.people.set_disabled(leaver_id, true)))],
  }
}

// Gives the routes rows to work on, and makes the calls that the test couldn't make up by itself.
fn use_the_reference(admin: TestClient, sam: TestClient, name: Str) {
  (state, event, action) = ("State of {name}", "Event of {name}", "Action of {name}")
  admin.send(Server.glossary.add(:state, state, Description {}))
  admin.send(Server.glossary.add(:event, event, Description {}))
  _ = propose(admin, state, event, :to(state))
  set_rule(admin, state, event, :to(state))
  admin.send(Server.glossary.add(:action, action, Description {}))
  outcome = Outcome { next: state, actions: Set.of([action]) }
  _ = sam.send(Server.proposals.try_out(none, when(state, event), outcome))

  admin.send(Server.glossary.add(:action, "Other {action}", Description {}))
  promises: Promises = [promise(action, :exactly(1)), promise("Other {action}", :at_least_once)]
  (gone, gone_id) = invited("gone-{name}")
  orphan = gone.send(Server.cases.add(promising(case_of(name, state, [event], state), promises)))
  admin.send(Server.people.set_disabled(gone_id, true))
  sam.send(Server.cases.take_over(orphan))
}
