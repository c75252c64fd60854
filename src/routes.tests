import calls { Seen }
import test_tabs { css }
import server/scenarios { anonymous, becomes_true, served_routes }
import ../share/standing { Standing }
import ./acceptances { Ticked }
import ./helpers { case_of, joined, with_example }
import ./main { play }

with scenarios

// The body would take 20 seconds to arrive, so a quicker reply shows that it wasn't kept or
// decoded.
test "no route waits for a large request from someone who hasn't been let in" {
  play(() => {
    stranger = if each(true, false) { joined("mal") } else { anonymous() }
    body: Text = "\{\"a\":\"{"a".repeat(each(33_000, 300_000))}\"}"
    expect served_routes().has(("POST", "/_calls/acceptances/accept"))
    for (method, path) in served_routes() {
      // This one can't have a limit of its own, so test/strangers.py measures what it costs.
      if path == "/healthz" { continue }

      began = scenarios.now()
      reply = stranger.with_slow_body(20s).call(method, path.replace("*", "a"), body)
      expect (path, scenarios.now() - began < 10_000) == (path, true)
      if method == "POST" { expect reply.status() is 401 | 403 | 413 }
    }
  })
}

test "someone who's waiting is told so, however large their request, and stays signed in" {
  play(() => {
    mal = joined("mal")
    script = case_of("A guess", "Trial", ["Period ends"], "Active").script
    var ticked = Ticked()
    for id in 0..each(1, 1_000) {
      ticked["{id}"] = Standing { script, ending: :reached("Trial") }
    }

    expect mal.send(Server.acceptances.accept(Seen.of(ticked))) fails e
      and e.kind is :forbidden
      and e.code == "waiting"
      and e.message == "You've joined. Now ask an admin to let you in."
    expect mal.send(Server.account.my_name()) == "mal"
  })
}

// Each of these characters takes two bytes in a request.
test "someone who's waiting can still change one password of the greatest length to another" {
  play(() => {
    (mal, first, second) = (joined("mal"), `"\`.repeat(2_048), `\"`.repeat(2_048))
    mal.send(Server.account.change_password("a-password", first))
    signed_in = anonymous().post_call(Server.account.sign_in("mal@example.com", first))
    mal.with_login(signed_in).send(Server.account.change_password(first, second))
    anonymous().send(Server.account.sign_in("mal@example.com", second))
  })
}

// A query on a route that raises the server's limit for bodies is only run every two seconds.
test "a screen shows someone else's change at once" with test_tabs {
  play(() => {
    admin = with_example()
    tab = admin.open_tab("/")
    for count in 3..=5 {
      _ = admin.send(Server.cases.add(case_of("Stops", "Trial", ["Customer pauses"], "Trial")))
      expect becomes_true(1s, () => {
        tab.count(css("#unsettled h3")) == count
          and tab.texts(css("nav .badge")) == ["{count} unsettled"]
      })
    }
  })
}
