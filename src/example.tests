import server/scenarios { TestClient }
import ./account { signed_in }
import ./glossary { add_terms }
import ./main { play }
import ./people { engineer }
import ./cases

with scenarios

// Loads the example, and returns the admin, who is the author of its cases.
pub fn with_example() -> TestClient {
  admin = signed_in("admin")
  admin.send(Server.example.load())
  admin
}

test "the example has cases that agree, one that disagrees and one that stops" {
  play(() => {
    verdicts = with_example().send(Server.cases.list()).map(case => case.verdict)
    expect verdicts == [:agrees, :agrees, :agrees, :agrees, :disagrees, :stops]
  })
}

test "only an admin loads the example, and never over anyone's work" {
  play(() => {
    eve = engineer("eve")
    expect eve.send(Server.example.load()) fails e and e.kind is :forbidden
    add_terms(eve)
    expect with_example() fails e and e.message.contains("while the reference is empty")
  })
}
