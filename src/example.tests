import server/scenarios
import ./cases
import ./helpers { add_terms, engineer, with_example }
import ./main { play }

with scenarios

test "the example has cases that agree, one that disagrees and one that stops" {
  play(() => {
    verdicts = with_example().send(Server.cases.list()).map(case => case.verdict)
    expect verdicts == [:agrees, :agrees, :agrees, :agrees, :disagrees, :stops]
  })
}

test "only an admin loads the example, and never over anyone's work" {
  play(() => {
    eve = engineer("eve")
    expect eve.send(Server.example.load()) fails e and e.kind is :forbidden
    add_terms(eve)
    expect with_example() fails e and e.message.contains("while the reference is empty")
  })
}
