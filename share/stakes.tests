// README.md says how many cases fit in a save's request, going by these sizes.
test "a save sends more for a case only if it has totals or promises" {
  var case = CaseAtStake {
    id: "0".repeat(32),
    expected: "Active",
    before: :reached("Active"),
    after: :reached("Paused"),
  }

  expect json.encode(case).size == 120
  case.totals_before["Send reminder"] = 40
  case.totals_after["Send reminder"] = 40
  case.promises = [replay.Promise { action: "Send reminder", frequency: :exactly(40) }]
  expect json.encode(case).size == 260
}
