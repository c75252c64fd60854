// What a save sends back, to show that the replay which its engineer read is still true.
part of impact

// The part of an impact that an engineer's decision to save depends on. It leaves out what can
// change harmlessly meanwhile, such as a case's title or a new case that isn't affected.
pub data Stakes { changes: List<RuleChange>, cases: List<CaseAtStake> }

pub data CaseAtStake {
  id: Text,
  expected: Text,
  before: Ending,
  after: Ending,
  promises: Promises = [],
  totals_before: Totals = Map(),
  totals_after: Totals = Map(),
}

// A save sends one for each case that it affects, and a request's size is limited.
pub CaseAtStake is Json { omits_defaults = true }

pub fn Impact.stakes(self) -> Stakes {
  claim identical(result.changes, @changes) and result.cases.size == @differences.size
  claim every i, listed in @differences {
    result.cases[i].id == listed.case.id
      and result.cases[i].expected == listed.case.script.expected
      and result.cases[i].promises == listed.case.script.promises
      and result.cases[i].before == listed.before.ending
      and result.cases[i].after == listed.after.ending
      and identical(result.cases[i].totals_before, listed.before.totals)
      and identical(result.cases[i].totals_after, listed.after.totals)
  }

  cases = @differences.map(it => CaseAtStake {
    id: it.case.id,
    expected: it.case.script.expected,
    before: it.before.ending,
    after: it.after.ending,
    promises: it.case.script.promises,
    totals_before: it.before.totals,
    totals_after: it.after.totals,
  })

  Stakes { changes: @changes, cases }
}

// Either the case keeps its ending and its totals, or it was shown with its promises, its new
// ending, and its totals before and after.
pub spec fn is_announced(shown: Stakes, case: Case, before: Trail, after: Trail) -> Bool {
  (after.ending == before.ending and after.totals == before.totals) or any seen in shown.cases {
    seen.id == case.id
      and seen.promises == case.script.promises
      and seen.after == after.ending
      and seen.totals_before == before.totals
      and seen.totals_after == after.totals
  }
}
