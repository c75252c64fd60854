// Accepting the rules' endings for the cases that a change broke, in one go.
import calls { Seen }
import server/backend { Tx, User }
import ../share/impact
import ../share/replay { Script }
import ../share/rulebook { Rulebook }
import ../share/standing { Standing }
import ./cases { ShownCase }
import ./roles { Role }
import ./state { Colleague, colleague, SavedCase, State }

spec fn marked_broken(db: State, change_id: Text, id: Text) -> Bool {
  db.stored_change(change_id) is some(change) and any listed in change.impact.differences {
    listed.case.id == id and listed.effect is :broken
  }
}

// The cases that a saved change marked Broken and that are unsettled today, as they are now. A
// proposal has none.
export query left_unsettled(user: User, db: State, change_id: Text) -> List<ShownCase> {
  claim succeeds == (user.role >= Role.support.rank())
  claim if succeeds {
    every case in result {
      db.stored_case(case.id) is some(saved)
        and cases.is_true_to(case, db.stored_rules(), case.id, saved)
        and marked_broken(db, change_id, case.id)
        and case.verdict != :agrees
    }
  }

  claim if succeeds { result.all_distinct(case => case.id) }

  // The harm would be to say that no broken case remains when one does.
  claim if succeeds {
    every (id, saved) in db.stored_cases() {
      if marked_broken(db, change_id, id)
          and not replay.is_settled(db.stored_rules(), saved.details.script) {
        any case in result { case.id == id }
      }
    }
  }

  caller = colleague(user)
  change = db.saved_change(caller, change_id) else return []
  broken =
    Set.of(change.impact.differences.filter(it => it.effect is :broken).map(it => it.case.id))
  prove every id: Text { broken.has(id) == marked_broken(db, change_id, id) }
  book = db.rulebook(caller)
  rows = db.all_cases(caller).filter(((id, _)) => broken.has(id))
  prove rows.all_distinct(row => row.0)
  replayed = rows.map(((id, saved)) => cases.shown(db, caller, book, id, saved))
  prove replayed.all_distinct(case => case.id)
  replayed.filter(case => case.verdict != :agrees)
}

// The cases to accept, by id.
pub type Ticked = Map<Text, Standing>

// Does for each case what `cases.accept_ending` does for one, so they all have to be the caller's
// own. If one is refused, the store undoes the rest.
export mutation accept(user: User, edit db: State, edit tx: Tx, seen: Seen<Ticked>) {
  spec was = old db

  // Every ticked case was the caller's, was still as it was shown, and became what was shown.
  claim if succeeds {
    every id, shown in seen.value {
      was.stored_case(id) is some(before)
        and db.stored_case(id) is some(after)
        and before.author_id == user.id
        and is_current(shown, was.stored_rules(), before)
        and is_accepted(shown, before, after)
    }
  }

  // The harm would be a case that was accepted and still disagrees, or a change to anything else.
  claim if succeeds {
    every id, _ in seen.value {
      db.stored_case(id) is some(after)
        and replay.is_settled(db.stored_rules(), after.details.script)
    }
  }

  claim db.has_rules_and_history_of(was)
  claim every id: Text {
    if not seen.value.has(id) { db.stored_case(id) == was.stored_case(id) }
  }

  caller = colleague(user)
  book = db.rulebook(caller)
  current = standings(db, caller, book, seen.value)
  seen.check_unchanged(
    current,
    message: "The rules or the cases have changed since you looked, so nothing was accepted. Look at the list again.",
  )

  prove every id, shown in seen.value { current.get(id) == shown }
  prove every id, shown in seen.value {
    was.stored_case(id) is some(before) and is_current(shown, book, before)
  } by {
    if was.stored_case(id) is some(before) and current.get(id) is some(found) {
      equal_is_current(shown, found, book, before)
    }
  }

  db.rewrite_scripts(caller, edit tx, accepted(seen.value))
  prove every id, shown in seen.value {
    db.stored_case(id) is some(after) and replay.is_settled(book, after.details.script)
  } by {
    if was.stored_case(id) is some(before) and db.stored_case(id) is some(after) {
      what_is_shown_agrees(shown, book, before, after.details.script)
    }
  }
}

// How these cases stand now. Any that has been deleted is left out.
fn standings(db: State, caller: Colleague, book: Rulebook, ticked: Ticked) -> Ticked {
  claim every id, standing in result {
    db.stored_case(id) is some(case) and is_current(standing, book, case)
  }

  var found = Ticked()
  for id, _ in ticked {
    invariant every known, standing in found {
      db.stored_case(known) is some(case) and is_current(standing, book, case)
    }

    if db.find_case(caller, id) is some(case) {
      found[id] = Standing.of(case.details.script, impact.trail(book, case.details.script))
    }
  }

  found
}

// What each case becomes. It fails if one stops early.
fn accepted(ticked: Ticked) -> Map<Text, Script> {
  claim if succeeds {
    every id: Text {
      if ticked.get(id) is some(shown) {
        result.get(id) is some(script) and would_become(shown, script)
      } else {
        not result.has(id)
      }
    }
  }

  var scripts = Map<Text, Script>()
  for id, standing in ticked {
    invariant every other: Text {
      if ticked.get(other) is some(shown) and not _rest.has(other) {
        scripts.get(other) is some(script) and would_become(shown, script)
      } else {
        not scripts.has(other)
      }
    }

    scripts[id] = cases.accepted_script(standing)
  }

  scripts
}

// ## What the claims on accepting mean

// What was shown is how the case stands under these rules.
spec fn is_current(shown: Standing, book: Rulebook, case: SavedCase) -> Bool {
  impact.trail(book, case.details.script) returns _
    and shown.script == case.details.script
    and shown.ending == impact.trail(book, case.details.script).ending
    and shown.totals == impact.trail(book, case.details.script).totals
}

proof fn equal_is_current(shown: Standing, found: Standing, book: Rulebook, case: SavedCase) {
  require found == shown and is_current(found, book, case)

  claim is_current(shown, book, case)
}

// The page shows this same script as what the case would expect.
spec fn would_become(shown: Standing, script: Script) -> Bool {
  shown.ending is :reached(name)
    and shown.script.accepting(name, shown.totals) returns _
    and script == shown.script.accepting(name, shown.totals)
}

proof fn what_is_shown_agrees(shown: Standing, book: Rulebook, case: SavedCase, script: Script) {
  require is_current(shown, book, case) and would_become(shown, script)

  claim replay.is_settled(book, script)
}

// The case became what was shown, and nothing else about it changed.
spec fn is_accepted(shown: Standing, before: SavedCase, after: SavedCase) -> Bool {
  would_become(shown, after.details.script)
    and after.author_id == before.author_id
    and after.details.title == before.details.title
    and after.details.story == before.details.story
}
