// Evidence that an engineer was shown a change's replay. A safeguard can't see a request, so each
// new entry in the history carries one of these. Its fields are private, so `of` is the only way to
// get one. Keep this file to that.
import calls { Seen }
import server/store
import ../share/impact { Stakes }

pub type Approval { pub readonly change_id: Text, pub readonly shown: Frozen<Stakes> }

pub Approval is store.Row

// `seen` is what the engineer's page showed, and `current` is what a save would do now.
pub fn of(change_id: Str, seen: Seen<Stakes>, current: Stakes) -> Approval {
  claim succeeds == (seen.value == current)
  claim if succeeds {
    result.change_id == change_id and result.shown.value == seen.value
  }

  seen.check_unchanged(
    current,
    message: "The rules or the cases have changed since you looked. Read the replay again before you save.",
  )

  Approval { change_id, shown: Frozen.of(seen.value) }
}
