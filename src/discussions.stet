// What has been said about a case or a change, and what has happened to it.
import server/backend { Tx, User }
import ../share/impact { Effect }
import ../share/replay { Script }
import ./state { colleague, Colleague, State }

pub type Comment = state.Comment

pub type Happening =
  | commented(Text)
  | rewrote(before: Script, after: Script)
  | took_over(from_name: Text)
  | changed_rules(change_id: Text, title: Text, effect: Effect)

pub data Entry { key id: Text, author: Text, at: Moment, happening: Happening }

// The oldest comes first. The subject is a case, a proposal, a saved change or a record.
export query thread(user: User, db: State, subject_id: Text) -> List<Entry> {
  caller = colleague(user)
  remarks = db.remarks_on(caller, subject_id).map(((id, remark)) => Entry {
    id,
    author: db.name_of(remark.author_id),
    at: remark.at,
    happening: match remark.content {
      :comment(text) => :commented(text)
      :rewrite(before, after) => :rewrote(before, after)
      :takeover(from_id) => :took_over(db.name_of(from_id))
    },
  })

  (changes_affecting(db, caller, subject_id) + remarks).sorted_by(entry => entry.at)
}

fn changes_affecting(db: State, caller: Colleague, case_id: Str) -> List<Entry> {
  db.saved_changes(caller).reversed().filter_map(((id, change)) => {
    difference = try change.impact.differences.first_where(it => it.case.id == case_id)
    some(Entry {
      id,
      author: db.name_of(change.author_id),
      at: change.saved_at,
      happening: :changed_rules(id, change.summary.title, difference.effect),
    })
  })
}

export mutation comment(user: User, edit db: State, edit tx: Tx, subject_id: Text, text: Comment) {
  db.add_comment(colleague(user), edit tx, subject_id, text)
}
