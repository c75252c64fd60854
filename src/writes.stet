// Every write to the reference's tables. Each takes a caller whom access.stet has checked.
part of state

// ## States, events and actions

// What a reader can tell a name by. Pasted text may have characters that can't be seen.
fn appearance(name: Str) -> Text {
  var seen: Text = ""
  for c in name.chars {
    if c.is_space() or (unicode.is_printable(c) and not unicode.is_default_ignorable(c)) {
      seen.push_char(c)
    }
  }

  unicode.name_key(unicode.words(seen).join(" "))
}

pub fn State.add_term(edit self, _: Engineer, kind: Kind, name: Name, description: Description) {
  looks = appearance(name)
  if looks.is_empty() { fail calls.invalid("Enter a name.", field: "name") }

  // The unique index doesn't go by this, since a store that had such a pair then wouldn't start.
  if @terms.all().keys().first_where(other => appearance(other) == looks) is some(taken) {
    fail calls.invalid("“{taken}” is already in the glossary.", field: "name")
  }

  last = @terms.all().values().map(term => term.position).max() else 0
  @terms.insert(name, SavedTerm { kind, description, position: last + 1 })
}

pub fn State.describe_term(edit self, engineer: Engineer, name: Str, description: Description) {
  @terms.put(name, SavedTerm { ..@term(engineer, name), description })
}

// Puts a term just before another of its kind, or else last.
pub fn State.move_term(edit self, engineer: Engineer, name: Str, before: Text?) {
  var order = @terms_of(@term(engineer, name).kind).map(term => Text(term.name))
  order.retain(other => other != name)
  order.insert(order.find_where(other => other == before) else order.size, name)
  for position, key in order {
    _ = @terms.update(key, term => { term.position = position })
  }
}

pub fn State.remove_term(edit self, _: Engineer, name: Str) {
  if @use_of(name) is some(user) {
    fail calls.invalid("“{name}” can't be removed, because {user} needs it.")
  }

  @terms.remove(name)
}

// ## Cases

pub fn State.add_case(edit self, caller: Colleague, id: Str, details: CaseDetails) {
  // A case is accepted whatever the rules make of it, or a disagreement could never be recorded.
  claim succeeds == (old self).has_terms_of(details.script)
  claim if succeeds {
    @cases.row(id) == SavedCase { author_id: caller.id, details }
  }

  if not @has_terms_of(details.script) { fail calls.invalid(unknown_term) }
  @cases.insert(id, SavedCase { author_id: caller.id, details })
}

pub fn State.rewrite_case(
  edit self,
  caller: Colleague,
  edit tx: saved_state.Tx,
  id: Str,
  details: CaseDetails,
) {
  claim succeeds
    == ((old @cases).row(id)?.author_id == caller.id and (old self).has_terms_of(details.script))
  claim if succeeds {
    @cases.row(id) == SavedCase { author_id: caller.id, details }
  }

  case = @own_case(caller, id)
  if not @has_terms_of(details.script) { fail calls.invalid(unknown_term) }
  @cases.put(id, SavedCase { ..case, details })
  if details.script != case.details.script {
    @add_remark(caller, edit tx, id, :rewrite(case.details.script, details.script))
  }
}

// Gives each of these cases its new script, by id.
pub fn State.rewrite_scripts(
  edit self,
  caller: Colleague,
  edit tx: saved_state.Tx,
  scripts: Map<Text, Script>,
) {
  spec was = old self
  claim if succeeds {
    every id, script in scripts { @has_rewritten(was, caller, id, script) }
  }

  claim every id: Text {
    if not scripts.has(id) { identical(@cases.row(id), was.cases.row(id)) }
  }

  for id, script in scripts {
    invariant every other: Text {
      if scripts.has(other) and not _rest.has(other) {
        @has_rewritten(was, caller, other, scripts[other])
      } else {
        identical(@cases.row(other), was.cases.row(other))
      }
    }

    // The safeguards need these two. Each new remark notes a real edit, and each edit has its note.
    invariant every key: (Text, Text) {
      identical(@remarks.row(key), was.remarks.row(key))
        or (was.remarks.row(key) is none
          and @remarks.row(key) is some(note)
          and note.author_id == caller.id
          and scripts.has(key.0)
          and not _rest.has(key.0)
          and was.cases.row(key.0) is some(case)
          and case.details.script != scripts[key.0]
          and note.content == :rewrite(case.details.script, scripts[key.0]))
    }

    invariant every other: Text {
      if was.cases.row(other) is some(before)
          and @cases.row(other) is some(after)
          and before.details.script != after.details.script {
        any key: (Text, Text) {
          key.0 == other
            and was.remarks.row(key) is none
            and @remarks.row(key)?.content == :rewrite(before.details.script, after.details.script)
        }
      }
    }

    @rewrite_case(caller, edit tx, id, CaseDetails { ..@case(caller, id).details, script })
  }
}

// The case was the caller's, and all that has changed is that it has this script.
pub spec fn State.has_rewritten(
  self,
  was: State,
  caller: Colleague,
  id: Text,
  script: Script,
) -> Bool {
  was.cases.row(id) is some(before)
    and before.author_id == caller.id
    and @cases.row(id) is some(after)
    and after.author_id == before.author_id
    and after.details.title == before.details.title
    and after.details.story == before.details.story
    and identical(after.details.script, script)
}

pub fn State.take_over_case(edit self, caller: Colleague, edit tx: saved_state.Tx, id: Str) {
  case = @case(caller, id)
  if not caller.may_take_over(tx.members, case) {
    fail calls.forbidden("Only support can take over a case, and only once its author has left.")
  }

  @cases.put(id, SavedCase { ..case, author_id: caller.id })
  @add_remark(caller, edit tx, id, :takeover(case.author_id))
}

pub fn State.delete_case(edit self, caller: Colleague, id: Str, now: Moment) {
  last = @own_case(caller, id)
  position = @deleted_cases.size() + 1
  @cases.remove(id)
  @deleted_cases.insert(id, Record { last, removed_by_id: caller.id, removed_at: now, position })
}

// ## Proposals

pub fn State.open_proposal(edit self, engineer: Engineer, id: Str, summary: Summary, now: Moment) {
  @proposals.insert(id, Proposal { author_id: engineer.id, summary, opened_at: now })
}

pub fn State.reword_proposal(edit self, engineer: Engineer, id: Str, summary: Summary) {
  @proposals.put(id, Proposal { ..@own_proposal(engineer, id), summary })
}

// The outcome that a trigger would have if this proposal were saved.
spec fn State.proposed_outcome(self, id: Str, trigger: Trigger) -> Outcome? {
  if @proposals.row(id) is some(open) and open.edits.has(trigger) {
    open.edits[trigger]
  } else {
    @stored_outcome(trigger)
  }
}

// Proposing a rule as it already is takes back any earlier edit to it.
pub fn State.propose(edit self, engineer: Engineer, id: Str, trigger: Trigger, outcome: Outcome?) {
  claim if succeeds {
    every other: Trigger {
      @proposed_outcome(id, other)
        == if other == trigger { outcome } else { (old self).proposed_outcome(id, other) }
    }
  }

  var proposal = @own_proposal(engineer, id)
  if not @has_terms_of_rule(trigger, outcome) { fail calls.invalid(unknown_term) }

  if outcome != @outcomes.get((trigger.state, trigger.event))?.outcome {
    proposal.edits[trigger] = outcome
  } else if proposal.edits.swap_remove(trigger) is none {
    fail calls.invalid("That's how the rule is already.")
  }

  @proposals.put(id, proposal)
}

pub fn State.take_back(edit self, engineer: Engineer, id: Str, trigger: Trigger) {
  claim if succeeds {
    every other: Trigger {
      @proposed_outcome(id, other)
        == if other == trigger {
          @stored_outcome(other)
        } else {
          (old self).proposed_outcome(id, other)
        }
    }
  }

  var proposal = @own_proposal(engineer, id)
  _ = proposal.edits.swap_remove(trigger)
  @proposals.put(id, proposal)
}

pub fn State.withdraw_proposal(edit self, caller: Colleague, id: Str, now: Moment) {
  last = @proposal(caller, id)
  if not caller.may_withdraw(last) {
    fail calls.forbidden("Only its author or an admin can withdraw a proposal.")
  }

  position = @withdrawn_proposals.size() + 1
  @proposals.remove(id)
  @withdrawn_proposals.insert(id, Record {
    last,
    removed_by_id: caller.id,
    removed_at: now,
    position,
  })
}

// ## Saving a change

// This is the only function that changes the rules. `seen` is what the engineer was shown.
pub fn State.save_proposal(
  edit self,
  engineer: Engineer,
  id: Str,
  seen: Seen<Stakes>,
  now: Moment,
) {
  spec was = old self

  // Only its author saves a proposal, and only if what they were shown is still true.
  spec is_approved = was.proposals.row(id) is some(open)
    and open.author_id == engineer.id
    and seen.value == was.replay(open.edits).stakes()
  claim if succeeds { is_approved }

  // It's only refused otherwise if it changes nothing, or names what isn't in the glossary.
  spec is_sound = not seen.value.changes.is_empty()
    and every change in seen.value.changes { was.has_terms_of_rule(change.trigger, change.after) }
  claim if is_approved and is_sound { succeeds }

  // The rules become what was proposed, and no other rule changes.
  claim if succeeds {
    every trigger: Trigger {
      @stored_outcome(trigger) == was.proposed_outcome(id, trigger)
    }
  }

  // The harm would be a stored case that the stored rules now end differently or give other totals,
  // and so perhaps a broken promise, without the engineer having been shown that.
  claim if succeeds and @book() returns book {
    every case in was.cases_to_replay() {
      if impact.trail(book, case.script) returns after {
        impact.is_announced(seen.value, case, impact.trail(was.book(), case.script), after)
      }
    }
  }

  // The proposal moves to the history, with its own words and that same replay.
  claim if succeeds and was.proposals.row(id) is some(open) {
    @proposals.row(id) is none
      and @history.row(id) is some(record)
      and record.number == was.history.size() + 1
      and record.summary == open.summary
      and record.impact.value == was.replay(open.edits)
  }

  proposal = @own_proposal(engineer, id)
  found = @replay(proposal.edits)
  spec edits = proposal.edits
  approved = approval.of(id, seen, found.stakes())
  if found.changes.is_empty() { fail calls.invalid("This proposal doesn't change any rule.") }

  prove if is_sound {
    every i, change in found.changes {
      seen.value.changes[i] == change and @has_terms_of_rule(change.trigger, change.after)
    }
  }

  for done, change in found.changes {
    invariant every i in 0..done {
      identical(@stored_outcome(found.changes[i].trigger), found.changes[i].after)
    }

    invariant every trigger: Trigger {
      identical(@stored_outcome(trigger), was.stored_outcome(trigger))
        or any listed in found.changes { listed.trigger == trigger }
    }

    @set_rule(change.trigger, change.after)
  }

  @proposals.remove(id)
  @history.insert(id, SavedChange {
    number: @history.size() + 1,
    author_id: engineer.id,
    summary: proposal.summary,
    saved_at: now,
    impact: Frozen.of(found),
    approval: approved,
  })

  spec proposed = rulebook.edited(was.book(), edits)
  prove every trigger: Trigger { @stored_outcome(trigger) == proposed.get(trigger) }
  proof if @book() returns book {
    impact.stakes_have_each_affected(was.book(), proposed, book, was.cases_to_replay(), seen.value)
  }
}

fn State.set_rule(edit self, trigger: Trigger, wanted: Outcome?) {
  if not @has_terms_of_rule(trigger, wanted) { fail calls.invalid(unknown_term) }

  key = (trigger.state, trigger.event)
  if wanted is some(outcome) {
    @outcomes.put(key, SavedRule { outcome })
  } else {
    @outcomes.remove(key)
  }
}

// ## Discussions

pub fn State.add_comment(
  edit self,
  caller: Colleague,
  edit tx: saved_state.Tx,
  subject_id: Str,
  text: Comment,
) {
  if not @has_subject(subject_id) { fail calls.not_found("That has been deleted or withdrawn.") }
  @add_remark(caller, edit tx, subject_id, :comment(text))
}

fn State.add_remark(
  edit self,
  caller: Colleague,
  edit tx: saved_state.Tx,
  subject_id: Str,
  content: RemarkContent,
) {
  @remarks.insert((subject_id, tx.new_id()), Remark { author_id: caller.id, at: tx.now, content })
}
