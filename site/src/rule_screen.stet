// One state and event: its outcome, the cases that depend on it, and how it came to be so.
import widgets/relative_time { RelativeTime }
import ../../share/impact
import ../../share/rulebook { Outcome, Trigger }
import ../../src/account
import ../../src/cases
import ../../src/changes { ListedWithdrawal }
import ../../src/glossary
import ../../src/proposals
import ../../src/rules { PastOutcome }
import ./layout { Shell }
import ./marks { describe, OutcomeChip, StateChip, VerdictBadge }
import ./try_out { TryOut }

// The names are in the query string, because one such as ".." can't be part of a path.
view RuleScreen(state: Text = "", event: Text = "", proposal: Text = "") at "/rules/one" in Shell {
  live rule = await Server.rules.one(Trigger { state, event })
  live saved = await Server.cases.list()
  live me = await Server.account.me()
  live words = await Server.glossary.list()
  live open = await Server.proposals.list()
  live withdrawn = await Server.changes.withdrawn(Trigger { state, event })
  live trigger = Trigger { state, event }
  live visitors = @saved.filter(case => case.trail.triggers(case.details.script).has(@trigger))

  <title>{describe(@trigger)}</title>
  <header><h1>{describe(@trigger)}</h1></header>
  <div class="stack today" id="today">
    <p>
      <StateChip name={state}/> " + {event} → " <OutcomeChip outcome={@rule.outcome}/>
    </p>
    <p class="typed muted">
      {@rule.outcome?.note else "Nobody has recorded this yet, so any case that comes here stops."}
    </p>
  </div>
  for other in @open {
    if other.changes.first_where(it => it.trigger == @trigger) is some(change) {
      <p class="alert">
        <span>
          "{other.author} proposes " <OutcomeChip outcome={change.after}/> " here, in "
          <a href="/changes/{other.id}">{other.title}</a> "."
        </span>
      </p>
    }
  }
  <TryOut
    key={(state, event, proposal)}
    trigger={@trigger}
    today={@rule.outcome}
    words={@words}
    may_propose={@me.is_engineer}
    mine={@open.filter(it => it.is_mine)}
    first_choice={@open.first_where(it => it.is_mine and it.id == proposal)?.id else ""}
  />
  <div class="columns">
    <section id="visitors">
      <h2>"Cases that come here"</h2>
      if @visitors.is_empty() { <p class="empty">"No saved case comes to this rule."</p> }
      <ul class="list">
        for case in @visitors {
          <li>
            <div>
              <a href="/cases/{case.id}">{case.details.title}</a><small>{case.author}</small>
            </div>
            <VerdictBadge verdict={case.verdict}/>
          </li>
        }
      </ul>
    </section>
    <section id="past">
      <h2>"History"</h2>
      if @rule.past.is_empty() { <p class="empty">"This has never had an outcome."</p> }
      <ul class="list">
        for past in @rule.past { <PastRow past={past}/> }
      </ul>
    </section>
  </div>
  if not @withdrawn.is_empty() {
    <section id="withdrawn">
      <h2>"Withdrawn proposals"</h2>
      <ul class="list">
        for listed in @withdrawn { <WithdrawnRow proposal={listed}/> }
      </ul>
    </section>
  }
}

view PastRow(past: PastOutcome) {
  <li>
    <div>
      <a href="/changes/{past.change_id}">{past.title}</a>
      <small>"{past.author}, " <RelativeTime at={past.saved_at} is_past={true}/></small>
    </div>
    <OutcomeChip outcome={past.outcome}/>
  </li>
}

view WithdrawnRow(proposal: ListedWithdrawal) {
  <li>
    <div>
      <a href="/changes/{proposal.id}">{proposal.title}</a>
      <small>
        "Proposed by {proposal.author}. Withdrawn by {proposal.withdrawn_by}, "
        <RelativeTime at={proposal.withdrawn_at} is_past={true}/>
      </small>
    </div>
  </li>
}
