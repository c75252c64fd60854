// The first screen, which keeps every disagreement in view until it's settled.
import icons { Icon }
import ../../share/replay { Verdict }
import ../../share/rulebook { Trigger }
import ../../src/account { Me }
import ../../src/cases { ShownCase }
import ../../src/example
import ../../src/glossary
import ../../src/proposals
import ../../src/rules
import ./changes_screen { OpenProposals }
import ./finding { Finding }
import ./layout { Shell }
import ./marks { describe, rule_address, verdict_tone }
import ./path_chart { PathChart }

// Only the first few unsettled cases are drawn, so that a long list can still be skimmed.
const charts_shown = 3

view Overview() at "/" in Shell {
  live me = await Server.account.me()
  live words = await Server.glossary.list()
  live recorded = await Server.rules.list()
  live saved = await Server.cases.list()
  live open = await Server.proposals.list()

  <title>"Overview"</title>
  <header>
    <hgroup>
      <h1>"What happens to the subscription"</h1>
      <p>"Do the rules do what support tells customers they do?"</p>
    </hgroup>
    if not @words.events.is_empty() {
      <a class="button primary" href="/cases/new"><Icon name={icons.plus}/>"New case"</a>
    }
  </header>
  if @words.states.is_empty() and @words.events.is_empty() and @words.actions.is_empty() {
    <GettingStarted me={@me}/>
    return
  }
  <dl class="stats">
    <VerdictCount label="Cases that agree" verdict={:agrees} saved={@saved}/>
    <VerdictCount label="Cases that disagree" verdict={:disagrees} saved={@saved}/>
    <VerdictCount label="Cases that stop early" verdict={:stops} saved={@saved}/>
    <div>
      <dt>"Rules recorded"</dt>
      <dd>"{@recorded.size} of {@words.states.size * @words.events.size}"</dd>
    </div>
  </dl>
  <div class="columns overview">
    <Unsettled saved={@saved}/>
    <OpenProposals listed={@open}/>
    <MissingRules saved={@saved}/>
  </div>
}

view VerdictCount(label: Str, verdict: Verdict, saved: [ShownCase]) {
  live count = saved.count(case => case.verdict == verdict)

  <div>
    <dt><a href="/cases?filter=verdict:{verdict.name}">{label}</a></dt>
    <dd class={if @count > 0 { verdict_tone(verdict) } else { "muted" }}>
      "{@count}"
    </dd>
  </div>
}

// The person's own cases come first, since only they can edit those.
view Unsettled(saved: [ShownCase]) {
  live unsettled = saved.filter(case => case.verdict != :agrees).sorted_by(case => not case.is_mine)

  <section id="unsettled">
    <h2>"To settle"</h2>
    if saved.is_empty() {
      <p class="empty">"Save a case, and it's checked against the rules from then on."</p>
    } else if @unsettled.is_empty() {
      <p class="empty"><Icon name={icons.circle_check}/>"Every case ends as customers are told."</p>
    }
    <div class="stack">
      for i, case in @unsettled {
        <article class="card stack summary">
          <div class="row">
            <h3><a href="/cases/{case.id}">{case.details.title}</a></h3>
            <small class="muted">
              if case.is_mine { "Yours" } else { "{case.author}" }
            </small>
          </div>
          <Finding script={case.details.script} trail={case.trail}/>
          if i < charts_shown {
            <PathChart script={case.details.script} trail={case.trail}/>
          }
        </article>
      }
    </div>
  </section>
}

// The rules that cases stop at, with the one that stops most first.
fn gaps_in(saved: [ShownCase]) -> List<(Trigger, Int)> {
  var counts = Map<Trigger, Int>()
  for case in saved {
    if case.trail.ending is :stopped(gap) { counts.get_or_insert(gap, 0) += 1 }
  }

  counts.map((gap, count) => (copy gap, count)).sorted_by(((_, count)) => -count)
}

view MissingRules(saved: [ShownCase]) {
  live gaps = gaps_in(saved)

  <section id="missing">
    <h2>"Missing rules"</h2>
    if @gaps.is_empty() { <p class="empty">"No case is waiting for a rule."</p> }
    <ul class="list wrapping">
      for (gap, count) in @gaps key gap {
        <li>
          <div><a href={rule_address(gap)}>{describe(gap)}</a></div>
          <span class="muted">"stops {count.with_noun("case", "cases")}"</span>
        </li>
      }
    </ul>
  </section>
}

view GettingStarted(me: Me) {
  <div class="columns">
    <div class="card stack">
      <h2>"1. Record the rules"</h2>
      <p>"Engineers name the states and events, and say what each event does in each state."</p>
    </div>
    <div class="card stack">
      <h2>"2. Save some cases"</h2>
      <p>"Support invents customers, and saves the ending that each would be told to expect."</p>
    </div>
    <div class="card stack">
      <h2>"3. Replay before changing"</h2>
      <p>"Each proposed change shows which cases it would break, and which it would repair."</p>
    </div>
  </div>
  <div class="row">
    if me.is_engineer {
      <a class="button primary" href="/glossary">"Name the first states"</a>
    } else {
      <p class="muted">"No engineer has recorded anything yet."</p>
    }
    if me.is_admin {
      <button on.click={await Server.example.load()}>"Load an example"</button>
      <small class="muted">"The example's rules will stay in the history."</small>
    }
  </div>
}
