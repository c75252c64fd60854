// Shows what a change does to the saved cases.
import ../../share/impact { Difference, Effect, Impact, Tally }
import ./marks { EndingChip, StateChip }
import ./path_chart { PathChart }
import ./totals { ChangedTotals, PromiseWords, UnkeptPromises }

table effect_label(effect: Effect) -> Str {
  :broken    => "Broken"
  :repaired  => "Repaired"
  :shifted   => "Still unsettled"
  :recounted => "Different actions"
  :rerouted  => "New path"
}

pub table effect_tone(effect: Effect) -> Literal {
  :broken    => "danger"
  :repaired  => "success"
  :shifted   => "warning"
  :recounted => "primary"
  :rerouted  => ""
}

table effect_meaning(effect: Effect) -> Str {
  :broken    => "No longer end as expected"
  :repaired  => "Now end as expected"
  :shifted   => "End differently, but not as expected"
  :recounted => "End the same, with other totals"
  :rerouted  => "End the same, by another route"
}

pub view ImpactView(found: Impact) {
  live worst_first = found.differences.sorted_by(it => Int(it.effect))
  live counts = found.tally()

  <div class="stack impact">
    <dl class="stats">
      for effect in Effect.all {
        count = @counts.of(effect)
        <div>
          <dt>{effect_label(effect)}</dt>
          <dd class={if count > 0 { effect_tone(effect) } else { "muted" }}>
            "{count}"
          </dd>
          <dd class="muted">{effect_meaning(effect)}</dd>
        </div>
      }
    </dl>
    for i, difference in @worst_first key difference.case.id {
      <DifferenceCard difference={difference} starts_open={i < 3}/>
    }
    <p class="muted replayed">
      "{found.replayed.with_noun("case", "cases")} replayed, "
      "{found.replayed - found.differences.size} unaffected."
    </p>
  </div>
}

view DifferenceCard(difference: Difference, starts_open: Bool) {
  var is_open = starts_open
  live case = difference.case

  <article class="card stack summary difference">
    <div class="row">
      <span class="badge {effect_tone(difference.effect)}">{effect_label(difference.effect)}</span>
      <h3><a href="/cases/{@case.id}">{@case.title}</a></h3>
      <small class="muted">{@case.author}</small>
      <button
        type="button"
        class="ghost small end"
        aria-label="Paths of {@case.title}"
        aria-expanded={@is_open}
        on.click={@is_open = not @is_open}
      >
        if @is_open { "Hide paths" } else { "Show paths" }
      </button>
    </div>
    <dl class="endings">
      <div>
        <dt class="before">"Before"</dt><dd><EndingChip ending={difference.before.ending}/></dd>
      </div>
      <div>
        <dt class="after">"After"</dt><dd><EndingChip ending={difference.after.ending}/></dd>
      </div>
      <div><dt>"Customers are told"</dt><dd><StateChip name={@case.script.expected}/></dd></div>
      if not @case.script.promises.is_empty() {
        <div><dt>"Promises"</dt><dd><PromiseWords promises={@case.script.promises}/></dd></div>
      }
    </dl>
    <ChangedTotals before={difference.before} after={difference.after}/>
    <UnkeptPromises script={@case.script} trail={difference.after}/>
    if @is_open {
      <PathChart script={@case.script} trail={difference.after} earlier={copy difference.before}/>
    }
  </article>
}

// The same counts in a few words, for a list of changes.
pub view TallyBadges(tally: Tally) {
  <span class="row tally">
    for effect in Effect.all if tally.of(effect) > 0 {
      <span class="badge {effect_tone(effect)}">
        "{tally.of(effect)} {effect_label(effect).lower_ascii()}"
      </span>
    }
    if Effect.all.all(effect => tally.of(effect) == 0) {
      <span class="muted">"No case affected"</span>
    }
  </span>
}
