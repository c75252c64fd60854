@import "stet/look";

@palette { color: #4f46c8; gray: cool }

/* Anywhere */
h1, h2, h3, p, a, small, .choices, .term, .finding, .case-form { overflow-wrap: anywhere }
.typed { white-space: pre-line }
.lead { max-width: 46rem; font-size: 1.05rem }
.alert { max-width: none }
.refusal { padding-block: 15vh }
.refusal h1 { font-size: 1.25rem }
.short-form { max-width: 30rem }
.stats dt > a { color: inherit }
.titled > a { font-weight: 500 }
.titled > small { display: block; color: var(--muted-foreground) }
.summary { --gap: .6rem }
.summary h3 { margin: 0; font-size: 1rem }

/* In a narrow list, a row's badges and buttons go under its text. */
.wrapping > li { flex-wrap: wrap; row-gap: .35rem }
.wrapping > li > div { flex: 1 1 13rem }

/* The bar. On a phone its links are at the bottom, and a long count grows back over its own icon. */
@media (width <= 48rem) {
  nav .badge { inset-inline: auto max(0px, 50% - 1.3rem) }
}

/* Elsewhere it wraps whatever doesn't fit, and on a tablet its links have a row of their own. */
@media (width > 48rem) {
  .shell > header { flex-wrap: wrap; row-gap: .25rem; height: auto; padding-block: .6rem }
  .shell > header > nav { flex-wrap: wrap }
  nav .badge { padding-inline: .45em; border-radius: 1em; background: var(--destructive); color: var(--background) }
}
@media (48rem < width < 66rem) {
  .shell { --look-bars: 5.5rem }
  .shell > header > nav { order: 1; flex-basis: 100% }
}

/* Signing in */
.lobby { max-width: 28rem; padding-top: 8vh }
.lobby > hgroup { justify-items: center; text-align: center }
.lobby > hgroup svg { width: 2.5rem; height: 2.5rem; color: var(--primary-text) }
.lobby > hgroup strong { display: block; font-size: 1.4rem }
.lobby h1 { font-size: 1.25rem }
.sign-in { width: 100%; max-width: 24rem; margin-inline: auto }
.signed-out { visibility: hidden }
.sign-in-again { width: 26rem; border: 0; background: none; box-shadow: none }
.sign-in-again[open] { display: grid; gap: 1rem }
.sign-in-again > .row { order: -1 }
.sign-in-again::backdrop { background: var(--background) }
fieldset[name=code] { display: contents }

/* States, and rules that are missing */
:root { --missing: light-dark(#9a5b00, #f0b451) }
.color-gray { --state: #7b8494 }
.color-blue { --state: #2f7de1 }
.color-teal { --state: #0d9aa5 }
.color-green { --state: #229a52 }
.color-amber { --state: #d69a06 }
.color-orange { --state: #e8691b }
.color-red { --state: #d83b3b }
.color-pink { --state: #d6469b }
.color-violet { --state: #8a5ce0 }

.state, .stays {
  display: inline-block; padding: .1em .65em .1em .55em; border-radius: 1em;
  font-size: .875rem; font-weight: 500; line-height: 1.4; color: var(--foreground);
}
.state { background: color-mix(in oklab, var(--state) 17%, var(--background)) }
.state::before {
  content: ""; display: inline-block; width: .55em; height: .55em; margin: 0 .4em .08em 0;
  border-radius: 50%; background: var(--state);
}
.stays { background: var(--card); box-shadow: inset 0 0 0 1px var(--border) }
.stays svg { display: inline; width: .85em; height: .85em; margin-inline-end: .3em }
.gap {
  padding: .05em .55em; border: 1.5px dashed var(--missing); border-radius: .4rem;
  font-size: .875rem; font-weight: 500; color: var(--missing); box-decoration-break: clone;
}
.move { color: var(--muted-foreground); font-size: .875rem; line-height: 1.8 }

/* Actions are square, to tell them from states. */
.action {
  display: inline-block; padding: .05em .45em; border-radius: .25rem; overflow-wrap: anywhere;
  box-shadow: inset 0 0 0 1px var(--border); background: var(--muted);
  font-size: .8125rem; font-weight: 500; line-height: 1.5; color: var(--foreground);
}

/* The overview */
.overview { display: grid; grid-template-columns: minmax(0, 1fr) }
@media (width >= 60rem) {
  .overview { grid-template: auto 1fr / minmax(0, 1fr) 21rem }
  .overview > :first-child { grid-row: span 2 }
}

/* Cases */
.finding { display: flex; flex-wrap: wrap; align-items: center; gap: .5rem .75rem }
.finding > :is(p, .accepting) { flex: 1 1 18rem; max-width: none; margin: 0; line-height: 1.8 }
.finding > button { max-width: 100%; height: auto; white-space: normal }
.totals { display: flex; flex-wrap: wrap; gap: .4rem 1.5rem; margin: 0; padding: 0; list-style: none }
.unkept { display: grid; gap: .25rem; margin: 0; padding: 0; list-style: none }
:is(.totals, .unkept) > li { margin: 0 }
.finding > .unkept { flex-basis: 100% }
.steps { counter-reset: step }
.steps > li::before {
  counter-increment: step; content: counter(step); flex: none; width: 1.25rem;
  color: var(--muted-foreground); font-variant-numeric: tabular-nums;
}
.steps > li > :last-child:not(div) { margin-inline-start: auto }
.script { display: grid; grid-template-columns: fit-content(40%) minmax(0, 1fr); gap: .75rem 1.5rem; align-items: baseline }
.script dt { color: var(--muted-foreground) }
.script :is(dd, ol) { margin: 0; overflow-wrap: anywhere }
.case-form { max-width: none }
.case-form > footer { justify-content: start }
.events-field, .promises-field { display: grid; gap: .6rem; align-content: start }
:is(.events-field, .promises-field) > .row { --gap: .4rem }
.case-form .row > .small:not(.icon) { max-width: 100%; height: auto; white-space: normal }
.promise > select { width: auto }
.promise > input { width: 4rem }
.entry { flex: 1 }
.thread > li { align-items: start }
.thread + form { margin-top: .75rem }

/* The grid of rules, whose rows are cards on a phone. Scrolled columns would show through any
   padding before its events. */
.rule-grid { max-height: 78vh; margin-inline-start: 0; padding-inline-start: 0 }
.rule-grid :is(th, td) { white-space: normal; overflow-wrap: anywhere }
.rule-grid th { padding-block: .25rem }
.rule-cell {
  display: grid; justify-items: start; align-content: center; gap: .1rem; min-height: 3.1rem;
  margin-inline-start: -.4rem; padding: .2rem .4rem; border-radius: var(--radius);
  color: inherit; text-decoration: none;
}
.rule-cell:hover { background: var(--accent) }
.rule-cell.edited { box-shadow: inset 0 0 0 1.5px var(--primary) }
.rule-cell > .actions { display: flex; flex-wrap: wrap; gap: .2rem }
.rule-cell > .muted { font-size: .8125rem; font-style: italic }
.rule-cell > small { color: var(--muted-foreground); font-size: .75rem }
.rule-cell > .proposed { color: var(--primary-text); font-weight: 600 }
@media (width < 40rem) {
  .rule-grid { max-height: none }
  .rule-cell { display: flex; flex-wrap: wrap; align-items: baseline; gap: .5rem; min-height: 0; padding-block: 0 .3rem }
}

/* One rule */
.today { --gap: .4rem; font-size: 1.05rem }
.workbench { display: grid; gap: 1.5rem; align-items: start; grid-template-columns: minmax(0, 1fr) }
@media (width >= 60rem) { .workbench { grid-template-columns: 21rem minmax(0, 1fr) } }
.choices { display: grid; grid-template-columns: repeat(auto-fill, minmax(8rem, 1fr)); gap: .5rem }
.choices > label { margin: 0; align-items: center; justify-items: start; cursor: pointer }

/* The far end of a long replay isn't laid out until it's scrolled to, so the form stays quick. */
.workbench .difference:nth-child(n + 50) { content-visibility: auto; contain-intrinsic-block-size: auto 12rem }

.carried p { margin: 0 }
.carried p + p { margin-top: .35rem }

/* What a change does. The words Before and After are also the key to a chart's two lines. */
.impact > .stats { grid-template-columns: repeat(auto-fit, minmax(7rem, 1fr)); column-gap: 1.25rem }
.tally { --gap: .35rem }
.endings, .endings > div { display: flex; flex-wrap: wrap; align-items: center; gap: .4rem }
.endings { column-gap: 1.5rem; margin: 0 }
.endings dt { color: var(--muted-foreground) }
.endings dd { margin: 0 }
.endings :is(.before, .after)::before {
  content: ""; display: inline-block; width: 1.4rem; margin-inline-end: .4rem;
  vertical-align: middle; border-top: 2px dashed var(--muted-foreground);
}
.endings .after::before { border-top: 3px solid var(--primary-text) }

/* Accepting a change's new endings */
.accept-endings { width: 56rem }
.accept-endings > p { max-width: none; margin-block: .5rem 1rem }
.accept-endings > form { max-width: none; margin-top: 1rem }
.accept-endings td { overflow-wrap: anywhere }
.expectation > small { display: block; margin-top: .25rem; line-height: 1.8 }

/* The glossary */
dialog footer > .ghost.danger { margin-inline-end: auto }
.term { flex: 1; min-width: 0; padding-block: .2rem }
.term > small { display: block; margin-top: .15rem; color: var(--muted-foreground) }
