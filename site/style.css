@import "stet/look";

@palette { color: #4f46c8; gray: cool }

h1, h2, p, a { overflow-wrap: anywhere }
.short-form { max-width: 30rem }
.typed { white-space: pre-line }
.lobby { padding-top: 10vh }
.lobby > hgroup { text-align: center }
.lobby > hgroup svg { width: 2.5rem; height: 2.5rem; color: var(--primary-text) }
.lobby > hgroup strong { display: block; font-size: 1.4rem }

/* A state's color. */
.color-gray { --state: #7b8494 }
.color-blue { --state: #2f7de1 }
.color-teal { --state: #0d9aa5 }
.color-green { --state: #229a52 }
.color-amber { --state: #d69a06 }
.color-orange { --state: #e8691b }
.color-red { --state: #d83b3b }
.color-pink { --state: #d6469b }
.color-violet { --state: #8a5ce0 }

.state {
  display: inline-flex; align-items: center; gap: .4em; padding: .1em .65em .1em .55em;
  border-radius: 1em; line-height: 1.4; font-size: .875rem; font-weight: 500; color: var(--foreground);
  background: color-mix(in oklab, var(--state) 15%, var(--background));
}
.state::before { content: ""; flex: none; width: .55em; height: .55em; border-radius: 50%; background: var(--state) }

.sign-in { width: 100%; max-width: 24rem; margin-inline: auto }
.signed-out { visibility: hidden }
.sign-in-again { width: 26rem; border: 0; background: none; box-shadow: none }
.sign-in-again[open] { display: grid; gap: 1rem }
.sign-in-again > .row { order: -1 }
.sign-in-again::backdrop { background: var(--background) }
fieldset[name=code] { display: contents }

/* A missing rule. */
:root { --missing: light-dark(#9a5b00, #f0b451) }
.gap { padding: .05em .55em; border: 1.5px dashed var(--missing); border-radius: .4rem; color: var(--missing); font-size: .875rem; font-weight: 500; box-decoration-break: clone }

.lead { max-width: 46rem; font-size: 1.05rem }
.titled > a { font-weight: 500 }
.titled > small { display: block; color: var(--muted-foreground) }
.move { color: var(--muted-foreground); font-size: .875rem }
.finding { display: flex; flex-wrap: wrap; align-items: center; gap: .5rem .75rem }
.finding > p { flex: 1 1 18rem; line-height: 1.8 }

.steps { counter-reset: step }
.steps > li::before { counter-increment: step; content: counter(step); flex: none; width: 1.25rem; color: var(--muted-foreground); font-variant-numeric: tabular-nums }

.case-form { max-width: none }
.case-form > footer { justify-content: start }
.events-field { display: grid; gap: .6rem; align-content: start }
.events-field > .row { --gap: .4rem }
.entry { flex: 1 }

.rule-grid { max-height: 78vh }
.rule-cell { display: grid; justify-items: start; align-content: center; gap: .1rem; min-height: 3.1rem; margin-inline: -.4rem 0; padding: .2rem .4rem; border-radius: var(--radius); color: inherit; text-decoration: none }
.rule-cell:hover { background: var(--accent) }
.rule-cell > small { color: var(--muted-foreground); font-size: .75rem }
.rule-cell > .muted { font-size: .8125rem; font-style: italic }
.stays { display: inline-flex; align-items: center; gap: .35em; padding: .05em .6em .05em .45em; border: 1px solid var(--border); border-radius: 1em; background: var(--card); font-weight: 500; line-height: 1.4 }
.stays svg { width: .85em; height: .85em }

.tally { --gap: .35rem }
.summary { --gap: .6rem }
.summary h3 { margin: 0; font-size: 1rem }
.endings, .endings > div { display: flex; flex-wrap: wrap; align-items: center; gap: .4rem }
.endings { column-gap: 1.5rem; margin: 0 }
.endings dt { color: var(--muted-foreground) }
.endings dd { margin: 0 }

/* These are also the key to the chart's two lines. */
.endings :is(.before, .after)::before { content: ""; display: inline-block; width: 1.4rem; margin-inline-end: .4rem; vertical-align: middle; border-top: 2px dashed var(--muted-foreground) }
.endings .after::before { border-top: 3px solid var(--primary-text) }

.workbench { display: grid; gap: 1.5rem; align-items: start; grid-template-columns: minmax(0, 1fr) }
@media (width >= 60rem) { .workbench { grid-template-columns: 21rem minmax(0, 1fr) } }
.choices { display: grid; grid-template-columns: repeat(auto-fill, minmax(8rem, 1fr)); gap: .5rem }
.choices > label { margin: 0; align-items: center; justify-items: start; cursor: pointer }
.rule-cell.edited { background: color-mix(in oklab, var(--primary) 10%, transparent); box-shadow: inset 0 0 0 1.5px var(--primary) }
.rule-cell > .proposed { color: var(--primary-text); font-weight: 600 }

/* On a phone, the grid's rows are cards. */
@media (width < 40rem) {
  .rule-grid { max-height: none }
  .rule-cell { display: flex; flex-wrap: wrap; align-items: baseline; gap: .5rem; min-height: 0 }
}
.today { --gap: .4rem; font-size: 1.05rem }

.thread > li { align-items: start }
.thread + form { margin-top: .75rem }

.term { flex: 1; min-width: 0; padding-block: .2rem }
.term > small { display: block; margin-top: .15rem; color: var(--muted-foreground) }
.sidebar { --gap: 2rem }
.stats dt > a { color: inherit }
