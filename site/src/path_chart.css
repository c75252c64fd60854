.chart { display: flex; align-items: end; overflow-x: auto; padding-block: .25rem }

/* The lanes' names stay in view while a long path scrolls. */
.lanes { position: sticky; left: 0; z-index: 2; flex: none; align-self: stretch; display: grid; align-content: end; max-width: 40%; padding-right: .5rem; background: var(--card) }
.lanes > div { height: 40px; display: flex; align-items: center; justify-content: end; min-width: 0; overflow: hidden; white-space: nowrap }
.lanes :global(.state) { overflow: hidden; text-overflow: ellipsis }

.plot { flex: 1; box-sizing: content-box; padding: 0 5rem 0 .75rem }
.events { display: flex; align-items: end; padding-bottom: .35rem }
.events > span { flex: 1 1 0; min-width: 0; padding-inline: .3rem; text-align: center; font-size: .9em; font-weight: 500; line-height: 1.2; overflow-wrap: anywhere }
.events > .unreached { color: var(--muted-foreground); font-weight: 400; text-decoration: line-through }

.lines { position: relative; background: linear-gradient(transparent 19px, var(--border) 19px 20px, transparent 20px) 0 0 / 100% 40px }
svg { display: block; width: 100%; height: 100%; overflow: visible }
path { fill: none; vector-effect: non-scaling-stroke; stroke-linecap: round }
path.grid-line { stroke: var(--border); stroke-dasharray: 2 4 }
path.current { stroke: var(--primary-text); stroke-width: 3 }
path.earlier { stroke: var(--muted-foreground); stroke-width: 2; stroke-dasharray: 5 6 }

.dot, .stop, .target { position: absolute; translate: -50% -50% }
.dot { width: 16px; height: 16px; border-radius: 50%; background: var(--state); border: 2px solid var(--card) }
.stop { padding: .05rem .5rem; border: 1.5px dashed var(--missing); border-radius: .4rem; background: var(--card); color: var(--missing); font-size: .75rem; font-weight: 600; white-space: nowrap }
.earlier > .dot { width: 12px; height: 12px; background: var(--card); border-color: var(--muted-foreground) }
.earlier > .stop { border-color: var(--muted-foreground); color: var(--muted-foreground); font-weight: 400 }
.target { width: 28px; height: 28px; border-radius: 50%; border: 2px solid var(--foreground); background: var(--card) }
.target > small { position: absolute; white-space: nowrap; left: 31px; top: 50%; translate: 0 -50%; font-size: .75rem; font-weight: 600; color: var(--foreground) }

@media (width < 40rem) {
  .plot { padding-right: 1.6rem; font-size: .65rem }
  .stop { padding-inline: .15rem; font-size: .6rem }
  .events > span { padding-inline: .1rem; font-size: 1.05em }
  .target > small { left: 50%; top: 25px; translate: -50% 0; font-size: .65rem }
  .chart { padding-bottom: .75rem }
}
