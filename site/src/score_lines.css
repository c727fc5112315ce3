.score { display: flex; flex-wrap: wrap; row-gap: 1rem; direction: ltr }

.measure {
  position: relative; display: flex; break-inside: avoid;
  flex: var(--beats) 1 calc(var(--beats) * 2.45rem); max-width: calc(var(--beats) * 5.5rem);
  box-shadow: -1px 0 var(--border), inset -1px 0 var(--border);
}
/* A set chord's box needs a wider beat than a note's head does. */
.roomy { flex-basis: calc(var(--beats) * 3.5rem) }
.measure-number { position: absolute; top: 0; left: .4rem; font-size: .75rem; color: var(--muted-foreground) }
.current .measure-number { font-weight: 700; color: var(--foreground) }

.beat { flex: 1; min-width: 0; padding-top: 1.1rem; border-radius: 6px }
.beat svg { display: block; width: 100%; overflow: visible }
.sounding { background: color-mix(in srgb, var(--primary) 16%, transparent) }
.refused { background: color-mix(in srgb, var(--destructive) 10%, transparent); outline: 2px solid var(--destructive); outline-offset: -2px }
.chord { display: block; height: 1.5em; text-align: center; font: 600 .8rem/1.5 var(--font-heading) }

.guide { stroke: var(--border) }
.range { fill: var(--voice); opacity: .11; shape-rendering: crispEdges }

.part line { stroke: var(--voice) }
.part rect { fill: var(--voice) }
.part text { fill: var(--card); font-size: 10.5px; font-weight: 600; text-anchor: middle; dominant-baseline: central }

.draft line { stroke-dasharray: 1 5; stroke-linecap: round }
.draft rect { fill: var(--card); stroke: var(--voice); stroke-width: 1.5 }
.draft text { fill: var(--voice) }
