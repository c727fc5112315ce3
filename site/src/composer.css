.composer { gap: .75rem; border-top: 4px solid var(--voice) }
.composer h2, hgroup b { color: var(--voice) }
hgroup p { font-size: .875rem }
footer { margin-top: 0; align-items: center }
output { margin-inline-end: auto; font-weight: 600; color: var(--voice) }
.earned { min-height: 1.25rem; font-weight: 600; color: var(--voice) }

.keys { display: flex; gap: 2px; direction: ltr }
/* The first row takes up the slack, so that the keys line up beside a beat that has a set chord. */
.beat-keys { flex: 1; min-width: 0; display: grid; grid-template: 1fr / minmax(0, 1fr); gap: 2px; padding: 3px; border-radius: 8px; text-align: center }
.refused { outline: 2px solid var(--destructive); outline-offset: -1px }

.above { display: grid; grid-template-columns: minmax(0, 1fr); align-content: end; margin-bottom: .25rem; font-size: .8rem; font-weight: 600; line-height: 1.3 }
.above small { font-weight: 400; color: var(--muted-foreground) }
.above span { color: var(--voice) }

.key { position: relative; display: block; border-radius: 5px; font-size: .8rem; font-weight: 400; line-height: 1.5rem; color: var(--muted-foreground) }
.key input { position: absolute; inset: 0; width: 100%; height: 100%; margin: 0; opacity: 0; cursor: pointer }
.key.fits { background: color-mix(in srgb, var(--voice) 15%, transparent); color: var(--foreground); font-weight: 600 }
.key:hover { box-shadow: inset 0 0 0 1.5px var(--voice) }
.key:has(:checked) { background: var(--voice); color: var(--card); font-weight: 600 }
.key:has(:focus-visible) { outline: 2px solid var(--ring); outline-offset: 1px }

.clear { min-width: 0; margin-top: 2px; padding-inline: 0; font-size: .75rem }

@media (pointer: coarse) { .key { line-height: 2.1rem } }
