.scoreboard { display: grid; grid-template-columns: repeat(3, 1fr); gap: .5rem; flex: 1 1 21rem; margin: 0 }
.scoreboard > div { padding: .45rem .7rem; border: 1px solid var(--border); border-radius: var(--radius); background: var(--card) }
.scoreboard > .lit { border-color: var(--voice); background: color-mix(in srgb, var(--voice) 9%, var(--card)) }
dt { display: flex; align-items: center; justify-content: space-between; font-size: .85rem; font-weight: 600; color: var(--voice) }
dd { margin: 0; font-size: .8rem; white-space: nowrap; color: var(--muted-foreground) }
dd b { font-size: 1.5rem; line-height: 1.2; font-variant-numeric: tabular-nums; color: var(--foreground) }
.author { white-space: normal; overflow-wrap: anywhere }

@media (min-width: 60rem) { .scoreboard { flex-grow: 0 } }

/* A phone has no room for the notes and the time. */
@media (max-width: 36rem) {
  .turn-log :global(tr > :is(:nth-child(3), :nth-child(4))) { display: none }
}
