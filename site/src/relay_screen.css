.heading { display: flex; flex: 1 1 auto; align-items: start; gap: .5rem; min-width: 0; overflow-wrap: anywhere }
.workspace { display: grid; gap: 1.25rem; align-items: start; grid-template-columns: minmax(0, 1fr) }
.workspace > .stack { --gap: 1.25rem }
.waiting { border-top: 4px solid var(--voice) }
.waiting h2 { color: var(--voice) }

@media (min-width: 60rem) {
  .workspace { grid-template-columns: minmax(0, 1fr) 21rem }
}

/* In one column, the turn comes first, so that nobody has to scroll past the score to take it. */
@media not (min-width: 60rem) {
  .workspace > .stack { display: contents }
  .turn { order: -1 }
}

@media print { .turn { display: none } }
