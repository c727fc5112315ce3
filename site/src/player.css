.player { align-items: center }
.play { min-width: 4.5rem }
label { display: flex; align-items: center; gap: .35rem; font-size: .8rem; white-space: nowrap }
.tempo { font-weight: 400; color: var(--muted-foreground) }
.tempo input { width: 4.5rem }
.voice { margin-inline-start: .25rem }

@media print { .player { display: none } }
