section { font-size: .9rem; --gap: .6rem }
.facts { display: flex; flex-wrap: wrap; gap: .35rem; margin: 0; padding: 0; list-style: none }
.facts li { padding: .15rem .55rem; border-radius: var(--radius); background: var(--muted); color: var(--muted-foreground) }
.facts b { margin-inline-end: .2em; color: var(--voice, var(--foreground)) }
