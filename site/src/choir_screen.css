.sections { display: grid; grid-template-columns: repeat(auto-fit, minmax(14rem, 1fr)); gap: 1rem }
.section-card { display: grid; align-content: start; gap: .5rem; border-top: 4px solid var(--voice) }
.section-card h2 { color: var(--voice) }
.section-card li { flex-wrap: nowrap }
.name { flex: 1 1 8rem; min-width: 0; overflow-wrap: anywhere }
