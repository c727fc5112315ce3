/* The look would keep the form narrow, except while the preview is in it. */
form { max-width: none }

.panels { display: grid; gap: 1.25rem; grid-template-columns: minmax(0, 1fr) }
.panels > section { align-content: start }
.stricter { grid-column: 1 / -1 }
.switch-words { display: grid }
textarea { min-height: 7.5rem; word-spacing: .25em }
output { font-variant-numeric: tabular-nums }

@media (min-width: 52rem) { .panels { grid-template-columns: minmax(0, 3fr) minmax(0, 2fr) } }
