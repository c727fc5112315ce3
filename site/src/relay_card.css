.relay-card { position: relative; display: flex; flex-direction: column; gap: .25rem }
.relay-card:hover, .mine { border-color: var(--primary) }
.mine { box-shadow: 0 0 0 1px var(--primary) }

h3 { font: 600 1.2rem var(--font-heading); overflow-wrap: anywhere }
a { color: inherit; text-decoration: none }

/* The title's link covers the whole card. */
a::after { content: ""; position: absolute; inset: 0 }

svg { box-sizing: content-box; width: 100%; height: 6rem; margin-top: auto; padding-block: .9rem; overflow: visible }
polyline { fill: none; stroke: var(--voice); stroke-width: 2.5; stroke-linecap: round; stroke-linejoin: round; vector-effect: non-scaling-stroke }
.totals { --gap: 1rem; font-size: .85rem }
