@import "stet/look";

@palette { color: #7a2f55; gray: warm }

:root { --font-heading: "Iowan Old Style", "Palatino Linotype", Palatino, Georgia, serif }

/* Each voice has one color everywhere. Whatever has a voice's class can use it as --voice. */
.soprano { --voice: light-dark(#5b4a56, #ddd0d9) }
.alto { --voice: light-dark(#b8480f, #f9a470) }
.tenor { --voice: light-dark(#0b7568, #5cd3c0) }
.bass { --voice: light-dark(#4348bd, #a6aaff) }

.logo { width: 1.6em; height: 1.6em }
.logo polyline { fill: none; stroke: var(--voice); stroke-width: 3; stroke-linecap: round; stroke-linejoin: round }
.account-link { color: inherit; text-decoration: none }
.account-link .wide-only { max-width: min(16rem, 15vw); overflow: hidden; text-overflow: ellipsis; white-space: nowrap }
.voice-text { color: var(--voice); font-weight: 600 }
.voice-badge { color: var(--voice); background: color-mix(in srgb, var(--voice) 12%, transparent) }
.notice-card { max-width: 30rem; margin: 8vh auto 0; justify-items: center; align-items: center; text-align: center }
.relay-list { display: grid; grid-template-columns: repeat(auto-fill, minmax(min(18rem, 100%), 1fr)); gap: 1rem; padding: 0; list-style: none }
.short-form { max-width: 28rem }

.lobby > .brand {
  display: flex; align-items: center; justify-content: center; gap: .75rem; margin-block: 6vh 1rem;
  font: 600 1.75rem var(--font-heading); color: inherit; text-decoration: none;
}

.sign-in { width: 100%; max-width: 24rem; margin-inline: auto }
.signed-out { visibility: hidden }
.sign-in-again { width: 26rem; border: 0; background: none; box-shadow: none }
.sign-in-again[open] { display: grid; gap: 1rem }
.sign-in-again > .row { order: -1 }
.sign-in-again::backdrop { background: var(--background) }
fieldset[name=code] { display: contents }

/* A name can be one word of 100 letters. Stet's own messages may quote one. */
h1, [role=alert] { overflow-wrap: anywhere }

/* The setup's preview comes and goes as a melody is typed, and a scroll bar mustn't do so with it. */
html:has(form.setup) { overflow-y: scroll }
