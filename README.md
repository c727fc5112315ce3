# Four Voices in Turn

A harmony relay for one choir. A director enters a melody, each voice's range and the allowed chords. Altos, tenors and basses then take turns adding a measure beneath it, and score for moving smoothly. Everyone watches the four lines grow, and can play them aloud. A measure is accepted only if the rest of the piece can still be written, and a refusal names the beat and the rule. NOTES.md has all the rules.

## Starting it

    ADMIN_EMAIL=you@example.com ADMIN_PASSWORD=a-long-password stet run --watch

That needs Node 22.15 or later. Open http://127.0.0.1:8081, sign in, and start a relay from your own melody or a sample tune.

Singers join with a code that's mailed to them, which `stet run` prints. A director then gives each a section on the Choir screen. To try it alone, move yourself from section to section there. Admins appoint directors on the People screen, and any admin can demote or disable another. The server also starts with no settings, but then nobody can direct.

## What's proved, and what's tested

`stet prove` shows that no mutation can break these, and the server also checks them on every change:

- Only the section whose turn it is can write, one whole measure at a time, in the writer's own name.
- While a relay exists, its accepted entries, melody and limits never change.
- Only a director starts or deletes a relay, or decides who is in which section.
- Every relay that's saved has passed the search for a way forward.

It also proves these of the functions that decide:

- The search passes a score exactly when its beats can all be filled in within the rules of harmony. Otherwise it finds the first beat that can't be.
- The rule on leaps is applied to every lower voice, and the rule on fifths to every pair of voices.
- A refused measure changes nothing, and an accepted one is saved as it was given.

The rules of harmony are as src/harmony.stet defines them. That those definitions match the music, such as which notes make a chord, is only tested. So are the order of the turns, laying entries out as beats, which rule a refusal names, reading note names, points, hints, who may see what, and the page. No test listens to the sound.

`stet test --scripts` runs the tests. They need Chromium, and one script needs Python 3.

## Finding your way

- share/ has what both sides know: notes, chords, pieces, scores and points.
- src/ is the server. Start with harmony.stet, lookahead.stet and refusals.stet for the music. state.stet and relay_rules.stet have the saved data and its rules, and access.stet says who may see and do what.
- site/ is the page, which starts in site/src/app.stet.

The page uses Stet's look, data table, menus, dialog, toasts, range slider, avatars and icons. It leaves three parts that might have fit:

- extra/zoomable, since the score wraps like printed music and needs no panning.
- MultiSelect for the chords, since a director types them as on a lead sheet, just as they type the melody.
- extra/data_table's grid for choosing notes, since each beat is one choice among a few, which radio buttons already are.

## Putting it online
Stet's pages are experimental, and `stet doc KNOWN.pages` lists their known bugs.

For a hosting service, run `stet release --verify --target x86_64-linux-gnu` and then `stet deploy docker`, which adds a Dockerfile and out/backup. Ship everything in out/, and give it these settings. `stet doc DEPLOY BACKUPS` has the rest.
- HOST=0.0.0.0 serves other machines, and PORT is 8080 by default. HOSTS lists the names that people call it by, separated by commas, such as notes.example.com or a router's nas.lan or nas.fritz.box. The server refuses any other, apart from an address or a local name such as localhost.
- STET_BEHIND_PROXY=https says that a proxy in front of it handles TLS. With no proxy, as on a local network, set it to `none`. Passwords and cookies then travel unencrypted.
- DATA is the folder that it saves in, which has to be on a disk that lasts. After the first start, set DATA_THERE=1, so that it won't start empty if that disk is missing. Back it up with `out/backup --from FOLDER --to NEW_FOLDER`, and never with cp.
- ADMIN_EMAIL and ADMIN_PASSWORD add an admin. Use an address that's yours, since its mail can reset the password. If no admin can sign in, a new address adds another.
- SMTP is the mail relay's HOST:PORT, and SMTP_LOGIN is user:password@HOST if it needs a login. MAIL_FROM is the sender's address, and SITE_URL is where a mail's links lead.
