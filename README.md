# Four Voices in Turn

A harmony relay for one choir. A director enters a melody, each voice's range and the allowed chords. They can also set the chord and bass note of any beat, as in `E5[C/G]`, and choose stricter rules: no parallel octaves, close spacing and no six-four chords. Altos, tenors and basses then take turns adding a measure beneath it, and score for moving smoothly. None of them may leap a tritone or a seventh. Everyone watches the four lines grow, and can play them aloud. A measure is accepted only if the rest of the piece can still be written, and a refusal names the beat and the rule. NOTES.md has all the rules.

## Starting it

    ADMIN_EMAIL=you@example.com ADMIN_PASSWORD=a-long-password stet run --watch

That needs Node 22.15 or later. Open http://127.0.0.1:8081, sign in, and start a relay from your own melody or a sample tune.

Singers join with a code that's mailed to them, which `stet run` prints. A director then gives each a section on the Choir screen. To try it alone, move yourself from section to section there. Admins appoint directors on the People screen, and any admin can demote or disable another. The server also starts with no settings, but then nobody can direct.

## What's proved, and what's tested

### Saved data
`stet prove` shows that no mutation can break these, and the server also checks them on every change:

- Only the section whose turn it is can write, one whole measure at a time, in the writer's own name. Each measure goes to the altos, then the tenors, then the basses.
- While a relay exists, its accepted entries, melody, set chords, stricter rules and other limits never change.
- Only a director starts or deletes a relay, or decides who is in which section.
- Every relay that's saved can be finished, so the section whose turn it is always has a measure that would be accepted.
- A finished relay sings every chord and bass note that's set on its beats, and breaks none of its own rules.
- Every entry has one note for each beat of its measure. The proofs below rest on this one.

Three more rules are checked on every change, but not proved: only a director sets someone else's name, nobody asks for a section in another's name, and a disabled account isn't given a section.

A new release won't start unless every saved entry has one note for each beat. It doesn't judge saved relays' harmony again, so each relay records the rules that it started under, and any later rule needs a field of its own that's off by default. That an earlier relay opens without a later rule is only tested. Once this release has saved a relay, an earlier release may refuse the data, so going back takes a backup.

### Playing
src/rulebook.stet states NOTES.md's rules of harmony a second time, and calls none of the code that it checks. Each relay is held to just the rules that it started under. By that rulebook, these are proved:

- **Sending.** A whole measure that's sent in turn is accepted exactly when the rest of the piece can still be written. Every saved note counts, in its own voice and on its own beat. A refused measure changes nothing, and an accepted one is saved as it was given.
- **Starting.** A setup that can be read is started exactly when it can be finished. That its notes, set chords, allowed chords, ranges, widest leap and switches are read as the director meant is only tested, and so is the message that a director gets.
- **Awkward leaps.** In every new relay, whatever its setup, no hint or accepted measure has an alto, tenor or bass leap 6, 10 or 11 semitones, even across a bar line, or leaves such a leap as the only way forward. The rule refuses no other distance. A relay that started before this rule still accepts those leaps, and its hints may give them.
- **Deleting.** A relay is deleted only if it still has as many entries as the director's page said that it had. Starting, sending and deleting each leave every other relay as it was.
- **Refusals.** A singer is told the first beat that can't be completed, and the rule that stops it there. If several do, it's the one that NOTES.md puts first, as src/blame.stet defines. For a forced leap, the function that picks the sections gives just those that leap in every way, or else those that do in some way. The words are only tested: the rule's title, that those sections are the ones written, with "and" or "or", and which other sections, notes, intervals and set chords are named.
- **Hints.** Only the section whose turn it is gets one. It's for their first empty beat, and leaves a way forward. They're told that they're stuck exactly when the notes that they've chosen leave none.
- **Checking.** A measure passes Check exactly when Send would accept it at that moment. If Send would refuse it for its notes, Check does so in the same words.
- **Points.** A turn earns what NOTES.md says, a section's total is the sum of its turns' points, and the winners are the sections with the most once the relay is finished. The "of 15" beside a total, and the points that are shown for a sketch, are only tested.
- Judging a score and finding a hint always end, and never panic. How long they take is only measured, by test/largest_relay.py.

### The drawing
Each note's name is drawn in an oval, its head. It's proved that every note on a beat, sent or not, is given a head, and that one beat's heads are given places apart, in the order of their pitches.

What's then painted is only tested: that heads stay near their lines, that each name can be read in full, that set chords can be read and are under the right beats, and which notes are tinted. Names and set chords are measured in Chromium, at a phone's width and a wide one.

### A singer's unsent notes
It's proved that keeping a chosen or cleared note changes no other beat of that turn's kept notes, and nothing of a later turn's. That each tab then shows them, and that clearing brings Hint back, are only tested. A browser has no lock on its storage, so of two changes that are made in two tabs within a few milliseconds, one may be lost.

### Changing a name
It's proved that changing my name saves the name that I asked for, even if someone else has it, unless I've changed mine elsewhere meanwhile. It changes no other name, section, request or relay, and a refused change saves nothing. That my role stays, that a bad name or a visitor is refused, and that the new name shows on each screen are only tested.

### Who sees what
It's proved that a singer with no section learns nothing about the relays or the other people from the seven calls that src/privacy.stet lists: the reply or refusal is the same whatever is saved about them. The proof leaves out timing, and the notices that tell an open page to refresh.

The rest is only tested, by trying every route: that visitors see nothing, and that only directors see email addresses and who is waiting.

### Where the proofs stop
The proofs trust Stet's libraries to say who is calling, and to store the rows. Joining, signing in and roles, the queries that list and show relays, and the rest of the page, with the setups that it keeps, are only tested. That includes a copied setup outlasting its relay, and the form keeping its width. No test listens to the sound.

`stet test --scripts` runs the tests. They need Chromium, and one script needs Python 3.

## Finding your way

- share/ has what both sides know: notes, chords, pieces, scores and points.
- src/ is the server. Start with harmony.stet, lookahead.stet and refusals.stet for the music. state.stet and relay_rules.stet have the saved data and its rules, and access.stet says who may see and do what.
- rulebook.stet, blame.stet, finishing.stet, privacy.stet and the files that end in _spec.stet are only for proofs. To change a rule of harmony, change both harmony.stet and rulebook.stet.
- site/ is the page, which starts in site/src/app.stet.

The page uses Stet's look, data table, menus, dialog, toasts, range slider, drafts, avatars and icons. It leaves four parts that might have fit:

- extra/zoomable, since the score wraps like printed music and needs no panning.
- MultiSelect for the chords, since a director types them as on a lead sheet, just as they type the melody.
- extra/data_table's grid for choosing notes, since each beat is one choice among a few, which radio buttons already are.
- drafts for a singer's sketch, since it would go on listing one whose turn is over. A storage slot keeps that.

## Putting it online
Stet's pages are experimental, and `stet doc KNOWN.pages` lists their known bugs.

For a hosting service, run `stet release --verify --target x86_64-linux-gnu` and then `stet deploy docker`, which adds a Dockerfile and out/backup. Ship everything in out/, and give it these settings. `stet doc DEPLOY BACKUPS` has the rest.
- HOST=0.0.0.0 serves other machines, and PORT is 8080 by default. HOSTS lists the names that people call it by, separated by commas, such as notes.example.com or a router's nas.lan or nas.fritz.box. The server refuses any other, apart from an address or a local name such as localhost.
- STET_BEHIND_PROXY=https says that a proxy in front of it handles TLS. With no proxy, as on a local network, set it to `none`. Passwords and cookies then travel unencrypted.
- DATA is the folder that it saves in, which has to be on a disk that lasts. After the first start, set DATA_THERE=1, so that it won't start empty if that disk is missing. Back it up with `out/backup --from FOLDER --to NEW_FOLDER`, and never with cp.
- ADMIN_EMAIL and ADMIN_PASSWORD add an admin. Use an address that's yours, since its mail can reset the password. If no admin can sign in, a new address adds another.
- SMTP is the mail relay's HOST:PORT, and SMTP_LOGIN is user:password@HOST if it needs a login. MAIL_FROM is the sender's address, and SITE_URL is where a mail's links lead.
