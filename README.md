# Four Voices in Turn

This is a web app in which one choir harmonizes a melody together, as a game. A director starts a *relay* by entering a short melody, each voice's range and the allowed chords. The sopranos have the melody, so they only watch and listen. The altos, tenors and basses take turns adding a measure beneath it, and each section scores for moving smoothly. Everyone sees the four lines grow, and can play them aloud.

A measure is accepted only if it keeps the rules of harmony, and the rest of the piece can still be written. Otherwise the singer is told the beat and the rule, and tries again. NOTES.md has the rules in full.

## Playing your first relay

You need Stet, and Node 22.15 or later. Start the server from this folder:

    ADMIN_EMAIL=you@example.com ADMIN_PASSWORD=a-long-password stet run --watch

A director may move from section to section, so you can sing all three parts yourself.

1. Open http://127.0.0.1:8081, and sign in as `you@example.com` with the password `a-long-password`.
2. Press "Start a relay". Enter the title `Amen`, the melody `C5 B4 C5` and the allowed chords `C F G`, and press "Start the relay".
3. Go to "Choir", and press "Alto" beside your name. Go back to "Relays", and open "Amen".
4. Choose G4, A4 and G4 for the three beats, and press "Send measure". You're refused:

   > Measure 1, beat 2: no allowed chord. None of the chords has B4 and A4.

5. Choose G4 for beat 2 instead, and send the measure again. It's accepted, for 6 points.
6. On "Choir", open the menu beside your name and choose "Move to the tenors". Open "Amen" again, and send E4, D4 and E4.
7. Move to the basses in the same way, and send C3, G2 and C3. The relay is finished, and says "The altos and tenors share the win". Press "Play" to hear it.

If you're stuck, "Hint" fills your first empty beat. Once every beat has a note it becomes "Check", which judges the measure without sending it.

### Writing your own melody
Give each beat one note, such as `G4`, `F#4` or `Bb4`, where `C4` is middle C. A `-` repeats the note before it. A `|` ends a measure, and so does a line break. To set a beat's chord, put it in brackets, as in `D5[G]`, or write `E5[C/G]` to set the basses' note too. The form also has sample tunes, the voices' ranges, the widest leap, and three stricter rules that you can switch on.

### Bringing in a choir
Singers create an account with a code that's mailed to them, or a director invites them on the People screen. Until you set up mail, `stet run` prints the codes. A director then gives each singer a section on the Choir screen. Admins appoint directors on the People screen, and any admin can demote or disable another. The server also starts with no settings, but then nobody can direct.

## What's proved, and what's only tested

What's *proved* holds for every input, as `stet prove --thorough` shows. What's *only tested* has been tried on examples, by `stet test --thorough --scripts`. The tests need Chromium, and one script needs Python 3.

The proofs judge the music by src/rulebook.stet, which states the rules of harmony a second time and calls none of the code that it checks. They trust Stet's libraries to say who is calling, and to store the data.

### Proved
**A relay never gets stuck.** A setup that can be read is started exactly when it can be finished. A whole measure that's sent in turn is accepted exactly when the rest can still be written. So the section whose turn it is always has a measure that would be accepted. Judging a score and finding a hint always end, and never panic.

**A finished relay keeps the rules that it started under.** It sings every chord and bass note that was set on its beats. Every new relay forbids the altos, tenors and basses to leap a tritone or a seventh, and that rule refuses no other distance. A relay from before that rule still allows those leaps.

**Turns are fair, and entries stand.** Only the section whose turn it is can write, one whole measure at a time, in the writer's own name. An accepted measure is saved as it was given, and a refused one changes nothing. While a relay exists, its melody, chords, ranges, rules and accepted entries never change.

**Only a director starts or deletes a relay, or decides who is in which section.** A relay is deleted only if it still has as many entries as the director's page said. Starting, sending and deleting each leave every other relay as it was.

**A singer is refused for the right reason.** They're told the first beat that can't be completed, and a rule that stops it. If several do, it's the one that NOTES.md puts first. For a forced leap, the function that picks the sections gives just those that would leap in every way, or else those that would in some way.

**Hints and Check can be trusted.** Only the section whose turn it is gets a hint. It's for their first empty beat and leaves a way forward, and they're told that they're stuck exactly when their notes leave none. A measure passes Check exactly when Send would accept it at that moment, and the two refuse its notes in the same words.

**The points add up.** A turn earns what NOTES.md says, a section's total is the sum of its turns, and the sections with the most win a finished relay.

**A newcomer learns nothing.** Until a singer has a section, the seven calls that src/privacy.stet lists answer them alike, whatever is saved about the relays and the other people. This leaves out timing, and the notices that tell an open page to refresh.

**Changing my name saves the name that I asked for,** unless I've changed it elsewhere meanwhile. It changes no other name, section, request or relay, and a refused change saves nothing.

**Two parts of the page are proved.** Every note on a beat is given an oval for its name, and one beat's ovals are given places apart, in the order of their pitches. Keeping a singer's unsent note in the browser changes no other beat of that turn, and nothing of a later turn.

### Checked on every change
The server checks its rules about saved data, which are in src/state.stet, before it saves any change. Three of those are checked but not proved: only a director sets someone else's name, nobody asks for a section in another's name, and a disabled account isn't given a section.

The proofs about music rest on every entry having one note for each beat. That's proved of every change, and a new release won't start unless it's true of the saved data. A release doesn't judge saved relays' harmony again, so any new rule needs a field in the relay that's off by default.

### Only tested
Everything else is at most tested, including these:

- A setup is read as the director meant it, and they're told what's wrong with one that's refused.
- A refusal's words give the right title, sections, notes, intervals and set chord.
- An earlier release's relay opens without the rules that came later.
- Joining, signing in and roles work, and a bad name is refused. Visitors see nothing, and only directors see email addresses and who is waiting.
- The screens show the right relays, names, tints and set chords, and each note's name can be read on a phone. They also show the most points that a section could have earned, and what unsent notes would earn.
- A singer's tabs show the same unsent notes, and a director's setup is kept, even if its relay is deleted. A browser has no lock on its storage, so of two changes that are made in two tabs within a few milliseconds, one may be lost.

Speed is only measured, by test/largest_relay.py. No test listens to the sound.

## Finding your way

- share/ has what both the server and the page know: notes, chords, pieces, scores and points.
- src/ is the server. harmony.stet has the rules of harmony, and lookahead.stet searches for a way to finish. refusals.stet judges a score, and gets its reason from written_faults.stet or forced_faults.stet. state.stet and relay_rules.stet have the saved data and its rules, and access.stet says who may see and do what.
- rulebook.stet, blame.stet, finishing.stet, privacy.stet and the files that end in _spec.stet are only for proofs. To change a rule of harmony, change both harmony.stet and rulebook.stet.
- site/ is the page, which starts in site/src/app.stet.
- Each .tests file has one subject, and the page's screens are tested from src/. first_relay.tests follows the steps above.

The page uses Stet's look, data table, menus, dialog, toasts, range slider, drafts, avatars and icons. It leaves four parts that might have fit:

- extra/zoomable, since the score wraps like printed music and needs no panning.
- MultiSelect for the chords, since a director types them as on a lead sheet, just as they type the melody.
- extra/data_table's grid for choosing notes, since each beat is one choice among a few, which radio buttons already are.
- drafts for a singer's sketch, since it would go on listing one whose turn is over. A storage slot keeps that.

## Putting it online
Stet's pages are experimental, and `stet doc KNOWN.pages` lists their known bugs.

For a hosting service, run `stet release --verify --target x86_64-linux-gnu` and then `stet deploy docker`, which adds a Dockerfile and out/backup. Ship everything in out/, and give it these settings. `stet doc DEPLOY BACKUPS` has the rest.
- HOST=0.0.0.0 serves other machines, and PORT is 8080 by default. HOSTS lists the names that people call it by, separated by commas, such as notes.example.com or a router's nas.lan or nas.fritz.box. The server refuses any other, apart from an address or a local name such as localhost.
- STET_BEHIND_PROXY=https says that a proxy in front of it handles TLS. With no proxy, as on a local network, set it to `none`. Passwords and cookies then travel unencrypted, and if one browser already shows six windows of the app, a seventh is slow to open.
- DATA is the folder that it saves in, which has to be on a disk that lasts. After the first start, set DATA_THERE=1, so that it won't start empty if that disk is missing. Back it up with `out/backup --from FOLDER --to NEW_FOLDER`, and never with cp.
- ADMIN_EMAIL and ADMIN_PASSWORD add an admin. Use an address that's yours, since its mail can reset the password. If no admin can sign in, a new address adds another.
- SMTP is the mail relay's HOST:PORT, and SMTP_LOGIN is user:password@HOST if it needs a login. MAIL_FROM is the sender's address, and SITE_URL is where a mail's links lead. If the mail relay refuses an invitation, that person is still listed as invited, and only the server's log says that it was refused.

Once a release has saved a relay, an earlier release may refuse the data, so going back takes a backup.
