# Notes

## Open questions
The brief leaves these open. Each says what the app does today.

- **How far ahead must a way forward reach?** To the end of the melody, and not only of the measure. An accepted entry can't be taken back, so a shorter look would let a relay get stuck for good. A refusal can therefore name a beat in a later measure.
- **May the lower voices cross?** No. "Beneath" is taken to hold all the way down: soprano, alto, tenor, bass. Neighbors may share a note.
- **Are parallel octaves refused?** No, since the brief names only fifths.
- **Does "its first accepted entry stands" stop a director from deleting a relay?** No. A director may delete a whole relay, but never one entry.
- **May a director take every section's turns?** Yes, by moving themselves from one to the next, so they can decide who wins. Each entry shows their name. The alternative is one section for each person in a relay, and then nobody could stand in.
- **Is a fifth plus octaves "a fifth apart"?** Yes, even if the voices move from a fifth to a twelfth. The alternative is to refuse only plain fifths.
- **What if a release makes a rule of harmony stricter?** It starts, and a relay that already breaks the new rule is stuck until a director deletes it. The alternative is for that release to refuse to start.
- **May two singers have the same name, or change theirs?** They may share one, and then look alike in the sections and the turns. Nobody can change their name, and the first admin is always "Admin".
- **Should one singer's calls be limited?** They aren't, so a singer with a script could keep the server busy with hints. A limit could also refuse a section that shares one account.

## Rules that always hold

### Who may see and do what
One server is one choir.

- A visitor can only join, sign in or reset a password.
- Someone who has joined sees no relay and no other person until a director gives them a section. They can say which section they'd like.
- Everyone who has a section, and every director, sees all the relays, the scores and who sings what.
- Only a director decides who is in which section, so a singer can't change sections to take another's turn. Nobody is in two.
- Only a director starts or deletes a relay, and sees email addresses and who is waiting. An admin is a director who can also give out roles.

### Taking turns
- Each measure is written by the altos, then the tenors, then the basses.
- Only someone in the section whose turn it is can write. They write one whole measure, in their own name.
- A section's first accepted entry stands. Nobody can change it or take it back.
- A relay's melody, ranges, chords and widest leap never change once it has started.

### Harmony
- Every note is in its voice's range, and no higher than the voice above it.
- No alto, tenor or bass leaps farther than the director allows, even across a bar line.
- No two voices, the melody included, move in the same direction from one perfect fifth to another. A fifth plus octaves counts as a fifth.
- On every beat the four voices sing one allowed chord: all of its notes and no others, with any of them in the bass.
- A relay never gets stuck. It's started, and a measure is accepted, exactly when the rest can still be written within these rules.
- A measure that's refused for its notes is told the rule, and the first beat that can't be completed. Nothing is saved, and it costs no points.
- A measure passes Check exactly when Send would accept it.

## Other rules
- The sopranos have the melody, so they watch and listen but have no turn.
- A director writes only for the section that they're in. They can move themselves, to stand in for a section that's absent.
- Disabling an account takes its owner out of their section, and they can't be given one until it's enabled. Their entries stay, under their name.
- A melody has one note on each beat, up to 6 beats in a measure and up to 16 measures. Measures may differ in length, as a pickup does. A `-` repeats the note before it. The melody's own leaps aren't judged.
- Notes run from C2 to C6, where C4 is middle C. A voice's range spans at most two octaves. A relay allows up to 16 chords.
- Notes are judged by how they sound, so F♯ and G♭ are the same. They're shown as the first allowed chord that has them spells them.
- Where voices share a note, the upper one is drawn as a rim round the lower, so that all four parts show.
- Each move from one note to the next scores for its section: 3 points for staying or a step, 2 for a third, 1 for a fourth, and none for more. A move across a bar line counts for the later measure.
- The section with the most points wins a finished relay. Sections that tie share the win.
- The notes that a singer has chosen but not sent are kept in their browser, and come back until that turn is over or they sign out.
- A director's setup is kept in their browser until they start it or cancel, even through a sign-out. A sample replaces a melody that they've typed only if they agree.
- A hint is free. It gives a note that leaves a way forward, nearest the middle of the range, so it isn't always the smoothest. Checking a whole measure before sending it is free too. Only the section whose turn it is can do either. If the notes chosen so far leave no way forward, a hint names the beat and the rule instead.
- If a beat breaks several rules, a refusal names one. Faults in the written notes come first, in this order: range, crossed voices, a note outside the chords, a leap, parallel fifths.
