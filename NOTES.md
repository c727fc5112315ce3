# Notes

## Open questions
None.

## Rules that always hold

### Who may see and do what
One server is one choir.

- A visitor can only join, sign in or reset a password.
- Someone who has joined sees no relay and no other person until a director gives them a section. They can say which section they'd like, and change their name.
- Everyone who has a section, and every director, sees all the relays, the scores and who sings what.
- Only a director decides who is in which section, so a singer can't change sections to take another's turn. Nobody is in two.
- Only a director starts or deletes a relay, and sees email addresses and who is waiting. An admin is a director who can also give out roles.
- Changing my name changes my own name and nothing else.

### Taking turns
- Each measure is written by the altos, then the tenors, then the basses.
- Only someone in the section whose turn it is can write. They write one whole measure, in their own name.
- A section's first accepted entry stands. Nobody can change it or take it back. A director may delete a whole relay, but never one entry.
- A relay's melody, ranges, allowed chords, set chords, widest leap and stricter rules never change once it has started.
- A relay keeps the rules of harmony that it started under, so a stricter rule may only ever apply to relays that start later. A release needn't judge saved relays again.

### Harmony
- Every note is in its voice's range, and no higher than the voice above it. Neighbors may share a note.
- No alto, tenor or bass leaps farther than the director allows, even across a bar line.
- No alto, tenor or bass makes an awkward leap: a tritone (6 semitones) or a seventh (10 or 11), up or down, even across a bar line. Every relay that's started now has this rule, whatever its widest leap, and no setup can turn it off. A relay that started before the rule gets none of it, even in its hints.
- The widest leap, and every smaller one that isn't awkward, is allowed.
- No two voices, the melody included, move in the same direction from one perfect fifth to another. A fifth plus octaves counts as a fifth.
- On every beat the four voices sing one allowed chord: all of its notes and no others, with any of them in the bass, unless a rule below says otherwise.
- A beat that has a set chord sings just that chord, so G7 doesn't count as G. If its bass note is set too, the basses sing that note, in any octave.
- A relay has each of these stricter rules only if its director chose it:
  - **No parallel octaves.** No two voices, the melody included, move in the same direction from one unison or octave to another, however many octaves apart. Held notes and contrary motion are fine.
  - **Close spacing.** The altos are at most an octave below the melody, and the tenors at most an octave below the altos. The basses are free.
  - **No six-four chords.** A three-note chord doesn't have its fifth in the bass, unless the director set that bass note on that beat. Seventh chords are free.
- A finished relay sings every chord and bass note that was set, and breaks no rule that was chosen.
- A relay never gets stuck. It's started, and a measure is accepted, exactly when the rest can still be written within its own set chords and rules, to the end of the melody. So a refusal can name a beat in a later measure.
- A measure that's refused for its notes is told the rule, and the first beat that can't be completed. Nothing is saved, and it costs no points.
- A refusal never says that a section would have to leap when it wouldn't.
- In a relay that forbids awkward leaps, a hint never leads a section into one, or leaves a later section no way but one.
- A measure passes Check exactly when Send would accept it.
- Whatever a singer has chosen, they can get back to a hint that gives a note.

### Setups
- No relay's deletion ever costs a director a setup that they've changed.

### The drawing
- The name of every note can be read in full, whether it has been sent or not.
- Each set chord shows under its beat from the start, in the setup's preview too. It looks different from a chord that the singers chose, and can be read on a phone.

## Other rules
- The sopranos have the melody, so they watch and listen but have no turn.
- A director writes only for the section that they're in. They may move between sections, even to take every turn.
- Anyone who is signed in can change their name on "Your account", with no password. The new name shows wherever the old one did, including on their earlier turns.
- A name has up to 100 characters and isn't blank, whether it's given on joining or later. Two people may share one. A long name wraps, so that it pushes nothing off the screen, and only the top bar cuts it short.
- If someone's name was changed in another tab while they were typing a new one, they're asked which to keep.
- A singer's calls aren't limited.
- Disabling an account takes its owner out of their section, and they can't be given one until it's enabled. Their entries stay, under their name.
- A melody has one note on each beat, up to 6 beats in a measure and up to 16 measures. Measures may differ in length, as a pickup does. A `-` repeats the note before it. The melody's own leaps aren't judged.
- Any note or `-` may be followed directly by a set chord, as in `D5[G]`, or by one with its bass note, as in `E5[C/G]`. It covers that one beat, so a `-` never repeats it.
- A set chord has to be an allowed one, and its bass note one of its notes, both judged by sound. If not, or if the brackets can't be read, the setup is refused, naming the measure, the beat and what's wrong.
- The stricter rules are each off at first, and a sample tune leaves them alone. Playing a relay again copies them and its set chords, and a kept setup keeps both. "The rules" lists just those that the relay has.
- "The rules" gives the rule on awkward leaps under the widest leap, in a relay that has it, and the setup mentions it beside that choice. Playing an earlier relay again adds the rule, so its setup is refused if it has no way but an awkward leap.
- A diminished chord's fifth is its flat fifth, so Bdim over F is a six-four chord. So is Csus4 over G.
- Notes run from C2 to C6, where C4 is middle C. A voice's range spans at most two octaves. A relay allows up to 16 chords.
- Notes are judged by how they sound, so F♯ and G♭ are the same. They're shown as the first allowed chord that has them spells them. A set chord is shown as the first allowed chord that sounds the same, with its bass note as that chord spells it.
- A singer who is choosing notes sees a set chord above its beat. Only notes that fit it are tinted there, and for the basses only the set bass note, if there is one.
- The tint shows what fits a chord. It doesn't follow the rules on leaps or the stricter rules, so a tinted note may be refused.
- Where voices share a note, they share one name, and the upper one is drawn as a rim round the lower, so that all four parts show.
- Where notes are too close for their names, the names move apart, in the order of their pitches and in their voices' colors. The lines stay at their pitches.
- Each move from one note to the next scores for its section: 3 points for staying or a step, 2 for a third, 1 for a fourth, and none for more. A move across a bar line counts for the later measure.
- The section with the most points wins a finished relay. Sections that tie share the win.
- The notes that a singer has chosen but not sent are kept in their browser, and come back until that turn is over or they sign out. All of their tabs in that browser show the same notes, and choosing or clearing in one changes only that beat. A refusal shows only in the tab that asked, until the notes change in any.
- Each beat has a Clear button, which leaves it as if no note had been chosen there, and takes away any refusal. Clearing is free, and never touches an accepted entry.
- A director's setup is kept in their browser until they start it or cancel, even through a sign-out. A sample replaces a melody that they've typed only if they agree.
- A setup that's copied from a relay is kept whole once it's changed, and the list of relays links to it by that relay's title. Its form stays open if the relay is deleted, even before any change. With nothing kept, a deleted relay's addresses say that there's no such relay.
- A setup that another tab has, or that an earlier release kept from a relay that has since gone, waits on its form for "Continue here".
- The setup form has its full width whatever is typed in it. The melody's box grows downward with its lines.
- A hint is free. It gives a note that leaves a way forward, nearest the middle of the range, so it isn't always the smoothest. Checking a whole measure before sending it is free too. Only the section whose turn it is can do either. If the notes chosen so far leave no way forward, a hint names the beat and the rule instead.
- If a beat breaks several rules, a refusal names one. It also says which voices, notes or set chord are at fault. The order is: out of range, crossed voices, no allowed chord, not the set chord, fifth in the bass, voices too far apart, too large a leap, awkward leap, parallel fifths, parallel octaves. Faults in the written notes come first, in that order. If there are none, it names the first rule, from "no allowed chord" on, that together with those before it leaves no way to complete the beat.
- In the written notes, "no allowed chord" means that no allowed chord has them all. "Not the set chord" means a note outside the set chord, a wrong bass note under a set one, or four notes that make another allowed chord. Four notes that only leave out a note of their chord are "no allowed chord" too, but any other fault in them is named first.
- A written awkward leap is named with its section, both notes, and whether it's a tritone or a seventh. That goes by sound, so F3 to G♯2, which is 9 semitones, is allowed.
- A forced leap, whether too large or awkward, is judged over every way of reaching and completing its beat that keeps the rules before it in the order. Each way keeps all the rules on the earlier beats. The refusal names just the sections that make such a leap in all of those ways. If there's none, it names each that makes one in some way, as in "the altos or the basses".
