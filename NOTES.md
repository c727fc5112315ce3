# Notes

## Open questions
None.

## Rules that always hold

### Who may see and do what
One server is one choir.

- A visitor can only join, sign in or reset a password.
- Someone who has joined sees no relay and no other person until a director gives them a section. They can say which section they'd like.
- Everyone who has a section, and every director, sees all the relays, the scores and who sings what.
- Only a director decides who is in which section, so a singer can't change sections to take another's turn. Nobody is in two.
- Only a director starts or deletes a relay, and sees email addresses and who is waiting. An admin is a director who can also give out roles.
- Anyone who is signed in can change their own name, and that changes nothing else.

### Taking turns
- Each measure is written by the altos, then the tenors, then the basses. Only someone in the section whose turn it is can write, even if they're a director. They write one whole measure, in their own name.
- A section's first accepted entry stands. Nobody can change it or take it back. A director may delete a whole relay, but never one entry.
- A relay's melody, ranges, allowed chords, set chords, widest leap and rules of harmony never change once it has started. So a new rule may only ever apply to relays that start later.
- A relay never gets stuck. It's started, and a measure is accepted, exactly when the rest can still be written within its own rules, to the end of the melody.
- A measure passes Check exactly when Send would accept it.
- A measure that's refused for its notes is told the rule, and the first beat that can't be completed, which may be in a later measure. It's never told that a section would have to leap when it wouldn't. Nothing is saved, and it costs no points.
- A hint's note always leaves a way forward within the relay's rules. Whatever a singer has chosen, they can get back to a hint that gives a note.

### Harmony
A finished relay breaks none of these.

- **Range and order.** Every note is in its voice's range, and no higher than the voice above it. Neighbors may share a note.
- **Chords.** On every beat the four voices sing one allowed chord: all of its notes and no others, with any of them in the bass, unless a rule below says otherwise.
- **Set chords.** A beat that has a set chord sings just that chord, so G7 doesn't count as G. If its bass note is set too, the basses sing that note, in any octave.
- **Too large a leap.** An alto, tenor or bass may leap as far as the director's widest leap, and no farther, even across a bar line. The melody's own leaps aren't judged, by this rule or the next.
- **Awkward leaps.** No alto, tenor or bass leaps a tritone (6 semitones) or a seventh (10 or 11), up or down, even across a bar line. Every relay that's started now has this rule, even a copy of one that didn't, and no setup can turn it off. A relay that started before the rule gets none of it, even in its hints.
- **Parallel fifths.** No two voices, the melody included, move in the same direction from one perfect fifth to another. A fifth plus octaves counts as a fifth.

A relay has each of these stricter rules only if its director chose it.

- **No parallel octaves.** No two voices, the melody included, move in the same direction from one unison or octave to another, however many octaves apart. Held notes and contrary motion are fine.
- **Close spacing.** The altos are at most an octave below the melody, and the tenors at most an octave below the altos. The basses are free.
- **No six-four chords.** A three-note chord doesn't have its fifth in the bass, unless the director set that bass note on that beat. Bdim over F counts, and so does Csus4 over G. Seventh chords are free.

### The page
- No relay's deletion ever costs a director a setup that they've changed.
- In the drawing, the name of every note can be read in full, whether it has been sent or not.
- Each set chord shows under its beat from the start, in the setup's preview too. It looks different from a chord that the singers chose, and can be read on a phone.

## Other rules

### People
- A name has up to 100 characters and isn't blank. Two people may share one. A long name wraps, and only the top bar cuts it short.
- A name is changed on "Your account", with no password, and the new one shows everywhere, even on earlier turns. If it was changed in another tab meanwhile, its owner is asked which to keep.
- Disabling an account takes its owner out of their section, and they can't be given one until it's enabled. Their entries stay, under their name.

### Setting up a relay
- A title has up to 80 characters, once the spaces round it are dropped, and isn't blank.
- A melody has up to 16 measures of up to 6 beats, and they may differ in length, as a pickup does. Notes run from C2 to C6, and a voice's range spans at most two octaves. A relay allows up to 16 chords, and one that's listed twice counts once.
- A set chord directly follows a note or a `-`, and covers that one beat, so a `-` never repeats it. It has to be an allowed chord, and its bass note one of its notes. If not, or if the brackets can't be read, the setup is refused, naming the measure, the beat and what's wrong.
- Notes, chords and leaps are judged by how they sound, so F♯ and G♭ are the same, and F3 to G♯2 is a sixth. A note is shown as the first allowed chord that has it spells it. A set chord is shown as the first allowed chord that sounds the same, with its bass note as that chord spells it.
- The stricter rules are each off at first. A sample tune fills in just the title, the melody and the chords, and replaces a melody that the director typed only if they agree.
- "Start a new relay from this" copies the whole setup, with its set chords and stricter rules.
- The form has its full width whatever is typed in it, and mentions awkward leaps beside the widest leap.

### Kept setups
- A setup is kept whole in the director's browser until they start it or cancel, even through a sign-out.
- One that's copied from a relay is kept once it's changed, and the list of relays links to it by that relay's title. Its form stays open if the relay is deleted, even before any change. With nothing kept, a deleted relay's addresses say that there's no such relay.
- A setup that another tab has, or that an earlier release kept from a relay that has since gone, waits on its form for "Continue here".

### Choosing notes
- A singer sees a beat's set chord above its notes. The tinted notes are those that fit a chord beneath the voices above, or else the set chord and any set bass note. The tint follows no other rule, so a tinted note may be refused.
- Notes that are chosen but not sent are kept in the singer's browser, until that turn is over or they sign out. All of their tabs there show the same notes, and choosing or clearing in one changes only that beat.
- Each beat has a Clear button, which leaves it as if no note had been chosen there.
- Hint and Check are free, and only for the section whose turn it is. A hint gives the note nearest the middle of the range that leaves a way forward, so it isn't always the smoothest. If the notes chosen so far leave none, it gives a refusal instead.

### Refusals
- A refusal shows only in the tab that asked, until the notes change in any.
- It names one rule, and the voices, notes or set chord at fault. For a written awkward leap, it also says whether that's a tritone or a seventh.
- The rules' order is: out of range, crossed voices, no allowed chord, not the set chord, fifth in the bass, voices too far apart, too large a leap, awkward leap, parallel fifths, parallel octaves. Faults in the written notes come first, in that order. If there are none, it names the first rule, from "no allowed chord" on, that together with those before it leaves no way to complete the beat.
- In the written notes, "no allowed chord" means that no allowed chord has them all. "Not the set chord" means a note outside the set chord, a wrong bass note under a set one, or four notes that make another allowed chord. Four notes that only leave out a note of their chord are "no allowed chord" too, but any other fault in them is named first.
- A forced leap, whether too large or awkward, is judged over every way of reaching and completing its beat that keeps the rules before it in the order. Each way keeps all the rules on the earlier beats. The refusal names just the sections that make such a leap in all of those ways. If there's none, it names each that makes one in some way, as in "the altos or the basses".

### Points
- Each move from one note to the next scores for its section: 3 points for staying or a step, 2 for a third, 1 for a fourth, and none for more. A move across a bar line counts for the later measure.
- The section with the most points wins a finished relay. Sections that tie share the win.

### A relay's screen
- "The rules" lists just those that the relay has, with the one on awkward leaps under the widest leap.
- Voices that share a note share one name, and the upper one is drawn as a rim round the lower, so that all four parts show. Where notes are too close for their names, only the names move apart, in the order of their pitches and in their voices' colors.
- The tempo, which is 84 bpm at first, and the voices that are switched off carry over from one relay to the next, until the page is reloaded.
