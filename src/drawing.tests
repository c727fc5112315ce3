// A relay's drawing: its lines, and whether its names can be read as Chromium lays them out.
import test_tabs { BoundingBox, BrowserTab, css }
import server/scenarios { becomes_true }
import ../share/pieces { Range, Ranges }
import ../share/setups { Setup }
import ./account { signed_in }
import ./choir { singer }
import ./main { play }
import ./page_steps { choose, drawn_line }
import ./rehearsals { rehearsal, rehearsal_of }
import ./relays

test "everyone sees the four parts, and each new measure as it's written"
    with scenarios, test_tabs {
  play(() => {
    relay = rehearsal(turns_taken: 4)
    tab = singer("sue", :soprano).open_tab("/relays/{relay.id}")
    expect tab.is_visible("Measure 2 of 2 · Tenors' turn")
    expect drawn_line(tab, "soprano") == "C5 C5 D5 E5 D5 C5"
    expect drawn_line(tab, "alto") == "G4 A4 G4 G4 G4 E4"
    expect drawn_line(tab, "tenor") == "E4 C4 B3" and drawn_line(tab, "bass") == "C3 F3 D3"

    relay.take_turn(4)
    expect becomes_true(15s, () => drawn_line(tab, "tenor") == "E4 C4 B3 C4 B3 G3")
    expect tab.texts(css(".chord")).join("") == "CFG"
  })
}

test "a line's height follows its pitch, and it joins up across a bar line"
    with scenarios, test_tabs {
  play(() => {
    relay = rehearsal(turns_taken: 6)
    tab = relay.ann.open_tab("/relays/{relay.id}")
    (d3, c3) =
      (`[aria-label^="Measure 1, beat 3"] .bass`, `[aria-label^="Measure 2, beat 1"] .bass`)

    // The top edge is two semitones over E5, so D3 is 28 below it and C3 is 30, at 7 pixels each.
    expect tab.attribute(css("{d3} text"), "y") == "196"
      and tab.attribute(css("{c3} text"), "y") == "210"
    expect tab.attribute(css("{d3} line[x2='100%']"), "y2") == "203"
    expect tab.attribute(css("{c3} line[x2='0%']"), "y2") == "203"
  })
}

test "the melody still shows where the altos sing it too" with scenarios, test_tabs {
  play(() => {
    relay = rehearsal()
    expect relay.ann.send(relay.writing(0, "C5 C5 D5")) is :accepted
    tab = relay.tom.open_tab("/relays/{relay.id}")
    beat = `[aria-label^="Measure 1, beat 1"]`
    expect number_at(tab, "{beat} .soprano rect", "height")
      > number_at(tab, "{beat} .alto rect", "height")
  })
}

test "no part hides another, whichever voices share their notes" with scenarios, test_tabs {
  play(() => {
    entries =
      each(["G4 G4", "E4 E4", "C4 C4"], ["E4 E4", "E4 E4", "C4 C4"], ["E4 E4", "C4 C4", "C4 C4"])
    relay = rehearsal_of(Setup("Amen", "G4 G4", "C"), entries)

    // Lower voices are painted later, so each mark has to be above the next voice's, or larger.
    (tab, list) = (relay.ann.open_tab("/relays/{relay.id}"), relay.tom.open_tab("/"))
    for (upper, lower) in [("soprano", "alto"), ("alto", "tenor"), ("tenor", "bass")] {
      for beat in [`[aria-label*="beat 1"]`, `[aria-label*="beat 2"]`] {
        for (mark, y, size) in [("rect", "y", "height"), ("line", "y1", "stroke-width")] {
          (high, low) = ("{beat} .{upper} {mark}", "{beat} .{lower} {mark}")
          expect number_at(tab, high, y) < number_at(tab, low, y)
            or number_at(tab, high, size) > number_at(tab, low, size)
        }
      }

      expect list.bounding_box(css("[aria-label=Finished] polyline.{upper}")).y
        < list.bounding_box(css("[aria-label=Finished] polyline.{lower}")).y
    }
  })
}

fn number_at(tab: BrowserTab, selector: Str, attribute: Str) -> F64 {
  tab.attribute(css(selector), attribute)?.to_float() else panic("that isn't a number")
}

// ## The notes' names

// A selector for one beat of the first measure.
fn on_beat(number: Int) -> Text { "[aria-label^='Measure 1, beat {number}']" }

test "a note's name isn't covered by the note a semitone below it" with scenarios, test_tabs {
  play(() => {
    relay = rehearsal_of(Setup("Close", "C5 G4 G4 | A4 C5", "Cmaj7 Fmaj7 C F"), [
      "B4 E4 E4", "G4 C4 C4", "E3 B3 G3",
    ])

    tab = relay.tom.open_tab("/relays/{relay.id}")
    tab.resize(each(1280, 390), 800)
    for (beat, upper, lower) in [(1, "soprano", "alto"), (2, "tenor", "bass")] {
      name = tab.bounding_box(css("{on_beat(beat)} .{upper} text"))
      expect not name.overlaps(tab.bounding_box(css("{on_beat(beat)} .{lower} rect")))
    }

    expect_readable(tab)
    expect [1, 2, 3].map(beat => names_on(tab, beat))
      == ["C5 B4 G4 E3", "G4 E4 C4 B3", "G4 E4 C4 G3"]
    expect drawn_line(tab, "alto") == "B4 E4 E4" and drawn_line(tab, "bass") == "E3 B3 G3"
    expect tab.texts(css(".scoreboard dd b")) == ["3", "3", "2"]

    // The tenors' head makes room on beat 2, but their line stays level from that C4 to the next.
    held = css("{on_beat(2)} .tenor line[x2='100%']")
    expect tab.attribute(held, "y1") == "98" and tab.attribute(held, "y2") == "98"

    // It's as tall as ever: from two semitones over C5 to two under the basses' lowest, E2.
    expect tab.bounding_box(css(on_beat(1))).height == 252.0
  })
}

test "the altos' and tenors' names can be read a semitone apart" with scenarios, test_tabs {
  play(() => {
    relay = rehearsal_of(Setup("Close", "C5 C5 A4 | C5 C5", "Cmaj7 Fmaj7 C F"), [
      "B4 G4 F4", "G4 C4 E4", "E3 E3 C3",
    ])

    tab = relay.tom.open_tab("/relays/{relay.id}")
    tab.resize(each(1280, 390), 800)
    expect_readable(tab)
    expect names_on(tab, 3) == "A4 F4 E4 C3"
  })
}

test "an unsent note can be read under two that are a semitone apart" with scenarios, test_tabs {
  play(() => {
    relay = rehearsal_of(Setup("Close", "F4", "Fmaj7 Cm"), ["E4"])
    tab = relay.tom.open_tab("/relays/{relay.id}")
    tab.resize(each(1280, 390), 800)
    choose(tab, "E♭4")
    expect_readable(tab)
    expect names_on(tab, 1) == "F4 E4 E♭4" and tab.texts(css(".tenor.draft text")) == ["E♭4"]
    expect tab.count(css(".draft rect")) == 1
  })
}

test "voices that share a note share one name, with the upper voice as a rim"
    with scenarios, test_tabs {
  play(() => {
    relay = rehearsal_of(Setup("Amen", "G4 G4", "C"), ["G4 G4", "E4 E4", "C4 C4"])
    tab = relay.tom.open_tab("/relays/{relay.id}")
    tab.resize(each(1280, 390), 800)
    expect_readable(tab)
    for beat in [1, 2] {
      expect names_on(tab, beat) == "G4 E4 C4"
      rim = tab.bounding_box(css("{on_beat(beat)} .soprano rect"))
      head = tab.bounding_box(css("{on_beat(beat)} .alto rect"))
      expect encloses(rim, head) and rim.height > head.height
    }
  })
}

fn names_on(tab: BrowserTab, beat: Int) -> Text { tab.texts(css("{on_beat(beat)} text")).join(" ") }

// Each name lies on a note's head, inside its beat's drawing, and nothing is painted over it.
fn expect_readable(tab: BrowserTab) {
  painted = tab.bounding_boxes(css(".score svg *:not(g)"))
  heads = tab.bounding_boxes(css(".score .part rect"))
  drawings = tab.bounding_boxes(css(".score svg"))
  captions = tab.bounding_boxes(css(".score span"))
  for name in tab.bounding_boxes(css(".score text")) {
    at = painted.find_last_where(box => box == name) else never
    expect painted[at + 1..].filter(box => box.overlaps(name)) == []
    expect captions.filter(box => box.overlaps(name)) == []
    expect heads.any(head => encloses(head, name)) and drawings.any(it => encloses(it, name))
  }
}

fn encloses(outer: BoundingBox, inner: BoundingBox) -> Bool {
  outer.x <= inner.x
    and outer.y <= inner.y
    and inner.x + inner.width <= outer.x + outer.width
    and inner.y + inner.height <= outer.y + outer.height
}

// The upper voices come as close as chords let them, in a different way on each beat. The chords
// have all twelve notes, some with the longest names, and every section may sing up to D5.
const crowded_entries: [Str] = ["B4 Bb4 C5 Bb4 F4 G4", "G4 Bb4 Bb4 G4 E4 G4"]

fn crowded() -> Setup {
  var setup = Setup("Crowded", "C5 - - - - -", "D# Cmaj7 Fmaj7 Fsus4 C7 C D A Ab")
  wide = Range { low: 50, high: 74 }
  setup.ranges = Ranges { ..setup.ranges, alto: wide, tenor: wide, bass: wide }
  setup.widest_leap = :full_octave
  setup
}

test "every name can be read, whatever a singer chooses around the notes that are written"
    with scenarios, test_tabs {
  set_time_limit(5m)
  play(() => {
    taken = each(0, 1, 2)
    relay = rehearsal_of(crowded(), crowded_entries[..taken])
    limits = relay.director.send(Server.relays.one(relay.id)).score.piece.limits
    tab = relay.writer(taken).open_tab("/relays/{relay.id}")
    tab.resize(each(1280, 390), 800)

    // Each beat gets every note in turn. Stepping by a fourth or fifth makes the lines steep.
    notes = Range { low: 63, high: 74 }.notes()
    for first in 0..notes.size {
      for beat in 0..6 {
        tab.click("{limits.spell(notes[(first + 7 * beat) % notes.size])} on beat {beat + 1}")
      }

      expect_readable(tab)
    }
  })
}

test "the longest relay's names can be read, even where its beats are narrowest"
    with scenarios, test_tabs {
  set_time_limit(3m)
  play(() => {
    // Two measures of four beats only just fit across a phone.
    beats = each(4, 6)
    setup = Setup { ..crowded(), melody: "{"C5 ".repeat(beats)}|".repeat(16) }

    // Each section goes round and round its six notes, so that short measures have them all too.
    lines =
      [crowded_entries[0], crowded_entries[1], "E4 F4 F4 E4 A3 E4"].map(line => line.words().list())
    entries = List.filled_by(47, number => {
      List.filled_by(beats, beat => lines[number % 3][(number / 3 * beats + beat) % 6]).join(" ")
    })

    relay = rehearsal_of(setup, entries.map(entry => entry[..]))
    tab = relay.ben.open_tab("/relays/{relay.id}")
    tab.resize(390, 800)
    choose(tab, "C5 A♯4 C5 F4")
    expect_readable(tab)
  })
}

// ## Set chords

// What's under each beat, with a set chord in brackets, and a dot where there's nothing yet.
fn chords_drawn(tab: BrowserTab) -> Text {
  set = tab.texts(css(".score .set-chord"))
  tab.texts(css(".beat > :last-child"))
    .map(it => if set.has(it) { "[{it}]" } else if it.is_empty() { "." } else { it })
    .join(" ")
}

test "each set chord is under its beat from the start, and the singers' chords join them"
    with scenarios, test_tabs {
  play(() => {
    entries: [Str] = ["G4 G4", "C4 B3", "C3 G2", "G4 A4", "E4 E4", "C3 A2"]
    (taken, drawn) = each((0, ". [G] [C/C] ."), (6, "C [G] [C/C] Am"))
    relay = rehearsal_of(Setup("Set", "E5 D5[G] | C5[C/C] -", "C F G Am"), entries[..taken])
    tab = relay.tom.open_tab("/relays/{relay.id}")
    expect chords_drawn(tab) == drawn
    if taken == 6 { expect tab.texts(css(".scoreboard dd b")) == ["9", "7", "4"] }
  })
}

test "the preview has each set chord as soon as it's typed" with scenarios, test_tabs {
  play(() => {
    tab = signed_in("admin").open_tab("/relays/new")
    tab.type("Melody", "F#4 -[Gb/Bb] | -")
    expect chords_drawn(tab) == ". [G♭/B♭] ."
    tab.type("Allowed chords", "F#")
    expect chords_drawn(tab) == ". [F♯/A♯] ."
  })
}

// Every beat but the second has a set chord, with names as long as any.
fn long_chords(beats: Int) -> Setup {
  measure = ["A#4[A#maj7/G##]", "-", "-[A#maj7/C##]", "-[A#maj7]", "-[A#maj7/E#]", "-[A#maj7/G##]"]
  Setup("Long", "{measure[..beats].join(" ")} |".repeat(4), "A#maj7")
}

// Each label is in its own column, and no part of its name is broken or spills out.
fn expect_set_chords_fit(tab: BrowserTab, column: Str, count: Int) {
  columns = tab.bounding_boxes(css("{column}:has(.set-chord)"))
  labels = tab.bounding_boxes(css("{column} .set-chord"))
  expect labels.size == count and not tab.overflows_horizontally(css("html, .set-chord"))
  for at, label in labels { expect encloses(columns[at], label) }
  for part in tab.bounding_boxes(css("{column} .set-chord span")) {
    expect part.height == 15.0 and labels.any(label => encloses(label, part))
  }
}

test "the longest set chords can be read, on a phone too" with scenarios, test_tabs {
  set_time_limit(3m)
  play(() => {
    beats = each(4, 6)
    relay = rehearsal_of(long_chords(beats), [])
    tab = relay.ann.open_tab("/relays/{relay.id}")
    for width in [390, 1280] {
      tab.resize(width, 800)
      expect_set_chords_fit(tab, ".beat", 4 * (beats - 1))
      expect_set_chords_fit(tab, ".beat-keys", beats - 1)
      expect_readable(tab)

      // The keys line up, whether or not their beat has a set chord.
      tops = tab.bounding_boxes(css(".above + .key")).map(box => box.y)
      expect tops == List.filled(beats, tops[0])
    }
  })
}
