// These tests break each rule in `State.rules` on purpose. The mutations never do, so nothing else
// would notice if a rule were weakened or removed.
import bytes
import codec
import ../share/notation { piece_of }
import ../share/pieces { Limits, Stricter }
import ../share/pitches

// Ann and Amy are altos, and Tom is a tenor. Dee directs, and Nell is waiting for a section.
fn sample_state() -> State {
  var sample = State {}
  for id in ["ann", "amy"] { sample.seats.put(id, :alto) }
  sample.seats.put("tom", :tenor)
  sample.requests.put("nell", :bass)
  sample.relays.put("new", relay_on("C5 D5"))
  sample.relays.put("begun", relay_on("C5 D5"))
  force_entry(edit sample, "begun", "ann", "G4 G4")
  sample
}

// Adds an entry without any of take_turn's checks.
fn force_entry(edit db: State, id: Str, author_id: Str, notes: Str) {
  entry = Entry { notes: pitches.notes(notes), author_id, written_at: Moment.epoch() }
  expect db.relays.update(id, relay => relay.entries.push(entry))
}

fn relay_on(melody: Str) -> Relay {
  Relay { title: "Amen", piece: piece_of(melody, "C G"), started_at: Moment.epoch() }
}

// Returns the name of the rule that stops this edit, or none if it's allowed.
fn broken_rule(user_id: Str, make_edit: fn(edit State)) -> Text? {
  before = sample_state()
  role: Role = if user_id == "dee" { :director } else { :singer }
  var after = copy before, tx = saved_state.fake_tx(user_id, Moment.epoch(), role.rank())
  make_edit(edit after)
  saved_state.run_rules(before, after, edit tx)
  tx.broken_rule.map(rule => "{rule.text()}")
}

test "only a director can set someone else's name" {
  expect broken_rule(each("ann", "dee"), db => db.names.put("ann", "Ann")) is none
  expect broken_rule("tom", db => db.names.put("ann", "Ann"))
    == "only a director can set someone else's name"
}

test "only a director decides who is in which section" {
  rule = "only a director decides who is in which section"
  expect broken_rule("dee", db => db.seats.put("ann", :bass)) is none
  expect broken_rule("ann", db => db.seats.put("ann", :bass)) == rule
  expect broken_rule("mal", db => db.seats.put("mal", :bass)) == rule
  expect broken_rule("ann", db => db.seats.remove("tom")) == rule
}

test "a disabled account isn't given a section" {
  var tx = saved_state.fake_tx("dee", Moment.epoch(), Role.director.rank())
  id = members.add_account(edit tx, "cy@example.com", members.no_password(), database).id
  members.disable(edit tx, id, members.allowed_by_app(), database)
  var seated = State {}
  seated.seats.put(id, :bass)

  saved_state.run_rules(seated, State {}, edit tx)
  expect tx.broken_rule is none
  saved_state.run_rules(State {}, seated, edit tx)
  expect tx.broken_rule.map(rule => "{rule.text()}") == "a disabled account isn't given a section"
}

test "nobody asks for a section in someone else's name" {
  expect broken_rule("mal", db => db.requests.put("mal", :bass)) is none
  expect broken_rule(each("ann", "dee"), db => db.requests.put("mal", :bass))
    == "nobody asks for a section in someone else's name"
  expect broken_rule(each("nell", "dee"), db => db.requests.remove("nell")) is none
  expect broken_rule("ann", db => db.requests.remove("nell"))
    == "nobody asks for a section in someone else's name"
}

test "only a director starts or deletes a relay" {
  rule = "only a director starts or deletes a relay"
  expect broken_rule("dee", db => db.relays.put("other", relay_on("C5"))) is none
  expect broken_rule("dee", db => db.relays.remove("new")) is none
  expect broken_rule("ann", db => db.relays.put("other", relay_on("C5"))) == rule
  expect broken_rule("ann", db => db.relays.remove("new")) == rule
}

test "a relay's melody and limits never change" {
  expect broken_rule("dee", db => db.relays.put("new", relay_on("C5")))
    == "a relay's melody and limits never change"

  var changed = relay_on("C5 D5")
  match each("range", "chords", "set chord", "switch", "awkward leaps", "leap") {
    "range" => changed.piece.limits.ranges.bass.low += 1
    "chords" => changed.piece.limits.chords = notation.read_chords("C F G")
    "set chord" => changed = relay_on("C5 D5[G]")
    "switch" => changed.piece.limits.stricter.close_spacing = true
    "awkward leaps" => changed.piece.limits.no_awkward_leaps = false
    else => changed.piece.limits.widest_leap = :sixth
  }

  expect broken_rule("dee", db => db.relays.put("new", changed))
    == "a relay's melody and limits never change"
}

test "a relay never gets stuck" {
  rule = "a relay never gets stuck"
  expect broken_rule("dee", db => db.relays.put("other", relay_on("C5 A4"))) == rule
  expect broken_rule("ann", db => force_entry(edit db, "new", "ann", "G4 A4")) == rule
}

test "an accepted entry stands" {
  rule = "an accepted entry stands"
  user_id = each("ann", "amy", "dee")
  expect broken_rule(user_id, db => db.relays.put("begun", relay_on("C5 D5"))) == rule
  expect broken_rule(user_id, db => {
    db.relays.put("begun", relay_on("C5 D5"))
    force_entry(edit db, "begun", "ann", "E4 G4")
  }) == rule
}

test "only the section whose turn it is writes a measure" {
  rule = "only the section whose turn it is writes a measure"
  expect broken_rule("amy", db => force_entry(edit db, "new", "amy", "G4 G4")) is none
  expect broken_rule("tom", db => force_entry(edit db, "begun", "tom", "E4 B3")) is none

  other = each("tom", "dee", "mal")
  expect broken_rule(other, db => force_entry(edit db, "new", other, "G4 G4")) == rule
  expect broken_rule("amy", db => force_entry(edit db, "new", "ann", "G4 G4")) == rule
  expect broken_rule("amy", db => force_entry(edit db, "new", "amy", "G4")) == rule
  expect broken_rule("amy", db => {
    force_entry(edit db, "new", "amy", "G4 G4")
    force_entry(edit db, "new", "amy", "E4 B3")
  }) == rule
}

// The rule on turns stops such a change first, so this asks the invariant as a new release would.
test "every entry has one note for each beat" {
  (entries, is_whole) = each(
    ("G4 G4 | E4 B3 | C3 G2", true),
    ("G4 G4 | E4", false),
    ("G4 G4 | E4 B3 B3", false),
    ("G4 G4 | E4 B3 | C3 G2 | G4 G4", false),
  )

  var db = sample_state()
  for entry in entries.split('|') { force_entry(edit db, "new", "ann", entry) }
  expect stays_whole(none, db.relays.get("new")) == is_whole
}

// The piece as it was saved before there was a rule on awkward leaps.
fn earlier_piece(piece: Piece) -> Piece {
  Piece { ..piece, limits: Limits { ..piece.limits, no_awkward_leaps: false } }
}

// This row was written by the last build before set chords and stricter rules. Its melody is C5 G4,
// its chords are C and G, and the altos have written E4 D4 and the tenors G3 B3.
const earlier_row = "8440066c2d8c77abed82415fabc9838b17146806bfc08d7f84a91acf1f8036a6e482d025208418"
  + "3c184f82d02520841830184382d02520841837184a82d02520841828183ca202b82ef3ca00c0dc"
  + "8101c0dc816142484344416d656e00a203f15cdabe4bdd43616e6e0042403e43746f6d0042373b"

test "a relay that was saved before there were stricter rules still accepts parallel octaves" {
  relay =
    bytes.read_row<Relay>(codec.from_hex(earlier_row) else never) else panic("it doesn't open")
  expect relay.piece == earlier_piece(piece_of("C5 G4", "C G"))
  expect relay.score().entries == [pitches.notes("E4 D4"), pitches.notes("G3 B3")]

  var db = State {}
  db.relays.put("earlier", relay)
  entry = Entry { notes: pitches.notes("C3 G2"), author_id: "ben", written_at: Moment.epoch() }
  expect db.take_turn(Viewer { section: :bass }, "earlier", scores.nth_turn(2), entry) is none
}

// This row was written by the last build before the rule on awkward leaps. The altos have written
// F4 B4 A4, which has a tritone, and the tenors B3 G3 C4, which leaves the basses no way but one.
const row_with_tritones = "8440066c2d8c77abed83415f117eabc9848b1714682a9c06bfc08d7f84a91acf1f8036"
  + "a6e482d0252084183c184f82d02520841830184382d02520841837184a82d025208418"
  + "28183c834c74eb74f39f000100a402b82ef3ca00c0dc8120c0dc8101c0dc8101c05ed7"
  + "6282602497c501008254a4a6e482b82ef3ca01c0dc810562434a4a48414a44416d656e"
  + "00a203f15cdabe4bdd43616e6e004341474543746f6d00433b373c"

test "a relay that was saved before the rule on awkward leaps is finished without it" {
  relay = bytes.read_row<Relay>(codec.from_hex(row_with_tritones) else never)
    else panic("it doesn't open")
  piece =
    piece_of("D5 D5 C5 | D5[G/B]", "C F G G7", stricter: Stricter { no_parallel_octaves: true })
  expect relay.piece == earlier_piece(piece)
  expect refusals.judge(Score { ..relay.score(), piece })?.fault.rule == :awkward_leap

  var db = State {}
  db.relays.put("earlier", relay)
  for i, notes in ["G2 B2 F3", "G4", "B3", "B2"] {
    turn = scores.nth_turn(2 + i)
    entry = Entry { notes: pitches.notes(notes), author_id: "dee", written_at: Moment.epoch() }
    expect db.take_turn(Viewer { section: turn.voice }, "earlier", turn, entry) is none
  }

  expect db.relays.get("earlier")?.score().turn() is none
}
