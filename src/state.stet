// What the server saves, and the rules that it follows. Rows are held in memory, and each change is
// synced to a log on disk before the reply is sent.
part access
part relay_rules

import calls
import server/backend { Staff, User }
import server/members
import server/saved_state
import server/store
import ../share/pieces { Measure, Piece }
import ../share/scores { Score, Turn }
import ../share/voices { Voice }
import ./blame
import ./finishing
import ./refusals
import ./roles { Role }
import ./rulebook

// A form shows the message that follows each `where`.
pub type UserName = Text
  where not it.is_blank() and it.char_count() <= 100, "Enter a name of up to 100 characters."

pub type Title = Text where not it.is_blank() and it.char_count() <= 80

// A measure that was accepted. Its place in the relay's list says which measure and voice it's for.
pub data Entry { notes: Measure, author_id: Text, written_at: Moment }

pub data Relay { title: Title, piece: Piece, started_at: Moment, entries: List<Entry> = [] }

pub fn Relay.score(self) -> Score {
  claim result.piece == @piece and result.entries.size == @entries.size
  claim every number, entry in @entries { result.entries[number] == entry.notes }

  Score { piece: @piece, entries: @entries.map(entry => entry.notes) }
}

// Whether each entry has a note for each beat of its measure, so that every note has been judged.
pub fn Relay.is_whole(self) -> Bool {
  claim result == scores.are_whole(@piece.melody, @entries.map(entry => entry.notes))

  for number, entry in @entries {
    if @piece.melody.get(scores.nth_turn(number).measure)?.size != entry.notes.size { return false }
  }

  true
}

pub data RelayIndexes { under_way: store.Index<Text>, finished: store.Index<Text> }

pub RelayIndexes is store.Indexes<Text, Relay> {
  fn add_keys(edit self, id: Text, relay: Relay) {
    if relay.score().turn() is none { @finished.add(id) } else { @under_way.add(id) }
  }
}

// Only access.stet can reach the tables that aren't `pub`.
pub type State {
  // By user id. Show these to others, and not email addresses.
  pub names: store.Table<Text, UserName> = store.Table(),
  seats: store.Table<Text, Voice> = store.Table(),  // each singer's section, by user id
  requests: store.Table<Text, Voice> = store.Table(),  // the section that a newcomer would like
  relays: store.Table<Text, Relay, store.InMemory, RelayIndexes> = store.Table(),  // by id
}

pub State is store.Tables

pub const database = saved_state.Database<State>.new()

// Users sign in with an email address that they've shown is theirs. Their session is in a cookie.
pub const store_options: saved_state.Options = saved_state.Options {
  members: members.Options {
    token_transport: :cookie,
    names: :confirmed_emails,
    // So that an admin who leaves can be removed by another. Any admin can then demote or disable
    // the rest.
    top_role: Role.admin.rank(),
  },
}

pub State is saved_state.Stored {
  keeps_members = true
  keeps_jobs = true
  staff_role = Role.director.rank()  // The lowest rank for an export that takes `Staff`.

  // This runs after every change, whichever mutation, job or sign-up made it. If a rule is broken,
  // nothing is saved.
  fn rules(before: State, after: State, edit tx: saved_state.Tx) {
    State { names, seats, requests, relays } = after
    is_director = tx.role >= Role.director.rank()

    only_own_name = names.all_changes(before.names, (member_id, _, _) => member_id == tx.user_id)
    tx.guard_rule("only a director can set someone else's name", is_director or only_own_name)

    same_seats = seats.all_changes(before.seats, (_, _, _) => false)
    kept_seats =
      tx.keeps_rule("only a director decides who is in which section", is_director or same_seats)
    proved require kept_seats

    only_enabled = seats.all_changes(before.seats, (id, _, seat) => {
      seat is none or tx.members.get(id)?.disabled != true
    })

    tx.guard_rule("a disabled account isn't given a section", only_enabled)

    only_own_request = requests.all_changes(before.requests, (id, _, request) => {
      id == tx.user_id or (is_director and request is none)
    })

    tx.guard_rule("nobody asks for a section in someone else's name", only_own_request)

    same_relays = relays.all_changes(before.relays, (_, was, now) => is_only_edited(was, now))
    kept_relays =
      tx.keeps_rule("only a director starts or deletes a relay", is_director or same_relays)
    proved require kept_relays

    same_pieces = relays.all_changes(before.relays, (_, was, now) => keeps_its_piece(was, now))
    kept_pieces = tx.keeps_rule("a relay's melody and limits never change", same_pieces)
    proved require kept_pieces

    entries_stand = relays.all_changes(before.relays, (_, was, now) => keeps_its_entries(was, now))
    kept_entries = tx.keeps_rule("an accepted entry stands", entries_stand)
    proved require kept_entries

    section = before.seats.get(tx.user_id)
    in_turn = relays.all_changes(before.relays, (_, was, now) => {
      is_written_in_turn(was, now, tx.user_id, section)
    })

    kept_turns = tx.keeps_rule("only the section whose turn it is writes a measure", in_turn)
    proved require kept_turns

    never_stuck = relays.all_changes(before.relays, (_, _, now) => has_way_forward(now))
    kept_way_forward = tx.keeps_rule("a relay never gets stuck", never_stuck)
    proved require kept_way_forward
  }

  // This runs after every change too. A new release also runs it on all the rows, before it serves.
  fn invariants(before: State, after: State, edit checks: saved_state.Checks) {
    all_whole = after.relays.all_changes(before.relays, (_, was, now) => stays_whole(was, now))
    kept_whole = checks.keeps_rule("every entry has one note for each beat", all_whole)
    proved require kept_whole
  }
}
