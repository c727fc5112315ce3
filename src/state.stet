// What the server saves, and the rules that it follows. Rows are held in memory, and each change is
// synced to a log on disk before the reply is sent.
part access

import calls
import server/backend { Staff, User }
import server/members
import server/saved_state
import server/store
import ../share/pieces { Measure, Piece }
import ../share/scores { Score, Turn }
import ../share/voices { Voice }
import ./refusals
import ./roles { Role }

// A form shows the message that follows each `where`.
pub type UserName = Text
  where not it.is_blank() and it.char_count() <= 100, "Enter a name of up to 100 characters."

pub type Title = Text where not it.is_blank() and it.char_count() <= 80

// A measure that was accepted. Its place in the relay's list says which measure and voice it's for.
pub data Entry { notes: Measure, author_id: Text, written_at: Moment }

pub data Relay { title: Title, piece: Piece, started_at: Moment, entries: List<Entry> = [] }

pub fn Relay.score(self) -> Score {
  Score { piece: @piece, entries: @entries.map(entry => entry.notes) }
}

// Whether the entry with this number is a whole measure, in this singer's name and for their
// section.
fn Relay.is_turn_of(self, number: Size, singer_id: Str, section: Voice?) -> Bool {
  entry = @entries.get(number) else return false
  turn = scores.nth_turn(number)
  entry.author_id == singer_id
    and section == turn.voice
    and @piece.melody.get(turn.measure)?.size == entry.notes.size
}

pub data RelayIndexes { under_way: store.Index<Text>, finished: store.Index<Text> }

pub RelayIndexes is store.Indexes<Text, Relay> {
  fn add_keys(edit self, id: Text, relay: Relay) {
    if relay.score().turn() is none { @finished.add(id) } else { @under_way.add(id) }
  }
}

// Only access.stet can reach the tables that aren't `pub`.
pub type State {
  // By user id. Show these to others, and not email addresses.
  pub names: store.Table<Text, UserName> = store.Table(),
  seats: store.Table<Text, Voice> = store.Table(),  // each singer's section, by user id
  requests: store.Table<Text, Voice> = store.Table(),  // the section that a newcomer would like
  relays: store.Table<Text, Relay, store.InMemory, RelayIndexes> = store.Table(),  // by id
}

pub State is store.Tables

pub const database = saved_state.Database<State>.new()

// Users sign in with an email address that they've shown is theirs. Their session is in a cookie.
pub const store_options: saved_state.Options = saved_state.Options {
  members: members.Options {
    token_transport: :cookie,
    names: :confirmed_emails,
    // So that an admin who leaves can be removed by another. Any admin can then demote or disable
    // the rest, so say that in your README.
    top_role: Role.admin.rank(),
  },
}

pub State is saved_state.Stored {
  keeps_members = true
  keeps_jobs = true
  staff_role = Role.director.rank()  // The lowest rank for an export that takes `Staff`.

  // This runs after every change, whichever mutation, job or sign-up made it. If a rule is broken,
  // nothing is saved.
  fn rules(before: State, after: State, edit tx: saved_state.Tx) {
    State { names, seats, requests, relays } = after
    is_director = tx.role >= Role.director.rank()

    only_own_name = names.all_changes(before.names, (member_id, _, _) => member_id == tx.user_id)
    tx.guard_rule("only a director can set someone else's name", is_director or only_own_name)

    same_seats = seats.all_changes(before.seats, (_, _, _) => false)
    kept_seats =
      tx.keeps_rule("only a director decides who is in which section", is_director or same_seats)
    proved require kept_seats

    only_own_request = requests.all_changes(before.requests, (id, _, request) => {
      id == tx.user_id or (is_director and request is none)
    })

    tx.guard_rule("nobody asks for a section in someone else's name", only_own_request)

    same_relays =
      relays.all_changes(before.relays, (_, was, now) => was is not none and now is not none)
    kept_relays =
      tx.keeps_rule("only a director starts or deletes a relay", is_director or same_relays)
    proved require kept_relays

    same_pieces = relays.all_changes(before.relays, (_, was, now) => {
      (some(old_relay), some(new_relay)) = (was, now) else return true
      new_relay.piece == old_relay.piece
    })

    kept_pieces = tx.keeps_rule("a relay's melody and limits never change", same_pieces)
    proved require kept_pieces

    entries_stand = relays.all_changes(before.relays, (_, was, now) => {
      (some(old_relay), some(new_relay)) = (was, now) else return true
      new_relay.entries.starts_with(old_relay.entries)
    })

    kept_entries = tx.keeps_rule("an accepted entry stands", entries_stand)
    proved require kept_entries

    in_turn = relays.all_changes(before.relays, (_, was, now) => {
      relay = now else return true
      old_count = was?.entries.size else 0
      relay.entries.size <= old_count
        or (relay.entries.size == old_count + 1
          and relay.is_turn_of(old_count, tx.user_id, before.seats.get(tx.user_id)))
    })

    kept_turns = tx.keeps_rule("only the section whose turn it is writes a measure", in_turn)
    proved require kept_turns

    has_way_forward = relays.all_changes(before.relays, (_, _, now) => {
      relay = now else return true
      refusals.judge(relay.score()) is none
    })

    kept_way_forward = tx.keeps_rule("a relay never gets stuck", has_way_forward)
    proved require kept_way_forward
  }
}
