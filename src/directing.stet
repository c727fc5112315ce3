// Starting a relay, and deleting one.
import calls { Seen }
import server/backend { Staff, Tx, User }
import ../share/notation
import ../share/pieces { Limits, Piece }
import ../share/scores { Score }
import ../share/setups { Setup }
import ../share/voices { Voice }
import ./refusals
import ./rulebook
import ./state { Relay, State, Title }

// Returns the new relay's id.
export mutation start(director: Staff, edit db: State, edit tx: Tx, setup: Setup) -> Text {
  // A setup that can be read is started exactly when it can be finished, and is saved as it was
  // read.
  claim if Title.of(Text(setup.title.trim())) is not none and read_piece(setup) returns read {
    succeeds == rulebook.can_be_finished(Score { piece: read })
  }

  claim if succeeds {
    db.saved_relay(result) is some(saved)
      and saved.piece == read_piece(setup)
      and saved.entries.is_empty()
  }

  // No setup can leave out the rule on awkward leaps.
  claim if succeeds {
    db.saved_relay(result)?.piece.limits.no_awkward_leaps == true
  }

  // No other relay is replaced or changed.
  claim if succeeds {
    (old db).saved_relay(result) is none and db.keeps_other_relays(old db, result)
  }

  title = Title.of(Text(setup.title.trim()))
    else fail calls.invalid("Enter a title of up to 80 characters.", field: "title")
  piece = read_piece(setup)
  if refusals.judge(Score { piece }) is some(refusal) {
    fail calls.invalid(refusal.message(), field: "melody")
  }

  id = tx.new_id()
  db.add_relay(director, id, Relay { title, piece, started_at: tx.now })
  id
}

fn read_piece(setup: Setup) -> Piece {
  tune = notation.read_tune(setup.melody) catch e { fail calls.invalid(e.message, field: "melody") }

  chords = notation.read_chords(setup.chords) catch e {
    fail calls.invalid(e.message, field: "chords")
  }

  tune.check_set_chords(chords) catch e { fail calls.invalid(e.message, field: "melody") }

  if Voice.all.first_where(voice => not setup.ranges.get(voice).is_singable()) is some(voice) {
    fail calls.invalid("The {voice.singers}' range has to run upward, for two octaves at most.")
  }

  limits = Limits {
    ranges: setup.ranges,
    chords,
    widest_leap: setup.widest_leap,
    stricter: setup.stricter,
    no_awkward_leaps: true,
  }

  Piece { melody: tune.melody, limits, set_chords: tune.set_chords }
}

// How much work a director saw that they'd be deleting.
pub data Progress { id: Text, entry_count: Int }

export mutation delete(director: Staff, edit db: State, seen: Seen<Progress>) {
  // Nobody's work is lost, apart from the entries that the director saw in this relay.
  claim db.keeps_other_relays(old db, seen.value.id)
  claim if succeeds {
    db.saved_relay(seen.value.id) is none
      and (old db).saved_relay(seen.value.id)?.entries.size == seen.value.entry_count
  }

  id = seen.value.id
  relay = db.relay(db.viewer(User.of_staff(director)), id)
  seen.check_unchanged(Progress { id, entry_count: relay.entries.size })
  db.remove_relay(director, id)
}
