// Taking a section's turn.
import server/backend { Now, User }
import ../share/pieces { Limits, Measure }
import ../share/scores { Beat, Place, Turn }
import ./blame
import ./faults { Rule }
import ./refusals { Refusal }
import ./rulebook
import ./state { Entry, State }

// Why some notes can't stand, as the singer is told.
pub data Objection { place: Place, rule: Text, detail: Text }

pub fn Objection.new(refusal: Refusal) -> Objection {
  Objection { place: refusal.place, rule: refusal.fault.rule.title, detail: refusal.fault.detail }
}

// It names the first of these beats that can't be completed, and a rule that stops it.
pub spec fn Objection.is_right(self, limits: Limits, beats: [Beat]) -> Bool {
  any rule: Rule {
    @rule == rule.title and blame.is_right(limits, beats, @place, rule)
  }
}

// What the judge says of these beats. Check and Send each claim to pass this on.
pub spec fn objection_to(limits: Limits, beats: [Beat]) -> Objection? {
  Objection(try refusals.judge_beats(limits, beats))
}

pub type Verdict = accepted | refused(Objection)

// Being refused for the notes is part of the game, so it's a result, from which the page marks the
// beat. Writing out of turn is a failure. `turn` is the one that the singer was shown, so that a
// late call can't be taken for their section's next measure.
export mutation write(
  user: User,
  now: Now,
  edit db: State,
  id: Text,
  turn: Turn,
  notes: Measure,
) -> Verdict {
  // These carry the claims of `take_turn` through to what the singer sent, and what they're told.
  spec before = (old db).saved_relay(id)
  claim succeeds
    == (before is some(was) and state.is_in_turn(was, (old db).own_section(user), turn, notes))
  claim if succeeds and before is some(was) and was.is_whole() {
    (result is :accepted) == rulebook.accepts(was.score(), notes)
  }

  claim if succeeds and result is :accepted {
    db.saved_relay(id)?.entries.last() is some(saved)
      and saved.notes == notes
      and saved.author_id == user.id
  } else {
    identical(db, old db)
  }

  claim if succeeds and result is :refused(objection) and before is some(was) {
    objection.is_right(was.piece.limits, was.score().with_entry(notes).beats())
  }

  claim if succeeds and before is some(was) {
    (if result is :refused(it) { some(it) } else { none })
      == objection_to(was.piece.limits, was.score().with_entry(notes).beats())
  }

  entry = Entry { notes, author_id: user.id, written_at: now }
  refusal = db.take_turn(db.viewer(user), id, turn, entry) else return :accepted
  :refused(Objection(refusal))
}
