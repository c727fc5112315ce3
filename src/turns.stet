// Taking a section's turn.
import server/backend { Now, User }
import ../share/pieces { Measure }
import ../share/scores { Place, Turn }
import ./refusals { Refusal }
import ./state { Entry, State }

// Why some notes can't stand, as the singer is told.
pub data Objection { place: Place, rule: Text, detail: Text }

pub fn Objection.new(refusal: Refusal) -> Objection {
  Objection { place: refusal.place, rule: refusal.fault.rule.title, detail: refusal.fault.detail }
}

pub type Verdict = accepted | refused(Objection)

// Being refused for the notes is part of the game, so it's a result, from which the page marks the
// beat. Writing out of turn is a failure. `turn` is the one that the singer was shown, so that a
// late call can't be taken for their section's next measure.
export mutation write(
  user: User,
  now: Now,
  edit db: State,
  id: Text,
  turn: Turn,
  notes: Measure,
) -> Verdict {
  entry = Entry { notes, author_id: user.id, written_at: now }
  refusal = db.take_turn(db.viewer(user), id, turn, entry) else return :accepted
  :refused(Objection(refusal))
}
