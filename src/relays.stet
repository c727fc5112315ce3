// What the choir sees of its relays.
import server/backend { User }
import ../share/scores { Score }
import ./account
import ./state { State }

pub data Credit { author: Text, written_at: Moment }

// There's a credit for each of the score's entries.
pub data RelayView { id: Text, title: Text, score: Score, credits: List<Credit>, is_my_turn: Bool }

export query one(user: User, db: State, id: Text) -> RelayView {
  viewer = db.viewer(user)
  relay = db.relay(viewer, id)
  credits = relay.entries.map(entry => Credit {
    author: account.name_of(db, entry.author_id),
    written_at: entry.written_at,
  })

  RelayView {
    id,
    title: relay.title,
    score: relay.score(),
    credits,
    is_my_turn: viewer.has_turn(relay),
  }
}
