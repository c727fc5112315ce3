// What the choir sees of its relays.
import server/backend { User }
import ../share/scores { Score }
import ./state { State }

pub data RelayView { id: Text, title: Text, score: Score }

export query one(user: User, db: State, id: Text) -> RelayView {
  relay = db.relay(db.viewer(user), id)
  RelayView { id, title: relay.title, score: relay.score() }
}
