// What the choir sees of its relays.
import server/backend { User }
import ../share/scores { Score }
import ./state { State }

pub data RelayView { id: Text, title: Text, score: Score, is_my_turn: Bool }

export query one(user: User, db: State, id: Text) -> RelayView {
  viewer = db.viewer(user)
  relay = db.relay(viewer, id)
  RelayView { id, title: relay.title, score: relay.score(), is_my_turn: viewer.has_turn(relay) }
}
