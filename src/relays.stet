// What the choir sees of its relays.
import server/backend { User }
import ../share/scores { Score }
import ./account
import ./state { Relay, State, Viewer }

pub data Credit { author: Text, written_at: Moment }

// There's a credit for each of the score's entries.
pub data RelayView { id: Text, title: Text, score: Score, credits: List<Credit>, is_my_turn: Bool }

export query one(user: User, db: State, id: Text) -> RelayView {
  viewer = db.viewer(user)
  relay = db.relay(viewer, id)
  credits = relay.entries.map(entry => Credit {
    author: account.name_of(db, entry.author_id),
    written_at: entry.written_at,
  })

  RelayView {
    id,
    title: relay.title,
    score: relay.score(),
    credits,
    is_my_turn: viewer.has_turn(relay),
  }
}

pub data ListedRelay {
  key id: Text,
  title: Text,
  started_at: Moment,
  score: Score,
  is_my_turn: Bool,
}

fn listed(viewer: Viewer, id: Str, relay: Relay) -> ListedRelay {
  ListedRelay {
    id,
    title: relay.title,
    started_at: relay.started_at,
    score: relay.score(),
    is_my_turn: viewer.has_turn(relay),
  }
}

// `older` is what to pass as `before` for more finished relays, if there are any.
pub data Overview { under_way: List<ListedRelay>, finished: List<ListedRelay>, older: Text? }

const finished_per_page = 12

export query overview(user: User, db: State, before: Text?) -> Overview {
  viewer = db.viewer(user)
  var under_way =
    db.relay_list(viewer, is_finished: false).map(row => listed(viewer, row.key(), row.value()))
  under_way.sort_by(relay => not relay.is_my_turn)
  page = db.relay_list(viewer, is_finished: true)
    .page(before else "", finished_per_page, (id, relay) => listed(viewer, id, relay))
  Overview { under_way, finished: page.items, older: page.next }
}
