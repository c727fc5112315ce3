// Where a director starts a relay, from nothing or from an earlier one.
import ../../share/setups { Setup }
import ../../src/choir
import ../../src/relays
import ./kept_setups
import ./layout { ErrorCard, Shell }
import ./setup_form { SetupForm }

const blank = Setup("", "", "")

view NewRelay() at "/relays/new" in Shell {
  live me = await Server.choir.me()

  <SetupScreen is_director={@me.is_director} first={blank}/>
}

view RepeatRelay(id: Text) at "/relays/{id}/again" in Shell {
  live me = await Server.choir.me()

  // This isn't awaited, since the form would then go if the relay were deleted.
  live relay = Server.relays.one(id)
  live is_kept = kept_setups.relay_ids.has(id)
  live original =
    @relay.map(it => Setup.of_piece(it.title, it.score.piece)) else kept_setups.original(id)

  // A draft that has no original is offered on a blank form, and brings its own back with it.
  live available = if @is_kept and @relay.failure?.kind == :not_found {
    @original else blank
  } else {
    @original
  }

  // Once the form is open, it stays.
  var first: Setup? = none

  task open_form {
    run while @first is none
    restart on @available

    @first = @available
  }

  task keep_original {
    run while @is_kept
    restart on @first

    if @first is some(setup) and setup != blank { kept_setups.keep_original(id, setup) }
  }

  if @first is some(first) {
    <SetupScreen is_director={@me.is_director} first={first}/>
  } else if @relay.failure is some(error) {
    <ErrorCard error={error}/>
  }
}

view SetupScreen(is_director: Bool, first: Setup) {
  <title>"Start a relay"</title>
  if is_director {
    <SetupForm first={first}/>
  } else {
    <p class="empty">"Only a director can start a relay."</p>
  }
}
