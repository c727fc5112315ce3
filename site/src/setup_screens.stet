// Where a director starts a relay, from nothing or from an earlier one.
import calls { CallError }
import ../../share/setups { Setup }
import ../../src/choir
import ../../src/relays { RelayView }
import ./kept_setups { OriginalKeeper }
import ./layout { ErrorCard, Shell }
import ./setup_form { SetupForm }

const blank = Setup("", "", "")

view NewRelay() at "/relays/new" in Shell {
  live me = await Server.choir.me()

  <SetupScreen is_director={@me.is_director} first={blank}/>
}

// Links to this screen come from `addresses.repeat_address`.
view RepeatRelay(id: Text) at "/relays/{id}/again" in Shell {
  live me = await Server.choir.me()

  // This isn't awaited, since the form would then go if the relay were deleted.
  live relay = Server.relays.one(id)

  // Once the form is open, it stays as it began.
  live source = first_known(find_source(id, @relay, @relay.failure))

  match @source.value {
    some(:original(setup)) => {
      <OriginalKeeper relay_id={id} original={setup}/>
      <SetupScreen is_director={@me.is_director} first={setup}/>
    }
    some(:draft_alone) => <SetupScreen is_director={@me.is_director} first={blank}/>
    none => if @relay.failure is some(error) { <ErrorCard error={error}/> }
  }
}

// What a copy's form opens from.
type Source =
  | original(Setup)  // The relay's own setup, from the server or as the browser kept it.
  | draft_alone      // Only a draft is left. A blank form offers it, and it brings back the rest.

// This is none while the relay is loading, or if it can't be had and nothing is kept of it.
fn find_source(id: Str, relay: RelayView?, failure: CallError?) -> Source? {
  if relay is some(it) { return :original(Setup.of_piece(it.title, it.score.piece)) }
  if kept_setups.original_of(id) is some(setup) { return :original(setup) }
  if failure?.kind == :not_found and kept_setups.relay_ids.has(id) { :draft_alone } else { none }
}

// Holds on to the first source that's found, whatever becomes of it later.
helper first_known(found: Source?) {
  pub var value: Source? = none

  task wait_for_it {
    run while @value is none
    restart on found

    @value = found
  }
}

view SetupScreen(is_director: Bool, first: Setup) {
  <title>"Start a relay"</title>
  if is_director {
    <SetupForm first={first}/>
  } else {
    <p class="empty">"Only a director can start a relay."</p>
  }
}
