// Where a director starts a relay, from nothing or from an earlier one.
import ../../share/setups { Setup }
import ../../src/choir
import ../../src/relays
import ./layout { Shell }
import ./setup_form { SetupForm }

view SetupLayout(children: view()) in Shell {
  live me = await Server.choir.me()

  <title>"Start a relay"</title>
  if @me.is_director {
    children()
  } else {
    <p class="empty">"Only a director can start a relay."</p>
  }
}

view NewRelay() at "/relays/new" in SetupLayout { <SetupForm first={Setup("", "", "")}/> }

view RepeatRelay(id: Text) at "/relays/{id}/again" in SetupLayout {
  live relay = await Server.relays.one(id)

  <SetupForm first={Setup.of_piece(@relay.title, @relay.score.piece)}/>
}
