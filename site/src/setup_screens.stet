// Where a director starts a relay.
import ../../share/setups { Setup }
import ../../src/choir
import ./layout { Shell }
import ./setup_form { SetupForm }

view SetupLayout(children: view()) in Shell {
  live me = await Server.choir.me()

  <title>"Start a relay"</title>
  if @me.is_director {
    children()
  } else {
    <p class="empty">"Only a director can start a relay."</p>
  }
}

view NewRelay() at "/relays/new" in SetupLayout { <SetupForm first={Setup("", "", "")}/> }
