// The first screen, which lists the choir's relays.
import ../../src/choir { Me }
import ../../src/relays { ListedRelay, Overview }
import ./director_notice { DirectorNotice }
import ./kept_setups { KeptSetups }
import ./layout { Shell }
import ./relay_card { RelayCard }
import ./waiting_room { WaitingRoom }

view HomeScreen(before: Text? = none) at "/" in Shell {
  live me = await Server.choir.me()

  if @me.section is none and not @me.is_director {
    <WaitingRoom me={@me}/>
  } else {
    <Relays me={@me} before={before}/>
  }
}

view Relays(me: Me, before: Text?) {
  live overview = Server.relays.overview(before)

  <header>
    <hgroup>
      <h1>"Relays"</h1>
      if me.section is some(voice) {
        <p>"You sing with the {voice.singers}."</p>
      } else {
        <p>
          "You're directing. To take turns too, " <a href="/choir">"give yourself a section"</a> "."
        </p>
      }
    </hgroup>
    if me.is_director {
      <a class="button primary" href="/relays/new">"Start a relay"</a>
    }
  </header>
  if me.is_director { <DirectorNotice/> <KeptSetups/> }
  if @overview is some(overview) { <Lists overview={overview}/> }
}

view Lists(overview: Overview) {
  if overview.under_way.is_empty() {
    <p class="empty">"No relay is under way. A director starts one with a short melody."</p>
  } else {
    <RelayList relays={overview.under_way} aria-label="Under way"/>
  }
  if not overview.finished.is_empty() {
    <section>
      <h2>"Finished"</h2>
      <RelayList relays={overview.finished} aria-label="Finished"/>
      if overview.older is some(older) { <a href="/?before={older}">"Older relays"</a> }
    </section>
  }
}

view RelayList(relays: List<ListedRelay>, ...ul) {
  <ul class="relay-list" ...>
    for relay in relays { <RelayCard relay={relay}/> }
  </ul>
}
