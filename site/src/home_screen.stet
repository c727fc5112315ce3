// The first screen.
import ../../src/choir
import ./layout { Shell }
import ./waiting_room { WaitingRoom }

view HomeScreen() at "/" in Shell {
  live me = await Server.choir.me()

  if @me.section is none and not @me.is_director {
    <WaitingRoom me={@me}/>
  } else {
    <h1>"Relays"</h1>
    if @me.section is some(voice) { <p>"You sing with the {voice.singers}."</p> }
  }
}
