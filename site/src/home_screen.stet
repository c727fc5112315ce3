// The first screen.
import ../../src/choir
import ./layout { Shell }

view HomeScreen() at "/" in Shell {
  live me = await Server.choir.me()

  <h1>"Welcome, {@me.name}"</h1>
  if @me.section is some(voice) { <p>"You sing with the {voice.singers}."</p> }
}
