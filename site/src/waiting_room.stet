// What someone sees after joining, until a director gives them a section.
import ../../share/voices { Voice }
import ../../src/choir { Me }

pub view WaitingRoom(me: Me) {
  <div class="card stack notice-card">
    <h1>"Welcome, {me.name}"</h1>
    <p>"Which part do you sing?"</p>
    <div class="segmented" role="group" aria-label="Your part">
      for voice in Voice.all {
        <button aria-pressed={me.asked_for == voice} on.click={await Server.choir.ask_for(voice)}>
          {voice.title}
        </button>
      }
    </div>
    <p class="muted">
      "The choir's relays will appear here as soon as a director gives you a section."
    </p>
  </div>
}
