// A relay in the list on the first screen, with a small picture of its lines.
import widgets/relative_time { RelativeTime }
import ../../share/pitches { Pitch }
import ../../share/points
import ../../share/scores { Score, writers }
import ../../share/voices { Voice }
import ../../src/relays { ListedRelay }
import ./scoreboard { standing }

pub view RelayCard(relay: ListedRelay) {
  <li class="card relay-card" class.mine={relay.is_my_turn}>
    <div class="row">
      <h3><a href="/relays/{relay.id}">{relay.title}</a></h3>
      if relay.is_my_turn { <span class="badge primary end">"Your turn"</span> }
    </div>
    <p class="muted">{standing(relay.score)}</p>
    <Thumbnail score={relay.score}/>
    <div class="row totals">
      for voice in writers {
        <span class="voice-text {voice.name}">
          "{voice.section} {points.tally(relay.score, voice).points}"
        </span>
      }
    </div>
    <small class="muted">"Started " <RelativeTime at={relay.started_at} is_past={true}/></small>
  </li>
}

// A beat is one unit wide and a semitone one high, and the picture is stretched to fit. Each voice
// is moved down a unit more than the one above, so that neither hides the other on shared notes.
view Thumbnail(score: Score) {
  live melody = score.line(:soprano)
  live bottom = score.piece.limits.ranges.bass.low
  live top = @melody.max() else @bottom

  <svg
    viewBox="0 0 {max(1, @melody.size - 1)} {@top - @bottom + Int(Voice.bass)}"
    preserveAspectRatio="none"
    aria-hidden="true"
  >
    for voice in Voice.all {
      <polyline
        class={voice.name}
        points={corners(score.line(voice), @top)}
        transform="translate(0 {Int(voice)})"
      />
    }
  </svg>
}

fn corners(line: [Pitch], top: Pitch) -> Text {
  var pairs = List<Text>()
  for at, note in line { pairs.push("{at},{top - note}") }
  pairs.join(" ")
}
