// One relay: its four parts, whose turn it is, and how the sections are doing.
import ../../share/scores { Score }
import ../../src/relays
import ./layout { Shell }
import ./rules_card { RulesCard }
import ./score_lines { ScoreLines }

view RelayScreen(id: Text) at "/relays/{id}" in Shell {
  live relay = await Server.relays.one(id)
  live score = @relay.score

  <title>{@relay.title}</title>
  <header>
    <hgroup>
      <h1>{@relay.title}</h1>
      <p role="status">{progress(@score)}</p>
    </hgroup>
  </header>
  <div class="card">
    <ScoreLines limits={@score.piece.limits} beats={@score.beats()} turn={@score.turn()}/>
  </div>
  <RulesCard limits={@score.piece.limits}/>
}

pub fn progress(score: Score) -> Text {
  turn = score.turn() else return "Finished"
  "Measure {turn.measure + 1} of {score.piece.melody.size} · {turn.voice.section}' turn"
}
