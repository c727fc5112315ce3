// One relay: its four parts, whose turn it is, and how the sections are doing.
import ../../share/scores { Turn }
import ../../src/choir
import ../../src/relays { RelayView }
import ./composer { Composer }
import ./layout { Shell }
import ./player { Player }
import ./relay_menu { RelayMenu }
import ./rules_card { RulesCard }
import ./score_lines { ScoreLines }
import ./scoreboard { Scoreboard, TurnLog, standing }
import ./sketches { turn_sketch }

view RelayScreen(id: Text) at "/relays/{id}" in Shell {
  live me = await Server.choir.me()
  live relay = await Server.relays.one(id)
  live score = @relay.score
  var sounding: Size? = none

  <title>{@relay.title}</title>
  <header>
    <div class="heading">
      <hgroup>
        <h1>{@relay.title}</h1>
        <p role="status">{standing(@score)}</p>
      </hgroup>
      if @me.is_director { <RelayMenu relay={@relay}/> }
    </div>
    <Scoreboard score={@score}/>
  </header>
  <Workspace
    key={(@score.entries.size, @relay.is_my_turn)}
    relay={@relay}
    sounding={edit @sounding}
  />
}

// This starts over at each turn, so that a sketch can't outlive the turn that it was for.
view Workspace(relay: RelayView, edit sounding: Size?) {
  live sketch = turn_sketch(relay)
  live limits = relay.score.piece.limits
  live turn = relay.score.turn()
  live beats = relay.score.beats_with(@sketch.notes)

  <div class="workspace">
    <div class="stack">
      <div class="card stack">
        <Player beats={@beats} position={edit @sounding} cue={@turn?.measure}/>
        <ScoreLines
          limits={@limits}
          beats={@beats}
          turn={@turn}
          sounding={@sounding}
          refused={@sketch.objection?.place}
        />
      </div>
      if not relay.credits.is_empty() {
        <section class="card stack"><h2>"Turns taken"</h2><TurnLog relay={relay}/></section>
      }
    </div>
    <div class="stack">
      if @turn is some(turn) {
        <div class="turn">
          if relay.is_my_turn {
            <Composer
              relay_id={relay.id}
              score={relay.score}
              turn={turn}
              sketch={@sketch}
              on.choose={@sketch.choose(value)}
              on.refuse={@sketch.refuse(value)}
            />
          } else {
            <Waiting turn={turn}/>
          }
        </div>
      }
      <RulesCard limits={@limits} has_set_chords={not relay.score.piece.set_chords.is_empty()}/>
    </div>
  </div>
}

view Waiting(turn: Turn) {
  <hgroup class="card waiting {turn.voice.name}">
    <h2>"Over to the {turn.voice.singers}"</h2>
    <p>"Their measure {turn.measure + 1} will appear as soon as it's accepted."</p>
  </hgroup>
}
