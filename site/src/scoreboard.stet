// How the sections are doing in one relay.
import fields
import icons { Icon }
import extra/data_table
import widgets/relative_time { RelativeTime }
import ../../share/points
import ../../share/scores { Score, nth_turn, writers }
import ../../share/voices { Voice }
import ../../share/wording { listed }
import ../../src/relays { RelayView }

// Says whose turn it is, or who won.
pub fn standing(score: Score) -> Text {
  if score.turn() is some(turn) {
    return "Measure {turn.measure + 1} of {score.piece.melody.size} · {turn.voice.section}' turn"
  }

  winners = points.winners(score).map(voice => Text(voice.singers))
  "The {listed(winners)} {if winners.size == 1 { "win" } else { "share the win" }}"
}

pub view Scoreboard(score: Score) {
  live winners = points.winners(score)

  <dl class="scoreboard">
    for voice in writers {
      tally = points.tally(score, voice)
      <div class={voice.name} class.lit={score.turn()?.voice == voice or @winners.has(voice)}>
        <dt>
          {voice.section}
          if @winners.has(voice) { <Icon name={icons.trophy}/> }
        </dt>
        <dd><b>"{tally.points}"</b>" of {tally.possible}"</dd>
      </div>
    }
  </dl>
}

data TurnRow {
  number: Int,
  turn: Text,
  voice: Voice,
  notes: Text,
  author: Text,
  written_at: Moment,
  points: Int,
}

TurnRow is fields.Fields

fn turn_rows(relay: RelayView) -> List<TurnRow> {
  beats = relay.score.beats()
  var rows = List<TurnRow>()
  for number, credit in reverse relay.credits {
    turn = nth_turn(number)
    rows.push(TurnRow {
      number,
      turn: "{turn.measure + 1} · {turn.voice.section}",
      voice: turn.voice,
      notes: relay.score.entries[number]
        .map(note => relay.score.piece.limits.spell(note))
        .join(" "),
      author: credit.author,
      written_at: credit.written_at,
      points: points.for_turn(beats, turn),
    })
  }

  rows
}

// Who wrote what, newest first.
pub view TurnLog(relay: RelayView) {
  live columns = [
    data_table.column("turn", "Measure", sortable: false),
    data_table.column("author", "Written by"),
    data_table.column("notes", "Notes", sortable: false),
    data_table.column("written_at", "When", sortable: false),
    data_table.column("points", "Points", numeric: true),
  ]
  live table = data_table.table(turn_rows(relay), row => "{row.number}", @columns)

  <data_table.Table table={@table} label="Turns taken" class="turn-log" cards={false}>
    view cell(row, field) {
      match field {
        "turn" => <span class="voice-text {row.voice.name}">{row.turn}</span>
        "author" => <span class="author">{row.author}</span>
        "written_at" => <RelativeTime at={row.written_at} is_past={true} class="muted"/>
        else => "{@table.cell_text(row, field)}"
      }
    }
  </data_table.Table>
  if @table.page_count > 1 { <data_table.Footer table={@table}/> }
}
