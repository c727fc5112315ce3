// The relay and the singers that most scenes begin with.
import calls { ExportCall, Seen }
import server/scenarios { TestClient }
import ../share/pitches
import ../share/scores { nth_turn }
import ../share/setups { Setup }
import ./account { signed_in }
import ./choir { singer }
import ./directing { Progress }
import ./relays
import ./turns { Verdict }

pub const cadence: Setup = Setup("Cadence", "C5 C5 D5 | E5 D5 C5", "C F G")

// One way to harmonize `cadence`, a turn at a time.
pub const answers: [Str] = ["G4 A4 G4", "E4 C4 B3", "C3 F3 D3", "G4 G4 E4", "C4 B3 G3", "C3 G2 C3"]

// A relay on `cadence`, with an alto, a tenor and a bass.
pub data Rehearsal {
  id: Text,
  director: TestClient,
  ann: TestClient,
  tom: TestClient,
  ben: TestClient,
}

pub fn rehearsal(turns_taken: Int = 0) -> Rehearsal {
  director = signed_in("admin")
  id = director.send(Server.directing.start(cadence))
  it = Rehearsal {
    id,
    director,
    ann: singer("ann", :alto),
    tom: singer("tom", :tenor),
    ben: singer("ben", :bass),
  }

  for number in 0..turns_taken { it.take_turn(number) }
  it
}

// The same singers, with a relay on another setup, in which they've written these entries.
pub fn rehearsal_of(setup: Setup, entries: [Str]) -> Rehearsal {
  var it = rehearsal()
  it.id = it.director.send(Server.directing.start(setup))
  for number, entry in entries {
    expect it.writer(number).send(it.writing(number, entry)) is :accepted
  }

  it
}

pub fn Rehearsal.writer(self, number: Int) -> TestClient { [@ann, @tom, @ben][number % 3] }

pub fn Rehearsal.writing(self, number: Int, notes: Str) -> ExportCall<Verdict> {
  Server.turns.write(@id, nth_turn(number), pitches.notes(notes))
}

pub fn Rehearsal.take_turn(self, number: Int) {
  expect @writer(number).send(@writing(number, answers[number])) is :accepted
}

pub fn Rehearsal.entries(self) -> List<Text> {
  score = @director.send(Server.relays.one(@id)).score
  score.entries.map(entry => entry.map(note => pitches.name(note)).join(" "))
}

// The call that deletes a relay, from a director who saw no entries in it.
pub fn deleting(id: Str) -> ExportCall<()> {
  Server.directing.delete(Seen.of(Progress { id, entry_count: 0 }))
}
