// Where the heads of one beat's notes go. A head holds a name, so it's taller than a semitone or
// two, and those that would touch are moved apart.
import ../../share/pitches { Pitch }
import ../../share/scores { Beat }
import ../../share/voices { Voice }

pub const pixels_per_semitone = 7
const plain_radius = 8
const rim_width = 3
const gap = 1

// The voices that share a note share its head. `level` is the height of its middle, in pixels above
// pitch 0, and `radius` takes in the rims.
pub data Head { pitch: Pitch, level: Int, radius: Int } where radius > 0

pub fn Head.top(self) -> Int { @level + @radius }
pub fn Head.bottom(self) -> Int { @level - @radius }

// The voices that sing this note, from the top down.
pub fn voices_on(beat: Beat, pitch: Pitch) -> List<Voice> {
  Voice.all.filter(voice => beat.note(voice) == pitch)
}

// Lower voices are painted on top, so a voice shows as a rim round those that share its note.
pub fn radius_around(voices_within: Int) -> Int { plain_radius + rim_width * voices_within }

// From the lowest note up. That needn't be the order of the voices, since a sketch may cross them.
pub fn heads(beat: Beat) -> List<Head> {
  claim every voice in Voice.all {
    if beat.note(voice) is some(note) { result.any(head => head.pitch == note) }
  }

  // No head touches another, and the higher of two notes has the higher head.
  claim every high in 0..result.size {
    every low in 0..high {
      result[low].pitch < result[high].pitch and result[low].top() < result[high].bottom()
    }
  }

  var placed = List<Head>()
  for pitch in beat.notes().sorted() {
    if placed.last()?.pitch == pitch { continue }
    radius = radius_around(voices_on(beat, pitch).size - 1)
    placed.push(Head { pitch, level: pitch * pixels_per_semitone, radius })
  }

  spread(placed)
}

// Pushing heads up makes room, and so does pushing them down. Halfway between the two, there's
// still room, and neighbors share the move.
fn spread(heads: [Head]) -> List<Head> {
  var raised = heads.map(head => head.level), lowered = heads.map(head => head.level)
  for at in 1..heads.size {
    raised[at] = max(raised[at], raised[at - 1] + room(heads[at - 1], heads[at]))
  }

  for at in reverse 1..heads.size {
    lowered[at - 1] = min(lowered[at - 1], lowered[at] - room(heads[at - 1], heads[at]))
  }

  List.filled_by(heads.size, at => Head {
    ..heads[at],
    level: (raised[at] + lowered[at]).floor_div(2),
  })
}

// How far apart their middles have to be.
fn room(lower: Head, upper: Head) -> Int { lower.radius + gap + upper.radius }
