// Draws the four parts as lines. Each beat is a small drawing of its own, whose lines meet its
// neighbors' halfway, so that the measures can wrap as they do in printed music.
import ../../share/pieces { Limits }
import ../../share/pitches { octave }
import ../../share/scores { Beat, Place, Turn }
import ../../share/voices { Voice }
import ./note_heads { heads, pixels_per_semitone, radius_around, voices_on }
import ./set_chord_label { SetChordLabel }

const margin = 2
const line_width = 2.5

// The pitches at the drawing's top and bottom edges.
data Scale { top: Int, bottom: Int }

// While a relay is under way there's room for the basses, so the drawing doesn't grow as it's
// filled in.
fn Scale.new(limits: Limits, beats: [Beat], is_under_way: Bool) -> Scale {
  var notes = beats.flat_map(beat => beat.notes())
  if is_under_way { notes.push(limits.ranges.bass.low) }
  (some(lowest), some(highest)) = (notes.min(), notes.max()) else panic("a melody has notes")
  var scale = Scale { top: highest + margin, bottom: lowest - margin }

  // A sketch can crowd a head out past the margin.
  for head in beats.flat_map(heads) {
    scale.top = max(scale.top, head.top().ceil_div(pixels_per_semitone))
    scale.bottom = min(scale.bottom, head.bottom().floor_div(pixels_per_semitone))
  }

  scale
}

fn Scale.y(self, pitch: Int) -> F64 { @y_of_level(pitch * pixels_per_semitone) }

fn Scale.y_of_level(self, level: Int) -> F64 { F64(@top * pixels_per_semitone - level) }

pub view ScoreLines(
  limits: Limits,
  beats: List<Beat>,
  turn: Turn? = none,
  sounding: Size? = none,
  refused: Place? = none,
) {
  live scale = Scale(limits, beats, is_under_way: turn is not none)
  live measure_count = (beats.last()?.place.measure else 0) + 1

  <div class="score">
    for measure in 0..@measure_count {
      writer = if turn?.measure == measure { turn?.voice } else { none }
      <div
        class="measure"
        class.current={writer is not none}
        class.roomy={beats.any(
          beat => beat.place.measure == measure and beat.set_chord is not none
        )}
        style.--beats={beats.count(beat => beat.place.measure == measure)}
      >
        <span class="measure-number" aria-hidden="true">"{measure + 1}"</span>
        for at, beat in beats if beat.place.measure == measure key at {
          <div class="beat" class.sounding={sounding == at} class.refused={refused == beat.place}>
            <BeatLines
              limits={limits}
              scale={@scale}
              before={beats.get(at - 1)}
              beat={beat}
              after={beats.get(at + 1)}
              writer={writer}
            />
            if beat.set_chord is some(set) {
              <SetChordLabel limits={limits} set={set}/>
            } else {
              <span class="chord">{beat.chord(limits)?.name() else ""}</span>
            }
          </div>
        }
      </div>
    }
  </div>
}

// Lower voices are painted on top. So a voice's line has a rim of this many pixels, to show round
// those that sing the same notes on these beats.
fn rim(voice: Voice, beats: [Beat]) -> F64 {
  lower = Voice.all[Int(voice) + 1..]
  line_width * F64(lower.count(other => beats.all(beat => beat.note(other) == beat.note(voice))))
}

// `writer` is the voice whose turn it is in this measure. Its range is shaded.
view BeatLines(
  limits: Limits,
  scale: Scale,
  before: Beat?,
  beat: Beat,
  after: Beat?,
  writer: Voice?,
) {
  live names = beat.notes().map(note => limits.spell(note)).join(", ")

  <svg height={scale.y(scale.bottom)} role="img" aria-label="{beat.place.name()}: {@names}">
    if writer is some(voice) {
      range = limits.ranges.get(voice)
      (top, bottom) =
        (scale.y(min(range.high + 1, scale.top)), scale.y(max(range.low - 1, scale.bottom)))
      <rect class="range {voice.name}" width="100%" y={top} height={bottom - top}/>
    }
    for pitch in scale.bottom..scale.top if pitch % octave == 0 {
      <line class="guide" x2="100%" y1={scale.y(pitch)} y2={scale.y(pitch)}/>
    }
    for voice in Voice.all if beat.note(voice) is not none {
      <g class="part {voice.name}" class.draft={writer == voice}>
        if before is some(other) {
          <HalfLine scale={scale} voice={voice} beat={beat} other={other} edge={0}/>
        }
        if after is some(other) {
          <HalfLine scale={scale} voice={voice} beat={beat} other={other} edge={100}/>
        }
      </g>
    }

    // These come after all of the lines, so that none crosses a name.
    for head in heads(beat).reversed() key head.pitch {
      <NoteHead
        y={scale.y_of_level(head.level)}
        name={limits.spell(head.pitch)}
        voices={voices_on(beat, head.pitch)}
        writer={writer}
      />
    }
  </svg>
}

// This beat's half of the line to a neighboring one, which it meets `edge` percent of the way
// across.
view HalfLine(scale: Scale, voice: Voice, beat: Beat, other: Beat, edge: Int) {
  (some(from), some(to)) = (beat.note(voice), other.note(voice)) else return

  <line
    x1="50%"
    y1={scale.y(from)}
    x2="{edge}%"
    y2={(scale.y(from) + scale.y(to)) / 2.0}
    stroke-width={line_width + 2.0 * rim(voice, [beat, other])}
  />
}

// The lowest of the voices has the name, and each of the others is a rim round it.
view NoteHead(y: F64, name: Text, voices: List<Voice>, writer: Voice?) {
  for at, voice in voices key voice {
    voices_within = voices.size - 1 - at
    radius = radius_around(voices_within)
    half_width = radius + 7
    <g class="part {voice.name}" class.draft={writer == voice}>
      <rect
        x="50%"
        y={y}
        width={2 * half_width}
        height={2 * radius}
        rx={radius}
        transform="translate({-half_width} {-radius})"
      />
      if voices_within == 0 { <text x="50%" y={y}>{name}</text> }
    </g>
  }
}
