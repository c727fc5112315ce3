// Reads names that are separated by spaces, such as "C4 E4".
pub fn notes(text: Str) -> List<Pitch> { text.words().list().map(note) }

pub fn note(text: Str) -> Pitch { parse(text) else panic("that isn't a note") }

test "a name gives its pitch" {
  expect notes("C4 A4 C2 C6") == [60, 69, 36, 84]
  expect notes("F#3 F♯3 Gb3 G♭3") == [54, 54, 54, 54]
  expect notes("Cb4 B#3 D♯♯4 Bbb3") == [59, 60, 64, 57]
}

test "anything else isn't a note" {
  expect parse(
    each("", "C", "4", "H4", "C#b4", "C4x", "C-4", "B1", "C#6", "♯4", "C99999999999999999999")
  ) is none
}

test "a note is spelled as preferred, or else in the usual way" {
  expect [name(61), name(63), name(70)] == ["C♯4", "E♭4", "B♭4"]
  (g_flat, c_flat) = (-6, -7)
  expect name(66, [g_flat]) == "G♭4" and name(59, [g_flat, c_flat]) == "C♭4"
}

test "a note's name reads back as that note" (pitch: Pitch, tone: Tone) {
  expect parse(name(pitch, [tone])) == pitch
}
