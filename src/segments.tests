import ./fans { Fan }
import ./templates { Template }

fn line_of(syllables: Size) -> Line {
  template = Template { before: "", particle: none, after: "", glyphs: [] }
  fan = Fan { id: "1", nickname: "", glyphs: [], reading: none, template }
  Line { fan, text: "", cue: none, syllables }
}

// Returns each segment's number of lines and its time, for a limit of 3 seconds.
fn packed(syllables: [Size]) -> List<(Int, Int)> {
  pace = Pace { syllable_ms: 100, pause_ms: 500 }
  pack(syllables.map(line_of), pace, 3000).map(segment => (segment.lines.size, segment.ms))
}

expect packed([]).is_empty()

test "lines that fit exactly share a segment" {
  expect packed([10, 10, 1]) == [(2, 3000), (1, 600)]
  expect packed([10, 11, 1]) == [(1, 1500), (2, 2200)]
}

test "a line that's too long for any segment has one to itself" {
  expect packed([1, 40, 1]) == [(1, 600), (1, 4500), (1, 600)]
}
