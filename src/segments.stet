// Packs the script's lines into segments that can each be read within a time limit.
import ./script { Line }

pub data Pace { syllable_ms: u32, pause_ms: u32 }

fn Pace.ms_for(self, line: Line) -> Int { line.syllables * Int(@syllable_ms) + @pause_ms }

spec fn reading_ms(lines: [Line], pace: Pace) -> Int {
  lines.sum(line => line.syllables * Int(pace.syllable_ms) + pace.pause_ms)
}

pub data Segment { lines: List<Line>, ms: Int }

pub fn pack(lines: [Line], pace: Pace, limit_ms: Int) -> List<Segment> {
  // Every line is read once, in order.
  claim result.flat_map(segment => segment.lines) == lines

  // **No segment runs over,** unless it's a single line, which can't be split.
  claim every segment in result {
    segment.lines.size > 0
      and segment.ms == reading_ms(segment.lines, pace)
      and (segment.ms <= limit_ms or segment.lines.size == 1)
  }

  // A segment only ends when the next line wouldn't fit.
  claim every at in 1..result.size {
    result[at - 1].ms + reading_ms(result[at].lines.first_items(1), pace) > limit_ms
  }

  var segments = List<Segment>()
  for at, line in lines {
    invariant segments.flat_map(segment => segment.lines) == lines[..at]

    ms = pace.ms_for(line)
    if edit segments.last() is some(open) and open.ms + ms <= limit_ms {
      open.lines.push(line)
      open.ms += ms
    } else {
      segments.push(Segment { lines: [line], ms })
    }
  }

  segments
}
