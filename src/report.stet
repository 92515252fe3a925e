// Writes the script and the query list as one document, so that neither can go stale alone.
import ./script { Line, Query }
import ./segments { Segment }

// Rounds up to a tenth, so that a segment that runs over never looks as if it fits.
fn seconds(ms: Int) -> Text {
  tenths = ms.ceil_div(100)
  "{tenths / 10}.{tenths % 10} s"
}

fn line_text(line: Line) -> Text {
  if line.cue is some(cue) { "{line.text}  [{cue}]" } else { line.text }
}

fn query_text(query: Query) -> Text {
  reason = if query.unlisted is some(word) { "no reading for {word}" } else { "only decorations" }
  "{query.fan.id}: {query.fan.nickname}  [{reason}]"
}

pub fn render(segments: [Segment], queries: [Query], limit_ms: Int) -> Text {
  var text = ""
  for at, segment in segments {
    warning = if segment.ms > limit_ms { ", over the limit" } else { "" }
    text.add("Segment {at + 1} of {segments.size} ({seconds(segment.ms)}{warning})\n")
    for line in segment.lines { text.add("  {line_text(line)}\n") }
    text.add("\n")
  }

  text.add("Names needing a pronunciation: {queries.size}\n")
  for query in queries { text.add("  {query_text(query)}\n") }
  text
}
