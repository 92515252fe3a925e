// Writes the script and the query list as one document, so that neither can go stale alone.
import ./script { Line, Query }
import ./segments { Segment }

spec fn shown_seconds(ms: Int) -> [u8] {
  tenths = (ms + 99).floor_div(100)
  signed_decimal(tenths / 10) + "." + signed_decimal(tenths % 10) + " s"
}

spec fn shown_line(line: Line) -> [u8] {
  note = if line.cue is some(cue) { "  [".bytes + cue.bytes + "]" } else { [] }
  "  ".bytes + line.text.bytes + note + "\n"
}

spec fn shown_segment(segments: [Segment], at: Int, limit_ms: Int) -> [u8] {
  segment = segments.get(at) else return []
  warning = if segment.ms > limit_ms { ", over the limit".bytes } else { [] }
  "Segment ".bytes
    + signed_decimal(at + 1)
    + " of "
    + signed_decimal(segments.size)
    + " ("
    + shown_seconds(segment.ms)
    + warning
    + ")\n"
    + segment.lines.flat_map(line => shown_line(line))
    + "\n"
}

spec fn shown_query(query: Query) -> [u8] {
  reason = if query.unlisted is some(word) {
    "no reading for ".bytes + word.bytes
  } else {
    "only decorations".bytes
  }

  "  ".bytes + query.fan.id.bytes + ": " + query.fan.nickname.bytes + "  [" + reason + "]\n"
}

// Rounds up to a tenth, so that a segment that runs over never looks as if it fits.
fn seconds(ms: Int) -> Text {
  claim result.bytes == shown_seconds(ms)

  tenths = ms.ceil_div(100)
  "{tenths / 10}.{tenths % 10} s"
}

fn line_text(line: Line) -> Text {
  if line.cue is some(cue) { "{line.text}  [{cue}]" } else { line.text }
}

fn query_text(query: Query) -> Text {
  reason = if query.unlisted is some(word) { "no reading for {word}" } else { "only decorations" }
  "{query.fan.id}: {query.fan.nickname}  [{reason}]"
}

pub fn render(segments: [Segment], queries: [Query], limit_ms: Int) -> Text {
  // **Every line and every query is written once, byte for byte,** and only headers come between.
  claim result.bytes
    == range_list(0, segments.size).flat_map(at => shown_segment(segments, at, limit_ms))
      + "Names needing a pronunciation: "
      + signed_decimal(queries.size)
      + "\n"
      + queries.flat_map(query => shown_query(query))

  var text = ""
  for at, segment in segments {
    invariant text.bytes
      == range_list(0, at).flat_map(each => shown_segment(segments, each, limit_ms))

    warning = if segment.ms > limit_ms { ", over the limit" } else { "" }
    text.add("Segment {at + 1} of {segments.size} ({seconds(segment.ms)}{warning})\n")
    spec before_lines = text.bytes
    for done, line in segment.lines {
      invariant text.bytes
        == before_lines + segment.lines[..done].flat_map(each => shown_line(each))

      text.add("  {line_text(line)}\n")
    }

    text.add("\n")
  }

  text.add("Names needing a pronunciation: {queries.size}\n")
  spec before_queries = text.bytes
  for done, query in queries {
    invariant text.bytes == before_queries + queries[..done].flat_map(each => shown_query(each))

    text.add("  {query_text(query)}\n")
  }

  text
}
