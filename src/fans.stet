// Reads the list of fans, and gives each a template.
import csv
import unicode
import ./glyphs { Glyph, Glyphs }
import ./sheets { Mistake }
import ./sounds { Reading }
import ./tables
import ./templates { Choices, Template }

// `reading` is the agency's answer to an earlier query, and covers the whole nickname.
pub data Fan {
  id: Text,
  nickname: Text,
  glyphs: List<Glyph>,
  reading: Reading?,
  template: Template,
}

data Row { id: Text, nickname: Text, kind: Text = "", reading: Text = "" }
Row is csv.Csv

// A reading need only be given on one of a fan's rows.
fn Row.agrees_with(self, other: Row) -> Bool {
  @nickname == other.nickname
    and @kind == other.kind
    and (@reading == other.reading or @reading.is_empty() or other.reading.is_empty())
}

// Returns one row for each fan, who may be listed several times, as when they've sent two gifts.
fn distinct_rows(text: Str) -> List<(Int, Row)> {
  var by_id = Map<Text, (Int, Row)>()
  for (line, typed) in sheets.rows<Row>(text, optional: ["kind", "reading"]) {
    row = Row {
      id: unicode.trim(typed.id),
      nickname: typed.nickname,
      kind: unicode.trim(typed.kind),
      reading: unicode.trim(typed.reading),
    }

    if row.id.is_empty() { fail Mistake { line, message: "the fan has no id" } }
    if not sheets.is_one_line(row.id + row.nickname) {
      fail Mistake {
        line,
        message: "an id or a nickname can't have a line break or a control character",
      }
    }

    edit kept = by_id.get_or_insert(row.id, (line, row))
    if not row.agrees_with(kept.1) {
      fail Mistake { line, message: "fan {row.id} is on line {kept.0} with different details" }
    }

    if not row.reading.is_empty() { kept = (line, row) }
  }

  by_id.values()
}

// Fans of one kind take its templates in turn. A fan who'll be queried takes a turn too, so that
// answering the query doesn't change anyone else's line.
pub fn parse(text: Str, templates: Map<Text, Choices>) -> List<Fan> {
  var fans = List<Fan>(), turns = Map<Text, Size>()
  for (line, row) in distinct_rows(text) {
    choices = templates.get(row.kind)
      else fail Mistake { line, message: "there's no template for the kind \"{row.kind}\"" }
    edit turn = turns.get_or_insert(row.kind, 0)
    fans.push(Fan {
      id: row.id,
      nickname: row.nickname,
      glyphs: Glyphs.of(row.nickname),
      reading: if row.reading.is_empty() { none } else { tables.parse_reading(row.reading, line) },
      template: choices[turn % choices.size],
    })

    turn += 1
  }

  fans
}
