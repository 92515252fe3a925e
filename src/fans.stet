// Reads the list of fans, and gives each a template.
import unicode
import ./glyphs { Glyph, Glyphs }
import ./readings { Reading }
import ./roster { Row }
import ./sheets { Mistake }
import ./templates { Choices, Template }

// `reading` is the agency's answer to an earlier query, and covers the whole nickname.
pub data Fan {
  id: Text,
  nickname: Text,
  glyphs: List<Glyph>,
  reading: Reading?,
  template: Template,
}

spec fn Fan.has_own_glyphs(self) -> Bool {
  any Glyphs.of_nickname(asked) returned glyphs { asked == @nickname and glyphs == @glyphs }
}

fn Fan.of(row: Row, line: Int, template: Template) -> Fan {
  claim if succeeds {
    result.id == row.id and result.nickname == row.nickname and result.template == template
  }

  // The glyphs that choose the particle are those of this fan's own nickname, or of their reading.
  claim if succeeds { result.has_own_glyphs() }
  claim if succeeds {
    if row.reading.is_empty() {
      result.reading is none
    } else {
      any readings.parse(asked, _) returned reading {
        asked == row.reading and result.reading == reading
      }
    }
  }

  Fan {
    id: row.id,
    nickname: row.nickname,
    glyphs: Glyphs.of_nickname(row.nickname),
    reading: if row.reading.is_empty() { none } else { readings.parse(row.reading, line) },
    template,
  }
}

spec fn Fan.is_for(self, row: Row) -> Bool {
  @id == row.id and @nickname == row.nickname and (@reading is none) == row.reading.is_empty()
}

spec fn has_turn(
  fan: Fan,
  kind: Text,
  earlier: [(Int, Row)],
  templates: Map<Text, Choices>,
) -> Bool {
  templates.get(kind) is some(choices)
    and fan.template == choices[earlier.count(each => each.1.kind == kind) % choices.size]
}

fn no_template(kind: Str, line: Int) -> Mistake {
  Mistake { line, message: "there's no template for the kind \"{kind}\"" }
}

// Fans of one kind take its templates in turn. A fan who'll be queried takes a turn too, so that
// answering the query doesn't change anyone else's line.
fn with_templates(rows: [(Int, Row)], templates: Map<Text, Choices>) -> List<Fan> {
  claim if succeeds {
    result.size == rows.size and every at, fan in result { fan.is_for(rows[at].1) }
  }

  claim if succeeds {
    every at, fan in result { has_turn(fan, rows[at].1.kind, rows[..at], templates) }
  }

  claim if succeeds {
    every fan in result { fan.has_own_glyphs() }
  }

  var fans = List<Fan>(), turns = Map<Text, Size>()
  for at, (line, row) in rows {
    invariant fans.size == at and every done, fan in fans { fan.is_for(rows[done].1) }
    invariant every done, fan in fans { has_turn(fan, rows[done].1.kind, rows[..done], templates) }
    invariant every fan in fans { fan.has_own_glyphs() }
    invariant every kind: Text {
      (turns.get(kind) else 0) == rows[..at].count(each => each.1.kind == kind)
    }

    choices = templates.get(row.kind) else fail no_template(row.kind, line)
    edit turn = turns.get_or_insert(row.kind, 0)
    fans.push(Fan.of(row, line, choices[turn % choices.size]))
    turn += 1
  }

  fans
}

// **Each row's fan is there exactly once, with the row's nickname,** and nobody else is.
pub spec fn are_fans_of(fans: [Fan], rows: [(Int, Row)]) -> Bool {
  (every fan in fans { fans.count(other => other.id == fan.id) == 1 })
    and (every (_, row) in rows {
      any fan in fans { fan.is_named_by(row) }
    })
    and every fan in fans {
      any (_, row) in rows { fan.is_named_by(row) }
    }
}

pub proof fn order_is_ignored(fans: [Fan], reordered: [Fan]) {
  require is_permutation(fans, reordered)
  claim every rows: List<(Int, Row)> {
    if are_fans_of(fans, rows) { are_fans_of(reordered, rows) }
  }
}

spec fn Fan.is_named_by(self, row: Row) -> Bool {
  @id == unicode.trim(row.id) and @nickname == row.nickname
}

pub fn parse(text: Str, templates: Map<Text, Choices>) -> List<Fan> {
  claim if succeeds {
    any sheets.rows<Row>(read, _) returned rows { read == text and are_fans_of(result, rows) }
  }

  claim if succeeds {
    every fan in result {
      fan.has_own_glyphs() and sheets.is_one_line(fan.id) and roster.is_valid_nickname(fan.nickname)
    }
  }

  // A fan has a reading exactly when one of their rows gives one.
  claim if succeeds {
    any sheets.rows<Row>(_, _) returned rows {
      every fan in result {
        (fan.reading is not none) == any (_, row) in rows {
          fan.id == unicode.trim(row.id) and not unicode.trim(row.reading).is_empty()
        }
      }
    }
  }

  // A mistyped kind never goes unnoticed, even on a row whose kind isn't used.
  claim if succeeds {
    any sheets.rows<Row>(_, _) returned rows {
      every (_, row) in rows {
        unicode.trim(row.kind).is_empty() or templates.has(unicode.trim(row.kind))
      }
    }
  }

  typed = sheets.rows<Row>(text, optional: ["kind", "reading"])
  trimmed = typed.map(((line, row)) => (line, row.trimmed()))
  merged = roster.merge(trimmed)
  for (line, row) in trimmed {
    if not row.kind.is_empty() and not templates.has(row.kind) { fail no_template(row.kind, line) }
  }

  with_templates(merged, templates)
}
