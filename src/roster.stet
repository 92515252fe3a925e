// The rows of the list of fans, and how those with the same id are merged.
import csv
import unicode
import ./sheets { Mistake }

pub data Row { id: Text, nickname: Text, kind: Text = "", reading: Text = "" }
Row is csv.Csv

pub fn Row.trimmed(self) -> Row {
  Row {
    id: unicode.trim(@id),
    nickname: @nickname,
    kind: unicode.trim(@kind),
    reading: unicode.trim(@reading),
  }
}

// A tab is read as a space, so it's the one control character that a nickname may have.
pub fn is_valid_nickname(text: Str) -> Bool { sheets.is_one_line(text.replace("\t", " ")) }

// A reading need only be given on one of a fan's rows, and their kinds may differ.
fn Row.agrees_with(self, other: Row) -> Bool {
  @nickname == other.nickname
    and (@reading == other.reading or @reading.is_empty() or other.reading.is_empty())
}

// Nothing that `row` says of the fan's name is missing from `kept`.
spec fn covers(kept: Row, row: Row) -> Bool {
  kept.id == row.id
    and kept.nickname == row.nickname
    and (row.reading.is_empty() or kept.reading == row.reading)
}

spec fn ids_by_first_row(rows: [(Int, Row)]) -> [Text] {
  (_, last) = rows.last() else return []
  earlier = ids_by_first_row(rows[..rows.size - 1])
  if earlier.has(last.id) { earlier } else { earlier + [last.id] }
}

spec fn first_kind(rows: [(Int, Row)], id: Text) -> Text {
  (_, first) =
    rows.first_where(((_, row)) => row.id == id and not row.kind.is_empty()) else return ""
  first.kind
}

spec fn is_same_but_for_kind(kept: (Int, Row), given: (Int, Row)) -> Bool {
  kept == (given.0, Row { ..given.1, kind: kept.1.kind })
}

spec fn can_merge(rows: [(Int, Row)]) -> Bool {
  (every (_, row) in rows {
    not row.id.is_empty() and sheets.is_one_line(row.id) and is_valid_nickname(row.nickname)
  })
    and every (_, row) in rows {
      every (_, other) in rows {
        row.id != other.id or covers(row, other) or covers(other, row)
      }
    }
}

// Returns one row for each fan, who may be listed several times, as when they've sent a gift and
// joined.
pub fn merge(rows: [(Int, Row)]) -> List<(Int, Row)> {
  claim succeeds == can_merge(rows)

  // **Each id is kept once,** in the place where it first appears.
  claim if succeeds { result.map(kept => kept.1.id) == ids_by_first_row(rows) }
  claim if succeeds {
    every at in 0..result.size {
      every other in 0..at { result[other].1.id != result[at].1.id }
    }
  }

  // A fan's kind is the first that their rows name, and is blank only if they name none.
  claim if succeeds {
    every (_, kept) in result { kept.kind == first_kind(rows, kept.id) }
  }

  // Apart from kinds, no row is made up, and nothing that a row says is lost.
  claim if succeeds {
    (every kept in result {
      any given in rows { is_same_but_for_kind(kept, given) }
    })
      and every (_, row) in rows {
        any (_, kept) in result { covers(kept, row) }
      }
  }

  var by_id = Map<Text, (Int, Row)>()
  for at, (line, row) in rows {
    invariant can_merge(rows[..at])
    invariant by_id.keys() == ids_by_first_row(rows[..at])
    invariant every id, kept in by_id {
      kept.1.id == id and any given in rows[..at] { is_same_but_for_kind(kept, given) }
    }

    invariant every id, kept in by_id { kept.1.kind == first_kind(rows[..at], id) }
    invariant every (_, done) in rows[..at] {
      by_id.get(done.id) is some(kept) and covers(kept.1, done)
    }

    if row.id.is_empty() { fail Mistake { line, message: "the fan has no id" } }
    if not (sheets.is_one_line(row.id) and is_valid_nickname(row.nickname)) {
      fail Mistake {
        line,
        message: "an id or a nickname can't have a line break or a control character",
      }
    }

    edit kept = by_id.get_or_insert(row.id, (line, row))
    if not row.agrees_with(kept.1) {
      fail Mistake { line, message: "fan {row.id} is on line {kept.0} with different details" }
    }

    if kept.1.kind.is_empty() { kept.1.kind = row.kind }
    if not row.reading.is_empty() { kept = (line, Row { ..row, kind: kept.1.kind }) }
  }

  by_id.values()
}
