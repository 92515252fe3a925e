// The rows of the list of fans, and how those with the same id are merged.
import csv
import unicode
import ./sheets { Mistake }

pub data Row { id: Text, nickname: Text, kind: Text = "", reading: Text = "" }
Row is csv.Csv

pub fn Row.trimmed(self) -> Row {
  Row {
    id: unicode.trim(@id),
    nickname: @nickname,
    kind: unicode.trim(@kind),
    reading: unicode.trim(@reading),
  }
}

// A reading need only be given on one of a fan's rows.
fn Row.agrees_with(self, other: Row) -> Bool {
  @nickname == other.nickname
    and @kind == other.kind
    and (@reading == other.reading or @reading.is_empty() or other.reading.is_empty())
}

// Nothing that `row` says is missing from `kept`.
spec fn covers(kept: Row, row: Row) -> Bool {
  kept.id == row.id
    and kept.nickname == row.nickname
    and kept.kind == row.kind
    and (row.reading.is_empty() or kept.reading == row.reading)
}

spec fn ids_by_first_row(rows: [(Int, Row)]) -> [Text] {
  (_, last) = rows.last() else return []
  earlier = ids_by_first_row(rows[..rows.size - 1])
  if earlier.has(last.id) { earlier } else { earlier + [last.id] }
}

spec fn can_merge(rows: [(Int, Row)]) -> Bool {
  (every (_, row) in rows {
    not row.id.is_empty() and sheets.is_one_line(row.id) and sheets.is_one_line(row.nickname)
  })
    and every (_, row) in rows {
      every (_, other) in rows {
        row.id != other.id or covers(row, other) or covers(other, row)
      }
    }
}

// Returns one row for each fan, who may be listed several times, as when they've sent two gifts.
pub fn merge(rows: [(Int, Row)]) -> List<(Int, Row)> {
  claim succeeds == can_merge(rows)

  // **Each id is kept once,** in the place where it first appears.
  claim if succeeds { result.map(kept => kept.1.id) == ids_by_first_row(rows) }
  claim if succeeds {
    every at in 0..result.size {
      every other in 0..at { result[other].1.id != result[at].1.id }
    }
  }

  // No row is made up, and nothing that a row says is lost.
  claim if succeeds {
    (every kept in result { rows.has(kept) }) and every (_, row) in rows {
      any (_, kept) in result { covers(kept, row) }
    }
  }

  var by_id = Map<Text, (Int, Row)>()
  for at, (line, row) in rows {
    invariant can_merge(rows[..at])
    invariant by_id.keys() == ids_by_first_row(rows[..at])
    invariant every id, kept in by_id { kept.1.id == id and rows[..at].has(kept) }
    invariant every (_, done) in rows[..at] {
      by_id.get(done.id) is some(kept) and covers(kept.1, done)
    }

    if row.id.is_empty() { fail Mistake { line, message: "the fan has no id" } }
    if not (sheets.is_one_line(row.id) and sheets.is_one_line(row.nickname)) {
      fail Mistake {
        line,
        message: "an id or a nickname can't have a line break or a control character",
      }
    }

    edit kept = by_id.get_or_insert(row.id, (line, row))
    if not row.agrees_with(kept.1) {
      fail Mistake { line, message: "fan {row.id} is on line {kept.0} with different details" }
    }

    if not row.reading.is_empty() { kept = (line, row) }
  }

  by_id.values()
}
