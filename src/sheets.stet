// Reads the agency's CSV files, keeping each row's line number for messages.
import csv
import system
import unicode

pub data Mistake { line: Int, message: Text }

pub Mistake is Shown {
  fn text(self) -> LogLine { "line {@line}: {system.unquoted_line(@message)}" }
}

// Returns a reader whose `names` spell T's columns as T does.
pub fn reader_for<T: csv.Csv + Owned>(text: Str) -> csv.Reader {
  var reader = csv.named_reader(text, ',')

  // Otherwise an optional column that's headed "Reading" would be ignored.
  columns = csv.column_names<T>()
  reader.rename_columns(name => {
    key = unicode.name_key(name)
    if columns.has(key) { key } else { copy name }
  })

  reader
}

// Turns each row of blank cells below the header into empty lines, which a reader skips. It's done
// first, since a reader with column names stops at a row of the wrong length, even a blank one.
fn without_blank_rows(text: Str) -> Text {
  var lines = text.split('\n').list(), reader = csv.reader(text, ','), is_header = true

  // From a malformed row on, the text is left as it is, so that mistakes are reported in order.
  while reader.next() catch _ { false } {
    if not is_header and reader.row.all(cell => unicode.trim(cell).is_empty()) {
      first = reader.line - 1
      for at in first..=first + reader.row.sum(cell => cell.count("\n")) { lines[at] = "" }
    }

    is_header = false
  }

  lines.join("\n")
}

pub fn rows<T: csv.Csv + Owned>(text: Str, optional: [Str] = []) -> List<(Int, T)> {
  filled = without_blank_rows(text)
  var reader = reader_for<T>(filled), rows = List<(Int, T)>()

  // Otherwise a list that lacks its header, and has one row, would be taken for an empty list.
  for column in csv.column_names<T>() {
    if not optional.has(column) and not reader.names.has(column) {
      fail Mistake { line: 1, message: "the header has no column named {column}" }
    }
  }

  while reader.next() {
    rows.push((reader.line, reader.decode<T>(csv.RecordOptions { allow_missing: optional })))
  }

  rows
}

// Says whether the text would stay on one line of the script, and not control a terminal.
pub fn is_one_line(text: Str) -> Bool {
  not text.chars.any(char => char is '\0'..='\x1f' | '\x7f'..='\u{9f}' | '\u{2028}' | '\u{2029}')
}
