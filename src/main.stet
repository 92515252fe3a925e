// thanks FANS --templates FILE --digits FILE --words FILE [--names FILE [--add-queries]]
//
// Prints a thank-you script in timed segments, and then the names that need a pronunciation.
import cli
import io
import system
import ./book { Book }
import ./fans { Fan }
import ./report
import ./roster { Row }
import ./script { Line, Query, Script }
import ./segments { Pace }
import ./sheets
import ./tables { Tables, parse_digits, parse_words }
import ./templates

type Positive = u32 where it > 0, "must be at least 1"

// Fills a Korean thank-you script with fans' nicknames. Every file is a UTF-8 CSV with a header.
data Options {
  fans: cli.File,                  // columns: id, nickname, and optionally kind and reading
  templates: cli.File,             // columns: template, and optionally kind
  digits: cli.File,                // how numbers are read. Columns: written, reading
  words: cli.File,                 // how foreign words are read. Columns: written, reading
  names: cli.File?,                // the book of names. Columns: nickname, reading, optionally id
  add_queries: Bool,               // add a row to the book for each queried name that it lacks
  segment_seconds: Positive = 60,  // the longest that a segment may take
  syllable_ms: Positive = 200,     // the time to read one syllable
  pause_ms: u32 = 1000,            // the pause after each line
} where not add_queries or names is not none, "--add-queries needs --names"

Options is cli.Cli { fans as "FANS" }

type Unreadable { message: Text, is_missing: Bool = false }
type Unsaved { message: Text }

fn load<T: Owned, E: Shown>(path: Path, parse: fn(Str) -> T fails E) -> T {
  text = io.read_text(path) catch e {
    fail Unreadable { message: e.unquoted(), is_missing: e.reason is :missing }
  }

  parse(text) catch e { fail Unreadable { message: "{path}: {e}" } }
}

fn load_book(path: Path, may_be_missing: Bool) -> Book {
  load(path, text => book.parse(text)) catch e {
    if not (e.is_missing and may_be_missing) { fail e }
    Book.new()
  }
}

fn has_every_query(path: Path, queries: [Query]) -> Bool {
  extended = load(path, text => book.with_queries(text, queries)) catch _ { return false }
  extended.rows_added == 0
}

// The book is read again while other runs wait, since they may have added to it since it was
// loaded.
fn add_queries(path: Path, queries: [Query]) {
  var rows_added = 0
  io.update(path, saved => {
    text = (saved else book.new_text.bytes).utf8()
      else fail Unreadable { message: io.error(path, :not_utf8).unquoted() }
    extended = book.with_queries(text, queries) catch e {
      fail Unreadable { message: "{path}: {e}" }
    }

    rows_added = extended.rows_added
    extended.text.into_bytes()
  }) catch io.Error(e) {
    // An update needs the right to write even if it has nothing to add.
    is_harmless = e.reason is :denied | :read_only and has_every_query(path, queries)
    if not is_harmless { fail Unsaved { message: e.unquoted() } }
    rows_added = 0
  }

  Log.line("thanks: rows added to the book: {rows_added}")
}

// **Each row's fan has exactly one line or query, with the row's nickname,** and nobody else has
// any.
spec fn thanks_each_once(lines: [Line], queries: [Query], rows: [(Int, Row)]) -> Bool {
  fans.are_fans_of(lines.map(line => line.fan) + queries.map(query => query.fan), rows)
}

fn report_for(filled: Script, options: Options) -> Text {
  // The lines and queries reach the report just as they were filled.
  claim any report.render(packed, queries, _) returned output {
    output == result
      and packed.flat_map(segment => segment.lines) == filled.lines
      and queries == filled.queries
  }

  // The segments are timed and limited as the options say.
  claim before report.render(packed, _, limit_ms) {
    limit_ms == options.segment_seconds * 1000 and every segment in packed {
      segment.ms
          == segment.lines.sum(line => line.syllables * options.syllable_ms + options.pause_ms)
        and (segment.ms <= limit_ms or segment.lines.size == 1)
    }
  }

  pace = Pace { syllable_ms: options.syllable_ms, pause_ms: options.pause_ms }
  limit_ms = Int(options.segment_seconds) * 1000
  report.render(segments.pack(filled.lines, pace, limit_ms), filled.queries, limit_ms)
}

fn run(options: Options) -> Text {
  claim if succeeds {
    any io.read_text(path, _) returned text {
      path == options.fans.path() and any sheets.rows<Row>(read, _) returned rows {
        read == text and any report.render(packed, queries, _) returned output {
          output == result
            and thanks_each_once(packed.flat_map(segment => segment.lines), queries, rows)
        }
      }
    }
  }

  claim before report_for(given, _) {
    any script.fill(_, _) returned filled { given == filled }
  }

  // A file is written only for --add-queries, and only once every file has been accepted. There's
  // no report unless that write succeeded, or the book needed no row.
  claim never uses files except [files.read, io.update]
  claim before io.update(path, _, _, _) {
    options.add_queries and options.names?.path() == path and script.fill returned _
  }

  claim if succeeds and options.add_queries {
    io.update returned _ or has_every_query returned true
  }

  // The script is filled from the fans and the tables just as they were parsed, except for the
  // readings that a book gives.
  claim before script.fill(given, used) {
    (any fans.parse(_, _) returned parsed {
      if options.names is none {
        given == parsed
      } else {
        any load_book(_, _) returned names { names.has_answered(parsed, given, used) }
      }
    })
      and (any parse_digits(_) returned parsed { used.digits == parsed })
      and any parse_words(_) returned parsed { used.words == parsed }
  }

  tables = Tables {
    digits: load(options.digits.path(), text => parse_digits(text)),
    words: load(options.words.path(), text => parse_words(text)),
  }

  choices = load(options.templates.path(), text => templates.parse(text, tables.silent_words()))
  var listed = load(options.fans.path(), text => fans.parse(text, choices))
  if options.names is some(file) {
    load_book(file.path(), may_be_missing: options.add_queries).answer(edit listed, tables)
  }

  // Filling here lets the list be freed before the lines are packed.
  filled = script.fill(listed, tables)
  proof fans.order_is_ignored(
    listed,
    filled.lines.map(line => line.fan) + filled.queries.map(query => query.fan),
  )
  if options.add_queries and options.names is some(file) {
    add_queries(file.path(), filled.queries)
  }

  report_for(filled, options)
}

fn main() -> u8 {
  // Apart from --help, the report is all that's printed, and it's printed once or the run fails.
  claim never uses Stdout except [io.write_stdout, cli.read, cli.report]
  claim io.write_stdout.calls.size <= 1
  claim before io.write_stdout(printed) {
    any run(_) returned output { printed == output.bytes }
  }

  claim if result == 0 { cli.read<Options> failed _ or io.write_stdout returned _ }

  options = cli.read<Options>("thanks") catch e { return cli.report(e) }
  output = run(options) catch e {
    return match e {
      Unreadable(file) => io.report(1, "thanks: {system.unquoted_line(file.message)}")
      Unsaved(file) => io.report(3, "thanks: can't save {system.unquoted_line(file.message)}")
    }
  }

  io.write_stdout(output) catch e { return io.report(3, "thanks: the output is incomplete: {e}") }
  0
}
