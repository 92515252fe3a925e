// thanks FANS --templates FILE --digits FILE --words FILE
//
// Prints a thank-you script in timed segments, and then the names that need a pronunciation.
import cli
import io
import system
import ./fans
import ./report
import ./script
import ./segments { Pace }
import ./sounds { Tables }
import ./tables
import ./templates

type Positive = u32 where it > 0, "must be at least 1"

// Fills a Korean thank-you script with fans' nicknames. Every file is a UTF-8 CSV with a header.
data Options {
  fans: cli.File,                  // columns: id, nickname, and optionally kind and reading
  templates: cli.File,             // columns: template, and optionally kind
  digits: cli.File,                // how numbers are read. Columns: written, reading
  words: cli.File,                 // how foreign words are read. Columns: written, reading
  segment_seconds: Positive = 60,  // the longest that a segment may take
  syllable_ms: Positive = 200,     // the time to read one syllable
  pause_ms: u32 = 1000,            // the pause after each line
}

Options is cli.Cli { fans as "FANS" }

type Unreadable { message: Text }

fn load<T: Owned, E: Shown>(path: Path, parse: fn(Str) -> T fails E) -> T {
  text = io.read_text(path) catch e { fail Unreadable { message: e.unquoted() } }
  parse(text) catch e { fail Unreadable { message: "{path}: {e}" } }
}

fn run(options: Options) -> Text {
  readings = Tables {
    digits: load(options.digits.path(), text => tables.parse(:digits, text)),
    words: load(options.words.path(), text => tables.parse(:words, text)),
  }

  choices = load(options.templates.path(), text => templates.parse(text))
  listed = load(options.fans.path(), text => fans.parse(text, choices))

  filled = script.fill(listed, readings)
  pace = Pace { syllable_ms: options.syllable_ms, pause_ms: options.pause_ms }
  limit_ms = Int(options.segment_seconds) * 1000
  report.render(segments.pack(filled.lines, pace, limit_ms), filled.queries, limit_ms)
}

fn main() -> u8 {
  options = cli.read<Options>("thanks") catch e { return cli.report(e) }
  output = run(options) catch e {
    return io.report(1, "thanks: {system.unquoted_line(e.message)}")
  }

  io.write_stdout(output) catch e { return io.report(3, "thanks: the output is incomplete: {e}") }
  0
}
