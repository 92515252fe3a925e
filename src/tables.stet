// Reads the agency's pronunciation tables.
import csv
import unicode
import ./glyphs { Glyph, Glyphs }
import ./readings { Reading }
import ./sheets { Mistake }
import ./sounds { Pronunciation }
import ./words

table Kind | rule: Str {
  digits   | "must be a number, with nothing but digits"
  words    | "must be one foreign word, with no Hangul, spaces or decorations around it"
}

data Row { written: Text, reading: Text }
Row is csv.Csv

fn parse_pronunciation(text: Str, line: Int) -> Pronunciation {
  if unicode.trim(text) == "-" { :silent } else { :spoken(readings.parse(text, line)) }
}

// An entry that no name could match is a mistake, which would otherwise go unnoticed.
fn Kind.accepts(self, key: [Glyph]) -> Bool {
  if key.is_empty() { return false }
  is_number = key.all(words.is_digit)
  match self {
    :digits => is_number
    :words => not is_number and not key.any(words.is_syllable) and words.split(key) == [key]
  }
}

fn parse<T: Equal + Copy + Owned>(
  kind: Kind,
  text: Str,
  parse_cell: fn(Str, Int) -> T fails Mistake,
) -> Map<Text, T> {
  var entries = Map<Text, T>()
  for (line, row) in sheets.rows<Row>(text) {
    key = Glyphs.of_text(unicode.trim(row.written))
    if not kind.accepts(key) {
      fail Mistake { line, message: "\"{row.written}\" {kind.rule}" }
    }

    reading = parse_cell(row.reading, line)
    if entries.get_or_insert(words.text_of(key), reading) != reading {
      fail Mistake { line, message: "\"{row.written}\" already has a different reading" }
    }
  }

  entries
}

pub fn parse_digits(text: Str) -> Map<Text, Reading> { parse(:digits, text, readings.parse) }

pub fn parse_words(text: Str) -> Map<Text, Pronunciation> {
  parse(:words, text, parse_pronunciation)
}
