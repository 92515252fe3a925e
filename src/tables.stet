// The agency's pronunciation tables, and how their files are read.
import csv
import unicode
import ./glyphs { Glyph, Glyphs }
import ./readings { Reading }
import ./sheets { Mistake }
import ./words

// What the words table says of a word. A silent one is printed, but the performer skips it. Every
// other word is spoken, listed or not. A decoration is no word, so it's neither.
pub type Pronunciation = spoken(Reading) | silent

pub data Tables { digits: Map<Text, Reading> = Map(), words: Map<Text, Pronunciation> = Map() }

pub fn Tables.silent_words(self) -> List<Text> {
  @words.filter_map((word, entry) => if entry is :silent { copy word } else { none })
}

pub fn Tables.entry(self, word: [Glyph]) -> Pronunciation? { @words.get(words.text_of(word)) }

pub spec fn Tables.is_marked_silent(self, word: [Glyph]) -> Bool {
  @entry(word) is some(:silent) and every glyph in word { glyph.kind is not :syllable(_) }
}

table Kind | rule: Str {
  digits   | "must be a number, with nothing but digits"
  words    | "must be one foreign word, with no Hangul, spaces or decorations around it"
}

data Row { written: Text, reading: Text }
Row is csv.Csv

fn parse_pronunciation(text: Str, line: Int) -> Pronunciation {
  if unicode.trim(text) == "-" { :silent } else { :spoken(readings.parse(text, line)) }
}

// An entry that no name could match is a mistake, which would otherwise go unnoticed.
fn Kind.accepts(self, key: [Glyph]) -> Bool {
  if key.is_empty() { return false }
  is_number = key.all(words.is_digit)
  match self {
    :digits => is_number
    :words => not is_number and not key.any(words.is_syllable) and words.split(key) == [key]
  }
}

fn parse<T: Equal + Copy + Owned>(
  kind: Kind,
  text: Str,
  parse_cell: fn(Str, Int) -> T fails Mistake,
) -> Map<Text, T> {
  var entries = Map<Text, T>()
  for (line, row) in sheets.rows<Row>(text) {
    key = Glyphs.of_text(unicode.trim(row.written))
    if not kind.accepts(key) {
      fail Mistake { line, message: "\"{row.written}\" {kind.rule}" }
    }

    reading = parse_cell(row.reading, line)
    if entries.get_or_insert(words.text_of(key), reading) != reading {
      fail Mistake { line, message: "\"{row.written}\" already has a different reading" }
    }
  }

  entries
}

pub fn parse_digits(text: Str) -> Map<Text, Reading> { parse(:digits, text, readings.parse) }

pub fn parse_words(text: Str) -> Map<Text, Pronunciation> {
  parse(:words, text, parse_pronunciation)
}
