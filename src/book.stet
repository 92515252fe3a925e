// The book of names, which keeps the readings of whole names from one stream to the next.
import csv
import unicode
import ./fans { Fan }
import ./glyphs { Glyph, Glyphs }
import ./lookup
import ./readings { Reading }
import ./roster
import ./script { Query }
import ./sheets { Mistake }
import ./tables { Tables }
import ./words

// What's compared of a nickname. One that has only decorations is compared just as it was typed.
type Name = trimmed(Text) | decorations(Text)

fn Name.of(nickname: Str, glyphs: [Glyph]) -> Name {
  trimmed = words.without_outer_decorations(glyphs)
  if trimmed.is_empty() { :decorations(nickname) } else { :trimmed(words.text_of(trimmed)) }
}

fn Name.of_fan(fan: Fan) -> Name { Name.of(fan.nickname, fan.glyphs) }

// Whom a row is for. With a blank id, that's every fan who has the name.
data Owner { name: Name, id: Text }

// `reading` is none while the row is unanswered.
data Entry { owner: Owner, reading: Reading?, line: Int }

data Row { nickname: Text, reading: Text, id: Text = "" }
Row is csv.Csv

fn Entry.of(row: Row, line: Int) -> Entry {
  nickname = row.nickname.strip_prefix("'") else row.nickname
  reading = unicode.trim(row.reading)
  Entry {
    owner: Owner {
      name: Name.of(nickname, Glyphs.of_nickname(nickname)),
      id: unicode.trim(row.id),
    },
    reading: if reading.is_empty() { none } else { readings.parse(reading, line) },
    line,
  }
}

// Keeps one row for each owner, which is an answered one if they have any.
pub type Book { entries: Map<Owner, Entry> }

pub fn Book.new() -> Book { Book { entries: Map() } }

spec fn all_agree(entries: [Entry]) -> Bool {
  every entry in entries {
    every other in entries {
      entry.owner != other.owner
        or entry.reading is none
        or other.reading is none
        or entry.reading == other.reading
    }
  }
}

spec fn is_kept(entry: Entry, by_owner: Map<Owner, Entry>) -> Bool {
  by_owner.get(entry.owner) is some(kept)
    and (entry.reading is none or kept.reading == entry.reading)
}

fn Book.of(entries: [Entry]) -> Book {
  claim succeeds == all_agree(entries)

  // **No answer is lost,** even beside an unanswered row, and none is made up.
  claim if succeeds {
    (every entry in entries { is_kept(entry, result.entries) })
      and every owner, kept in result.entries { kept.owner == owner and entries.has(kept) }
  }

  var by_owner = Map<Owner, Entry>()
  for at, entry in entries {
    invariant all_agree(entries[..at])
    invariant every done in entries[..at] { is_kept(done, by_owner) }
    invariant every owner, kept in by_owner { kept.owner == owner and entries[..at].has(kept) }

    edit kept = by_owner.get_or_insert(entry.owner, entry)
    if kept.reading is none {
      kept = entry
    } else if entry.reading is not none and entry.reading != kept.reading {
      fail Mistake {
        line: entry.line,
        message: "this name has a different reading on line {kept.line}",
      }
    }
  }

  Book { entries: by_owner }
}

pub fn parse(text: Str) -> Book {
  Book.of(sheets.rows<Row>(text, optional: ["id"]).map(((line, row)) => Entry.of(row, line)))
}

// Returns the name without the silent words at its ends, unless it has none or has nothing else.
fn shortened(glyphs: [Glyph], tables: Tables) -> Text? {
  whole = words.without_outer_decorations(glyphs)
  spoken = lookup.spoken_span(whole, tables)
  if 0 < spoken.size < whole.size { words.text_of(spoken) } else { none }
}

// These spec functions say which reading is due, and the find functions below do the finding.
//
// The row with a fan's id comes first, and then the row with none.
spec fn Book.due_from_rows(self, name: Name, id: Text) -> Reading? {
  if @entries.get(Owner { name, id })?.reading is some(personal) { return personal }
  @entries.get(Owner { name, id: "" })?.reading
}

// A fan's own reading comes before any row.
spec fn Book.due_to_whole_name(self, fan: Fan) -> Reading? {
  fan.reading else @due_from_rows(Name.of_fan(fan), fan.id)
}

// Only if nothing answers the whole name is the book asked for the shortened one.
spec fn Book.is_due_to_fan(self, reading: Reading?, fan: Fan, tables: Tables) -> Bool {
  if @due_to_whole_name(fan) is none and shortened(fan.glyphs, tables) is some(short) {
    any Glyphs.of_nickname(asked) returned glyphs {
      asked == short and reading == @due_from_rows(Name.of(short, glyphs), fan.id)
    }
  } else {
    reading == @due_to_whole_name(fan)
  }
}

// Each fan has the reading that's due to them, and nothing else about the list has changed.
pub spec fn Book.has_answered(self, listed: [Fan], answered: [Fan], tables: Tables) -> Bool {
  answered.size == listed.size and every at, fan in listed {
    answered[at] == Fan { ..fan, reading: answered[at].reading }
      and @is_due_to_fan(answered[at].reading, fan, tables)
  }
}

fn Book.find_in_rows(self, name: Name, id: Str) -> Reading? {
  @entries.get(Owner { name, id })?.reading else @entries.get(Owner { name, id: "" })?.reading
}

fn Book.find_for_fan(self, fan: Fan, tables: Tables) -> Reading? {
  claim @is_due_to_fan(result, fan, tables)

  if fan.reading is some(own) { return own }
  if @find_in_rows(Name.of_fan(fan), fan.id) is some(whole) { return whole }

  // The rest is read afresh, since the @ of "ෆ @J-Hope" is only a frame once it opens the name.
  short = try shortened(fan.glyphs, tables)
  @find_in_rows(Name.of(short, Glyphs.of_nickname(short)), fan.id)
}

pub fn Book.answer(self, edit listed: [Fan], tables: Tables) {
  claim @has_answered(old listed, listed, tables)
  claim every rows: List<(Int, roster.Row)> {
    if fans.are_fans_of(old listed, rows) { fans.are_fans_of(listed, rows) }
  }

  for edit fan in listed { fan.reading = @find_for_fan(fan, tables) }
}

fn Book.needs_row(self, fan: Fan) -> Bool {
  name = Name.of_fan(fan)
  not fan.nickname.is_empty()
    and not @entries.has(Owner { name, id: fan.id })
    and not @entries.has(Owner { name, id: "" })
}

// Returns the names that need a row, each as its first fan submitted it.
fn Book.missing_names(self, queries: [Query]) -> Map<Name, Text> {
  claim every query in queries {
    if @needs_row(query.fan) { result.has(Name.of_fan(query.fan)) }
  }

  claim every name, nickname in result {
    any query in queries {
      @needs_row(query.fan) and nickname == query.fan.nickname and name == Name.of_fan(query.fan)
    }
  }

  var missing = Map<Name, Text>()
  for query in queries {
    fan = query.fan
    if @needs_row(fan) { _ = missing.get_or_insert(Name.of_fan(fan), fan.nickname) }
  }

  missing
}

// What a new book holds. Spreadsheets need the byte order mark to show its Hangul.
pub const new_text = "\u{feff}nickname,reading,id\n"

pub data Extended { text: Text, rows_added: Size }

// Returns the book's text with an unanswered row for each queried name that it lacks.
pub fn with_queries(text: Str, queries: [Query]) -> Extended {
  // **What the book already holds stays byte for byte.**
  claim if succeeds { result.text.bytes.starts_with(text.bytes) }
  claim if succeeds and result.rows_added == 0 { result.text == text }

  missing = parse(text).missing_names(queries)
  if missing.is_empty() { return Extended { text, rows_added: 0 } }

  header = sheets.reader_for<Row>(text)
  line_ending: csv.LineEnding = if text.cut('\n').0.ends_with("\r") { :crlf } else { :lf }
  var extended: Text = text
  if not text.ends_with("\n") { extended.add(line_ending.text()) }
  for _, nickname in missing {
    // The apostrophe keeps a spreadsheet from running =Zxq=, or turning 1-2 into a date.
    cells = header.names.map(column => if column == "nickname" { "'{nickname}" } else { "" })
    csv.add_exact_row(edit extended, cells, ',', line_ending)
  }

  Extended { text: extended, rows_added: missing.size }
}

// **Decorations around a name never change its reading,** unless it has nothing else.
pub proof fn decorations_change_nothing(
  book: Book,
  tables: Tables,
  fan: Fan,
  decorated: Fan,
  start: Size,
) {
  require decorated.id == fan.id and decorated.reading == fan.reading
  require any glyph in fan.glyphs { glyph.kind is not :gap | :ornament }
  require start + fan.glyphs.size <= decorated.glyphs.size
  require every at, glyph in decorated.glyphs {
    if start <= at < start + fan.glyphs.size {
      glyph == fan.glyphs[at - start]
    } else {
      glyph.kind is :gap | :ornament
    }
  }

  claim if Name.of_fan(fan) returns _ and Name.of_fan(decorated) returns _ {
    book.due_to_whole_name(decorated) == book.due_to_whole_name(fan)
  }

  claim shortened(decorated.glyphs, tables) == shortened(fan.glyphs, tables)

  prove every at, glyph in fan.glyphs { decorated.glyphs[start + at] == glyph }
  prove words.without_trailing_decorations(decorated.glyphs).size
    == start + words.without_trailing_decorations(fan.glyphs).size
  prove words.without_outer_decorations(decorated.glyphs).size
    == words.without_outer_decorations(fan.glyphs).size
  prove words.without_outer_decorations(decorated.glyphs)
    == words.without_outer_decorations(fan.glyphs)
}
