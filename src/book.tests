// These tests call the real Python.
import ./samples
import ./templates

fn fans_of(rows: Str) -> List<Fan> {
  fans.parse("id,nickname,reading\n{rows}", templates.parse("template\n\{name}\n", []))
}

fn parse_rows(rows: Str) -> Book { parse("nickname,reading,id\n{rows}") }

fn readings(book: Book, take listed: List<Fan>) -> List<Text?> {
  book.answer(edit listed, samples.tables_with_silent("ෆ"))
  listed.map(fan => fan.reading?.text)
}

fn matches(row: Str, nickname: Str) -> Bool {
  readings(parse_rows("{row},별,\n"), fans_of("1,{nickname},\n")) == ["별"]
}

test "a row matches in any case, width or font, and whatever decorations are at either end" {
  spellings = [
    "xXShadowXx", "★XXSHADOWXX♡", "ｘＸＳｈａｄｏｗＸｘ", " _xx𝓢hadowxx\t", "<3xxshadowxx<3",
  ]
  expect matches(each(spellings), each(spellings))
}

test "a row matches only a whole name" {
  (one, other) = each(
    ("Dark_Star", "DarkStar"),
    ("Dark_Star", "Dark Star"),
    ("Dark★Star", "DarkStar"),
    ("Dark Star", "Star"),
    ("Dark Star", "Dark"),
    ("7살", "민지 7살"),
    ("민준ㅠㅠ", "민준"),
    ("민준ㅋㅋ", "민준"),
    ("민ෆ준", "민준"),
    ("Zxqෆ", "Zxq"),
    ("ෆ", ""),
    ("ෆ ♡", "♡"),
    ("ෆ ෆ", "ෆ"),
    ("민지-3-", "민지-3"),
    ("$100", "100"),
  )
  expect matches(one, one) and not matches(one, other) and not matches(other, one)
}

expect matches("민준", "ෆ민준ෆ") and not matches("민준ෆ", each("민준", "ෆ민준ෆ"))
expect matches("7살", each("ෆ7살", "ෆ ෆ♡7살")) and not matches("살", "ෆ7살")
expect matches("7 ෆ 별", "ෆ7 ෆ 별") and not matches("별", "ෆ7 ෆ 별")
expect matches("C#", "C")
expect matches("Dark Star", "Dark{each("\t", "\u{3164}", "\u{2800}")}Star")
expect matches("별", "\u{1107}\u{1167}\u{11af}")

test "a name of decorations alone matches only the very same characters" {
  names = [
    "",
    " ",
    "\u{3164}",
    "\u{200b}",
    "♡",
    "♡♡",
    "♡ ",
    "♡\u{fe0f}",
    "#",
    "＃",
    "1️⃣",
    "2️⃣",
    "<3",
  ]
  for row in names { expect names.filter(name => matches(row, name)) == [row] }
}

test "one apostrophe is dropped from a row, and none from a fan" {
  expect matches("'♡", "♡") and matches("''♡", "'♡")
  expect not matches("''♡", "♡") and not matches("'♡", "'♡")
}

test "a fan's own reading comes first, then the row with their id, then the row with none" {
  rows: List<Text> = [
    "Jean,,", "Jean,진,", "Jean, ,", "Jean,제인,1", "jean, 장 , 2 ", "Jean,,4", "Zxq,직,5",
  ]
  book = parse_rows(each(rows, rows.reversed()).join("\n"))
  listed = fans_of("1,Jean,지안\n2,Jean♡,\n3,Jean,\n4,Jean,\n5,Qwz,\n6,Zxq,\n")
  expect readings(book, listed) == ["지안", "장", "진", "진", none, none]
}

test "a reading may be repeated, but not contradicted" {
  id = each("", "1")
  rows = "Zxq,지큐,{id}\nzxq,,{id}\n'Zxq★,지 큐,{id}\n"
  expect readings(parse_rows(rows), fans_of("1,Zxq,\n")) == ["지큐"]
  expect parse_rows("{rows}ZXQ♡,제큐,{id}\n") fails Mistake {
    line: 5,
    message: "this name has a different reading on line 2",
  }
}

expect parse_rows("Zxq,,\nQwz,{each("qwz", "큐7", "ㅋㅋ", "큐♡", "-")},\n") fails Mistake {
  line: 3,
  message: "a reading must be whole Hangul syllables",
}

test "only the id column is optional" {
  expect readings(parse("Reading,note,Nickname\n지큐,,Zxq\n"), fans_of("1,Zxq,\n")) == ["지큐"]
  expect parse(each("", "nickname,id\n", "reading,id\n")) fails Mistake { line: 1, .. }
}

fn script_with(text: Str, take listed: List<Fan>) -> script.Script {
  parse(text).answer(edit listed, samples.tables_with_silent("ෆ"))
  script.fill(listed, samples.tables_with_silent("ෆ"))
}

fn added_to(text: Str, rows: Str) -> Text? {
  extended = with_queries(text, script_with(text, fans_of(rows)).queries)
  copy try extended.text.strip_prefix(text)
}

test "each queried name gets one row, as its first fan submitted it" {
  expect added_to(
    new_text,
    "1,Zxq♡,\n2,민준,\n3,,\n4,♡ ,\n5,ZXQ,\n6,Qwz,큐\n7,\"Kim, \"\"J\"\"\",\n",
  ) == "'Zxq♡,,\n'♡ ,,\n\"'Kim, \"\"J\"\"\",,\n"
}

test "a fan gets no row if one matches, but another fan's row doesn't count" {
  expect added_to(new_text + each("zxq,,", "zxq,,1", "zxq,직,1"), "1,Zxq,\n") == ""
  expect added_to(new_text + each("zxq,,1\n", "zxq,직,1\n", "zxq,,1\nQwz,,2\n"), "1,Zxq,\n2,ZXQ,\n")
    == "'ZXQ,,\n"
}

test "a row follows the book's own columns and line ending, and starts on a new line" {
  (text, expected) = each(
    ("nickname,reading", "\n'Zxq,\n"),
    ("nickname,reading\nQwz,\"큐\"", "\n'Zxq,\n"),
    ("nickname,reading\n\n", "'Zxq,\n"),
    ("\u{feff}Reading,note, Nickname\r\n큐,,Qwz", "\r\n,,'Zxq\r\n"),
    ("ID,,nickname,,reading,\"a,b\"\r\n", ",,'Zxq,,,\r\n"),
  )
  expect added_to(text, "1,Zxq,\n") == expected
}

// Such a book isn't readable, so no line break has to be fitted to its CR.
expect with_queries("nickname,reading\r\nQwz,\r", []) fails csv.ParseError { kind: :bare_cr, .. }

// There are few of these, so that generated names often match each other.
table Piece  | text: Str {
  word       | "Zxq"
  shouted    | "ＺＸＱ"
  hangul     | "별"
  silent     | " ෆ "
  initial    | "J"
  digit      | "3"
  less       | "<"
  equals     | "="
  heart      | "♡"
  apostrophe | "'"
  quote      | "\""
  comma      | ","
  space      | " "
  tab        | "\t"
  mark       | "\u{338}"
  order_mark | "\u{feff}"
}

data Nickname { pieces: [Piece?; 3], rest: Text? }

fn Nickname.text(self) -> Text {
  @pieces.map(piece => "{piece?.text else ""}").join("") + (@rest else "")
}

test "once the added rows are filled in, their fans are in the script" (nicknames: List<Nickname>) {
  // A list of fans refuses the others.
  typed = nicknames.map(each => each.text()).filter(each => roster.is_valid_nickname(each))
  var rows = ""
  for id, nickname in typed { csv.add_exact_row(edit rows, ["{id}", nickname, ""], ',') }
  listed = fans_of(rows)
  before = "id,nickname,reading\n0,zxq,직\n"
  queries = script_with(before, listed).queries

  extended = with_queries(before, queries)
  expect csv.rows(extended.text, ',').size == 2 + extended.rows_added
  expect script_with(extended.text, listed) == script_with(before, listed)
  expect with_queries(extended.text, queries) == Extended { ..extended, rows_added: 0 }

  filled = script_with(extended.text.replace(",\n", ",하트\n"), listed)
  for query in queries {
    expect filled.lines
        .filter(line => line.fan.id == query.fan.id)
        .map(line => (line.text, line.cue))
      == if query.fan.nickname.is_empty() { [] } else { [(query.fan.nickname, "하트")] }
  }
}
