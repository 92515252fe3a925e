// These tests call the real Python.
import ./templates

fn fans_of(rows: Str) -> List<Fan> {
  fans.parse("id,nickname,reading\n{rows}", templates.parse("template\n\{name}\n"))
}

fn parse_rows(rows: Str) -> Book { parse("nickname,reading,id\n{rows}") }

fn readings(book: Book, take listed: List<Fan>) -> List<Text?> {
  book.answer(edit listed)
  listed.map(fan => fan.reading?.text)
}

fn matches(row: Str, nickname: Str) -> Bool {
  readings(parse_rows("{row},별,\n"), fans_of("1,{nickname},\n")) == ["별"]
}

test "a row matches in any case, width or font, and whatever decorations are at either end" {
  spellings = [
    "xXShadowXx", "★XXSHADOWXX♡", "ｘＸＳｈａｄｏｗＸｘ", " _xx𝓢hadowxx\t", "<3xxshadowxx<3",
  ]
  expect matches(each(spellings), each(spellings))
}

test "a row matches only a whole name" {
  (one, other) = each(
    ("Dark_Star", "DarkStar"),
    ("Dark_Star", "Dark Star"),
    ("Dark★Star", "DarkStar"),
    ("Dark Star", "Star"),
    ("Dark Star", "Dark"),
    ("7살", "민지 7살"),
    ("민준ෆ", "민준"),
    ("민지-3-", "민지-3"),
    ("$100", "100"),
  )
  expect matches(one, one) and not matches(one, other) and not matches(other, one)
}

expect matches("C#", "C")
expect matches("Dark Star", "Dark{each("\t", "\u{3164}", "\u{2800}")}Star")
expect matches("별", "\u{1107}\u{1167}\u{11af}")

test "a name of decorations alone matches only the very same characters" {
  names = [
    "",
    " ",
    "\u{3164}",
    "\u{200b}",
    "♡",
    "♡♡",
    "♡ ",
    "♡\u{fe0f}",
    "#",
    "＃",
    "1️⃣",
    "2️⃣",
    "<3",
  ]
  for row in names { expect names.filter(name => matches(row, name)) == [row] }
}

test "one apostrophe is dropped from a row, and none from a fan" {
  expect matches("'♡", "♡") and matches("''♡", "'♡")
  expect not matches("''♡", "♡") and not matches("'♡", "'♡")
}

test "a fan's own reading comes first, then the row with their id, then the row with none" {
  rows: List<Text> = [
    "Jean,,", "Jean,진,", "Jean, ,", "Jean,제인,1", "jean, 장 , 2 ", "Jean,,4", "Zxq,직,5",
  ]
  book = parse_rows(each(rows, rows.reversed()).join("\n"))
  listed = fans_of("1,Jean,지안\n2,Jean♡,\n3,Jean,\n4,Jean,\n5,Qwz,\n6,Zxq,\n")
  expect readings(book, listed) == ["지안", "장", "진", "진", none, none]
}

test "a reading may be repeated, but not contradicted" {
  id = each("", "1")
  rows = "Zxq,지큐,{id}\nzxq,,{id}\n'Zxq★,지 큐,{id}\n"
  expect readings(parse_rows(rows), fans_of("1,Zxq,\n")) == ["지큐"]
  expect parse_rows("{rows}ZXQ♡,제큐,{id}\n") fails Mistake {
    line: 5,
    message: "this name has a different reading on line 2",
  }
}

expect parse_rows("Zxq,,\nQwz,{each("qwz", "큐7", "ㅋㅋ", "큐♡")},\n") fails Mistake {
  line: 3,
  message: "a reading must be whole Hangul syllables",
}

test "only the id column is optional" {
  expect readings(parse("Reading,note,Nickname\n지큐,,Zxq\n"), fans_of("1,Zxq,\n")) == ["지큐"]
  expect parse(each("", "nickname,id\n", "reading,id\n")) fails Mistake { line: 1, .. }
}
