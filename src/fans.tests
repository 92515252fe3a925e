import csv
import ./samples { chars_with }

fn parse_rows(rows: Str) -> List<Fan> {
  choices = templates.parse("kind,template\n,A\{name}\n,B\{name}\ngift,G\{name}\n", [])
  parse("id,nickname,kind,reading\n{rows}", choices)
}

fn nicknames(rows: Str) -> List<Text> { parse_rows(rows).map(fan => fan.nickname) }

test "a nickname is kept as it was submitted" {
  expect nicknames("1, ＬＵＮＡ ,,\n2,\"a,\"\"b\"\"\",,\n3,\u{1100}\u{1161},,\n4,,,\n")
    == [" ＬＵＮＡ ", `a,"b"`, "\u{1100}\u{1161}", ""]
}

test "fans of a kind take its templates in turn" {
  fans = parse_rows("1,가,,\n2,나,gift,\n3,다,,\n4,라,,\n5,마,gift,\n")
  expect fans.map(fan => fan.template.before) == ["A", "G", "B", "A", "G"]
}

test "a fan who's listed twice is one fan, and two who share a nickname are two" {
  expect nicknames("1,민지,,\n2,하늘,,\n 1,민지,,\n3,민지,,\n") == ["민지", "하늘", "민지"]
}

test "a reading on any of a fan's rows is theirs" {
  fans = parse_rows(
    each("1,Zxq,,직스\n1,Zxq,,\n", "1,Zxq,,\n1,Zxq,,직스\n", "1,Zxq,,직스\n1,Zxq,,직스\n")
  )
  expect fans.map(fan => fan.reading?.text) == ["직스"]
  expect fans.map(fan => fan.reading?.ending) == [:vowel]
}

test "a fan has the first kind that their rows name, and takes a turn at no other" {
  fans = parse_rows("1,가,,\n2,나,,\n1,가,gift,\n3,다,gift,\n3,다,,다아\n4,라,,\n2,나, ,\n")
  expect fans.map(fan => "{fan.template.before}{fan.id}") == ["G1", "A2", "G3", "B4"]
}

test "a kind with no template is reported with the line that names it" {
  (rows, expected) = each(
    ("1,Zxq,gift,\n1,Zxq,vip,\n", 3),
    ("1,Zxq,,\n1,Zxq,vip,\n1,Zxq,,직스\n", 3),
    ("1,Zxq,vip,\n1,Zxq,gift,직스\n", 2),
  )
  expect parse_rows(rows) fails Mistake { message: `there's no template for the kind "vip"`, .. }
  _ = parse_rows(rows) catch Mistake(mistake) { expect mistake.line == expected }
}

test "the blank kind needs a template only if a fan ends up with it" {
  choices = templates.parse("kind,template\ngift,G\{name}\n", [])
  list = "id,nickname,kind\n1,가,\n1,가,gift\n1,가,\n"
  expect parse(list, choices).map(fan => fan.template.before) == ["G"]
  expect parse("{list}2,나,\n2,나,\n", choices) fails Mistake {
    line: 5,
    message: `there's no template for the kind ""`,
  }
}

test "a bad reading is reported with its own line, whichever row names the kind" {
  expect parse_rows(
    each("1,Zxq,gift,\n1,Zxq,,zix\n", "1,Zxq,,\n1,Zxq,,zix\n1,Zxq,gift,\n")
  ) fails Mistake { line: 3, message: "a reading must be whole Hangul syllables" }
}

test "a fan's rows have to agree on the nickname and the reading" {
  expect parse_rows(
    "1,Zxq,,직스\n{each("1,zxq,,", "1,Zxq\t,,", "1,zxq,gift,직스", "1,Zxq,gift,작스", "1,Zxq,,작스")}\n"
  ) fails Mistake { line: 3, message: "fan 1 is on line 2 with different details" }
  expect parse_rows("1,Zxq,,\n1,Zxq2,,직스\n") fails Mistake { line: 3, .. }
}

test "a row without the reading doesn't hide a disagreement between two others" {
  expect parse_rows(
    each("1,Zxq,,직스\n1,Zxq,,\n1,Zxq,,작스\n", "1,Zxq,,\n1,Zxq,,직스\n1,Zxq,,작스\n")
  ) fails Mistake { line: 4, .. }
}

expect parse_rows(" ,민지,,\n") fails Mistake { line: 2, message: "the fan has no id" }

expect parse_rows("1,민지,vip,\n") fails Mistake {
  line: 2,
  message: `there's no template for the kind "vip"`,
}

expect parse_rows("1,Zxq,,{each("zix", "-")}\n") fails Mistake {
  line: 2,
  message: "a reading must be whole Hangul syllables",
}

test "a nickname can't add a line to the script, or control a terminal" {
  expect parse_rows("1,\"민지{each("\n", "\r\n", "\u{2028}", "\x1b[2J")}하늘\",,\n") fails Mistake {
    line: 2,
    ..,
  }
}

test "a nickname may have a tab, but no other control character" {
  expect nicknames("1,\t민지\t하늘\t,,\n2,\"\t\",,\n") == ["\t민지\t하늘\t", "\t"]
  tab = each("", "\t")
  for char in chars_with("Cc") + ['\u{2028}', '\u{2029}'] {
    if char == '\t' { continue }
    expect parse_rows("1,\"민지{tab}{char}하늘\",,\n") fails Mistake {
      line: 2,
      message: "an id or a nickname can't have a line break or a control character",
    }
  }
}

test "a tab is trimmed from an id, and is a mistake inside one" {
  expect parse_rows("\t1\t,민지,,\n").map(fan => fan.id) == ["1"]
  expect parse_rows("1\t2,민지,,\n") fails Mistake { line: 2, .. }
}

test "a column is found in any case, and with spaces around its name" {
  kind = each("kind", "Kind", " kind", "KIND\u{a0}")
  reading = each("reading", "Reading", " reading", "reading ")
  choices = templates.parse("{kind},template\n,A\{name}\ngift,G\{name}\n", [])
  fans = parse("id,nickname,{kind},{reading},note,Note\n1,민지7,gift,민지세븐,,\n", choices)
  expect fans.map(fan => fan.template.before) == ["G"]
  expect fans.map(fan => fan.reading?.text) == ["민지세븐"]
}

test "two columns that could both be the reading are refused" {
  choices = templates.parse("template\n\{name}\n", [])
  expect parse("id,nickname,reading,Reading\n1,Zxq,,직스\n", choices) fails csv.ParseError {
    line: 1,
    kind: :duplicate_column,
  }
}
