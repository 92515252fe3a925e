import ./samples

fn parse_rows(kind: Kind, rows: Str) -> Map<Text, Reading> {
  parse(kind, "written,reading\n{rows}")
}

expect parse_rows(:digits, "7,칠\n１０, 십 \n") == samples.entries("7=칠 10=십")

expect parse_rows(:words, "DarkMoon,다크 문\n\"1,000\",천\n")
  == samples.entries("darkmoon=다크문 1,000=천")

expect parse(:words, "\u{feff}note,reading,written\r\nnew,루나,Luna\r\n")
  == samples.entries("luna=루나")

test "an entry may be repeated, but not contradicted" {
  expect parse_rows(:words, "Luna,루나\nLUNA,루나\n") == samples.entries("luna=루나")
  expect parse_rows(:words, "us,어스\nLuna,루나\nUS,유에스\n") fails Mistake {
    line: 4,
    message: "\"US\" already has a different reading",
  }
}

test "a reading is Hangul" {
  expect parse_rows(:words, "Luna,{each("", "runa", "루나7", "ㄹㄴ", "루나♡")}\n") fails Mistake {
    line: 2,
    message: "a reading must be whole Hangul syllables",
  }
}

test "an entry that could never match is refused" {
  expect parse_rows(
    :words,
    "{each("", "7", "C++", "Dark Moon", "Luna공주", "민지", "♡")},가\n",
  ) fails Mistake { line: 2, .. }
  expect parse_rows(:digits, "{each("", "seven", "1.5", "-1")},가\n") fails Mistake { line: 2, .. }
}

test "a table needs its header" {
  expect parse(:digits, each("", "7,칠\n")) fails Mistake {
    line: 1,
    message: "the header has no column named written",
  }
}
