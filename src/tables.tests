import ./samples

fn digit_rows(rows: Str) -> Map<Text, Reading> { parse_digits("written,reading\n{rows}") }
fn word_rows(rows: Str) -> Map<Text, Pronunciation> { parse_words("written,reading\n{rows}") }

expect digit_rows("7,칠\n１０, 십 \n") == samples.entries("7=칠 10=십")

expect word_rows("DarkMoon,다크 문\n\"1,000\",천\n")
  == samples.word_entries("darkmoon=다크문 1,000=천")

expect parse_words("\u{feff}note,reading,written\r\nnew,루나,Luna\r\n")
  == samples.word_entries("luna=루나")

test "an entry may be repeated, but not contradicted" {
  expect word_rows("Luna,루나\nLUNA,루나\n") == samples.word_entries("luna=루나")
  expect word_rows("us,어스\nLuna,루나\nUS,유에스\n") fails Mistake {
    line: 4,
    message: "\"US\" already has a different reading",
  }
}

test "a reading is Hangul" {
  expect word_rows("Luna,{each("", "runa", "루나7", "ㄹㄴ", "루나♡")}\n") fails Mistake {
    line: 2,
    message: "a reading must be whole Hangul syllables",
  }
}

test "an entry that could never match is refused" {
  expect word_rows(
    "{each("", "7", "C++", "Dark Moon", "Luna공주", "민지", "♡")},가\n"
  ) fails Mistake { line: 2, .. }
  expect digit_rows("{each("", "seven", "1.5", "-1")},가\n") fails Mistake { line: 2, .. }
}

test "a table needs its header" {
  expect parse_digits(each("", "7,칠\n")) fails Mistake {
    line: 1,
    message: "the header has no column named written",
  }
}

test "a reading of just - marks a word as silent" {
  expect word_rows("ෆ,-\nXX, - \nxx,\u{3000}-\t\nLuna,루나\n")
    == samples.word_entries("ෆ=- xx=- luna=루나")
  expect word_rows("ෆ,{each("--", "- -", "-가", "가-", "－", "–", "ㅡ")}\n") fails Mistake {
    line: 2,
    message: "a reading must be whole Hangul syllables",
  }
}

test "neither a number nor Hangul can be silent" {
  expect digit_rows("7,-\n") fails Mistake {
    line: 2,
    message: "a reading must be whole Hangul syllables",
  }

  expect word_rows("{each("7", "님", "♡", "")},-\n") fails Mistake { line: 2, .. }
}

test "a word can't be both silent and spoken" {
  expect word_rows(each("ㅋㅋ,-\nㅋㅋ,크크\n", "ㅋㅋ,크크\nㅋㅋ,-\n")) fails Mistake {
    line: 3,
    message: "\"ㅋㅋ\" already has a different reading",
  }
}
