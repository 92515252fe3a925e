// Runs the command on names with numbers, fonts, blanks, frames, hearts, faces and emoji.
import server/scenarios { read_file, run_command, write_file }
import /src/main {
  Inputs, added, adding_queries, calling, expect_result, files, printed, refusal, silent_words,
  with_inputs,
}

test "a number is read by its own entry, as a round one, or a digit at a time" with scenarios {
  fans = """
    f1,민지1004,,
    f2,민지2000,,
    f3,민지0412,,
    f4,Luna7,,
    f5,"민지1,000",,
    f6,민지20,,
    f7,민지75,,
    f8,민지3.10,,
    """
  expected = """
    Segment 1 of 1 (13.0 s)
      민지1004야 고마워  [민지 천사]
      민지2000아 고마워  [민지 이천]
      민지0412야 고마워  [민지 공사일이]
      Luna7아 고마워  [루나 칠]
      민지1,000아 고마워  [민지 천]

    Names needing a pronunciation: 3
      f6: 민지20  [no reading for 20]
      f7: 민지75  [no reading for 75]
      f8: 민지3.10  [no reading for 3.10]

    """
  expect_result(
    Inputs { fans, templates: calling, more_words: "\"1,000\",천\n" },
    printed(expected),
  )
}

test "a word is the same in any width or font, and another with an accent" with scenarios {
  saved_by_spreadsheet = "\u{feff}Nickname,note, ID\r\nＬＵＮＡ,,f1\r\n𝓛𝓾𝓷𝓪,단골,f2\r\n"
    + "\u{1107}\u{1167}\u{11af},,f3\r\nZxq공주,,f4\r\nLuná,,f5\r\n민지②,,f6\r\n"
  expected = """
    Segment 1 of 1 (9.2 s)
      ＬＵＮＡ야 고마워  [루나]
      𝓛𝓾𝓷𝓪야 고마워  [루나]
      \u{1107}\u{1167}\u{11af}아 고마워
      Zxq공주야 고마워

    Names needing a pronunciation: 2
      f5: Luná  [no reading for luná]
      f6: 민지②  [no reading for ②]

    """
  with_inputs(Inputs { fans: "", templates: calling }, () => {
    write_file("fans.csv", saved_by_spreadsheet)
    expect run_command(files) == printed(expected)
  })
}

test "a name that's padded with a filler is read as with a space, and printed as submitted"
    with scenarios {
  fans = """
    f1,민지<3\u{3164},,
    f2,Luna<3\u{3164}♡,,
    f3,민지<3\u{ffa0},,
    f4,민지3\u{3164},,
    f5,민지:3\u{3164},,
    f6,민지100$\u{3164},,
    f7,민지\u{3164}0_0,,
    """
  expected = """
    Segment 1 of 1 (8.2 s)
      민지<3\u{3164}가 최고!
      Luna<3\u{3164}♡가 최고!  [루나]
      민지<3\u{ffa0}가 최고!
      민지3\u{3164}이 최고!  [민지 삼]

    Names needing a pronunciation: 3
      f5: 민지:3\u{3164}  [no reading for :3]
      f6: 민지100$\u{3164}  [no reading for 100$]
      f7: 민지\u{3164}0_0  [no reading for 0_0]

    """
  expect_result(Inputs { fans }, printed(expected))
}

test "a tab in a nickname is read as a space, and printed as submitted" with scenarios {
  fans = "f1,민준\t,,\nf2,Luna\tMoon,,\nf3,민지<3\t,,\nf4,\t,,\n"
  expected = """
    Segment 1 of 1 (6.2 s)
      민준\t이 최고!
      Luna\tMoon이 최고!  [루나 문]
      민지<3\t가 최고!

    Names needing a pronunciation: 1
      f4: \t  [only decorations]

    """
  expect_result(Inputs { fans }, printed(expected))
}

test "a framed name gets its line, and a face is queried" with scenarios {
  fans = "f1,~Luna~,,\nf2,-Moon-,,\nf3,민지~300~,,\nf4,민지-3,,\nf5,민지-3-,,\n"
  expected = """
    Segment 1 of 1 (8.4 s)
      ~Luna~가 최고!  [루나]
      -Moon-이 최고!  [문]
      민지~300~이 최고!  [민지 삼백]
      민지-3이 최고!  [민지 삼]

    Names needing a pronunciation: 1
      f5: 민지-3-  [no reading for -3-]

    """
  expect_result(Inputs { fans }, printed(expected))
}

test "a name between signs gets its line, and an amount is queried" with scenarios {
  fans = "f1,✧˖°Luna°˖✧,,\nf2,$Moon$,,\nf3,민지7,,\nf4,민지7$,,\nf5,$100,,\n"
  expected = """
    Segment 1 of 1 (6.0 s)
      ✧˖°Luna°˖✧가 최고!  [루나]
      $Moon$이 최고!  [문]
      민지7이 최고!  [민지 칠]

    Names needing a pronunciation: 2
      f4: 민지7$  [no reading for 7$]
      f5: $100  [no reading for $100]

    """
  expect_result(Inputs { fans }, printed(expected))
}

test "a frame before a lone letter is skipped, and a face is kept" with scenarios {
  fans = """
    f1,*I love Day6*,,
    f2,@J-Hope,,
    f3,✧˖°J-Hope°˖✧,,
    f4,*X-Men3*,,
    f5,*K팝Star*,,
    f6,:D 소라,,
    f7,^o^소라,,
    f8,*U*,,
    f9,민지^0^,,
    """
  expected = """
    Segment 1 of 1 (18.2 s)
      *I love Day6*야 고마워  [아이러브데이식스]
      @J-Hope아 고마워  [제이홉]
      ✧˖°J-Hope°˖✧아 고마워  [제이홉]
      *X-Men3*야 고마워  [엑스맨쓰리]
      *K팝Star*야 고마워  [케이팝스타]
      :D 소라야 고마워  [소라]
      ^o^소라야 고마워  [소라]

    Names needing a pronunciation: 2
      f8: *U*  [no reading for *u]
      f9: 민지^0^  [no reading for ^0]

    """
  more_words = "J-Hope,제이홉\nX-Men3,엑스맨쓰리\nU,유\n{silent_words}"
  book = "nickname,reading,id\n'I love Day6,아이러브데이식스,\n'K팝Star,케이팝스타,\n"
  expect_result(Inputs { fans, templates: calling, more_words, book }, printed(expected))
}

test "the words table lists a face as its query spells it, and a space hides one" with scenarios {
  fans = """
    f1,소라^0^,,
    f2,소라^ 0 ^,,
    f3,소라^^ㅎ,,
    """
  expected = """
    Segment 1 of 1 (4.6 s)
      소라^0^야 고마워  [소라]
      소라^ 0 ^아 고마워  [소라 공]

    Names needing a pronunciation: 1
      f3: 소라^^ㅎ  [no reading for ^ㅎ]

    """
  expect_result(Inputs { fans, templates: calling, more_words: "^0,-\nㅎ,-\n" }, printed(expected))
}

test "the words table refuses a face with more than its query spells" with scenarios {
  expect_result(
    Inputs { fans: "f1,소라^0^,,\n", more_words: "^0^,-\n" },
    refusal(
      `words.csv: line 4: "^0^" must be one foreign word, `
        + "with no Hangul, spaces or decorations around it"
    ),
  )
}

test "a typed heart before a word is skipped, and a blank Braille pattern is a space"
    with scenarios {
  fans = """
    f1,<3Luna<3,,
    f2,<3Zxq,,
    f3,Luna\u{2800}Moon,,
    f4,민지1\u{2800}2,,
    f5,민지<3\u{2800},,
    """
  expected = """
    Segment 1 of 1 (8.6 s)
      <3Luna<3가 최고!  [루나]
      Luna\u{2800}Moon이 최고!  [루나 문]
      민지1\u{2800}2가 최고!  [민지 일 이]
      민지<3\u{2800}가 최고!

    Names needing a pronunciation: 1
      f2: <3Zxq  [no reading for zxq]

    """
  expect_result(Inputs { fans }, printed(expected))
}

test "a typed heart doesn't join a number across another decoration" with scenarios {
  expected = """
    Segment 1 of 1 (7.4 s)
      <3♡2NE1♡<3으로 결정  [투애니원]
      <3~2NE1~<3으로 결정  [투애니원]
      민지<3♡7로 결정  [민지 칠]

    Names needing a pronunciation: 1
      f4: 민지<3.7  [no reading for 3.7]

    """
  inputs = Inputs {
    fans: "f1,<3♡2NE1♡<3,,\nf2,<3~2NE1~<3,,\nf3,민지<3♡7,,\nf4,민지<3.7,,\n",
    templates: ",\{name:으로/로} 결정\n",
    more_words: "2NE1,투애니원\n",
  }

  expect_result(inputs, printed(expected))
}

test "a letter emoji or a keycap inside a name or a word makes it another" with scenarios {
  fans = """
    f1,B🅰️T,,
    f2,B🅾️T,,
    f3,루나1️⃣호Fan,,
    f4,루나2️⃣호Fan,,
    f5,C🅰️T,,
    f6,C🅾️T,,
    f7,C#T,,
    f8,B🅰️T1️⃣,,
    """
  book = "nickname,reading,id\n'B🅰️T,배트,\n'B🅾️T,봇,\n'루나1️⃣호Fan,루나일호팬,\n"
  expected = """
    Segment 1 of 1 (11.2 s)
      B🅰️T야 고마워  [배트]
      B🅾️T아 고마워  [봇]
      루나1️⃣호Fan아 고마워  [루나일호팬]
      C🅰️T아 고마워  [캣]
      B🅰️T1️⃣야 고마워  [배트]

    Names needing a pronunciation: 3
      f4: 루나2️⃣호Fan  [no reading for fan]
      f6: C🅾️T  [no reading for c🅾️t]
      f7: C#T  [no reading for c#t]

    """
  with_inputs(Inputs { fans, templates: calling, more_words: "C🅰️T,캣\n", book }, () => {
    expect run_command(adding_queries) == added(3, expected)
    expect read_file("names.csv") == "{book}'루나2️⃣호Fan,,\n'C🅾️T,,\n'C#T,,\n"
  })
}
