// Runs the command with a book of names, which it only reads.
import server/scenarios { run_command, write_file }
import /src/main {
  Inputs, calling, expect_result, printed, reading_book, refusal, silent_words, with_inputs,
}

test "the book answers whole names, however they're typed" with scenarios {
  fans = """
    f1,민준ෆ,,
    f2,★XXSHADOWXX♡,,
    f3,ｘＸＳｈａｄｏｗＸｘ,,
    f4,♡♡♡,,
    f5,♡♡,,
    f6,7살,,
    f7,민지 7살,,
    f8,DarkStar,,
    """
  book = """
    nickname,reading,id
    민준ෆ,민준,
    xXShadowXx,섀도,
    ♡♡♡,하트,
    7살,일곱살,
    Dark_Star,다크스타,
    """
  expected = """
    Segment 1 of 1 (12.6 s)
      민준ෆ이 최고!  [민준]
      ★XXSHADOWXX♡가 최고!  [섀도]
      ｘＸＳｈａｄｏｗＸｘ가 최고!  [섀도]
      ♡♡♡가 최고!  [하트]
      7살이 최고!  [일곱살]
      민지 7살이 최고!  [민지 칠 살]

    Names needing a pronunciation: 2
      f5: ♡♡  [only decorations]
      f8: DarkStar  [no reading for darkstar]

    """
  expect_result(Inputs { fans, book }, printed(expected))
}

test "a fan's reading outranks the book's rows, which outrank the tables" with scenarios {
  fans = """
    f1,Jean,,지안
    f2,Jean♡,,
    f3,Jean,,
    f4,Jean,,
    f5,Qwz,,
    f6,Day6,,
    f7,민준(본계),,
    f8,Luna,,
    """
  book = """
    nickname,reading,id
    Jean,,
    Jean,진,
    Jean,제인,f1
    jean,장,f2
    Jean,,f4
    Zxq,지큐,f5
    Day6,데이식스,
    DAY6★,데이식스,
    민준(본계),민준,
    Luna,,
    """
  expected = """
    Segment 1 of 1 (13.8 s)
      Jean이 최고!  [지안]
      Jean♡이 최고!  [장]
      Jean이 최고!  [진]
      Jean이 최고!  [진]
      Day6가 최고!  [데이식스]
      민준(본계)이 최고!  [민준]
      Luna가 최고!  [루나]

    Names needing a pronunciation: 1
      f5: Qwz  [no reading for qwz]

    """
  expect_result(Inputs { fans, book }, printed(expected))
}

test "a row with no nickname answers an empty one, and one for 2NE1 doesn't answer <32NE1"
    with scenarios {
  expected = """
    Segment 1 of 1 (4.6 s)
      이 최고!  [익명]
      <32NE1이 최고!  [32ne 일]

    Names needing a pronunciation: 0

    """
  book = "nickname,reading\n,익명\n2NE1,투애니원\n"
  expect_result(Inputs { fans: "f1,,,\nf2,<32NE1,,\n", book }, printed(expected))
}

test "the book doesn't read a template's words" with scenarios {
  with_inputs(Inputs { fans: "f1,민준,,\n", book: "nickname,reading\n최고,가장좋아\n" }, () => {
    expect run_command(reading_book).stdout.starts_with("Segment 1 of 1 (2.0 s)\n  민준이 최고!\n")
  })
}

test "a fan's reading and the book outrank a silent word" with scenarios {
  fans = """
    f1,민준ㅋㅋ,,민준 크크
    f2,소라ㅠㅠ,,
    f3,토끼ㅠㅠ,,
    """
  expected = """
    Segment 1 of 1 (7.4 s)
      민준ㅋㅋ야 고마워  [민준크크]
      소라ㅠㅠ아 고마워  [소라엉엉]
      토끼ㅠㅠ야 고마워  [토끼]

    Names needing a pronunciation: 0

    """
  book = "nickname,reading,id\n'소라ㅠㅠ,소라 엉엉,\n'토끼ㅠㅠ,,\n"
  inputs = Inputs { fans, templates: calling, more_words: silent_words, book }
  expect_result(inputs, printed(expected))
}

test "silent words at a name's ends don't hide the book's answer" with scenarios {
  fans = """
    f1,Day6 ෆ,,
    f2,ෆ DAY6 ෆ♡,,
    f3,Day6 ෆ,,
    f4,Zxq ෆ,,
    f5,Qzx ෆ,,
    f6,ෆ,,
    f7,Day6ෆ,,
    """
  book = """
    nickname,reading,id
    Day6,데이식스,
    Day6,데이육,f3
    Zxq,직스,
    Zxq ෆ,직스짱,
    Qzx ෆ,,
    Qzx,큐즈,
    ,익명,
    """
  expected = """
    Segment 1 of 1 (12.2 s)
      Day6 ෆ야 고마워  [데이식스]
      ෆ DAY6 ෆ♡야 고마워  [데이식스]
      Day6 ෆ아 고마워  [데이육]
      Zxq ෆ아 고마워  [직스짱]
      Qzx ෆ야 고마워  [큐즈]

    Names needing a pronunciation: 2
      f6: ෆ  [only decorations]
      f7: Day6ෆ  [no reading for day6ෆ]

    """
  inputs = Inputs { fans, templates: calling, more_words: silent_words, book }
  expect_result(inputs, printed(expected))
}

test "a silent word after a face makes its eyes a frame" with scenarios {
  expected = """
    Segment 1 of 1 (9.2 s)
      =D ෆ야 고마워  [디]
      =D아 고마워  [웃음]
      ෆ7살아 고마워  [일곱살]
      민준ෆෆ아 고마워

    Names needing a pronunciation: 0

    """
  inputs = Inputs {
    fans: "f1,=D ෆ,,\nf2,=D,,\nf3,ෆ7살,,\nf4,민준,gift,\n",
    templates: "{calling}gift,\{name}ෆෆ아 고마워\n",
    more_words: silent_words,
    book: "nickname,reading\nD,디\n'=D,웃음\n7살,일곱살\n",
  }

  expect_result(inputs, printed(expected))
}

test "the book reads any name with silent words at its ends as it does without them"
    with scenarios {
  names: List<Text> = [
    "Day6", "Zxq", "소라", "7살", "Zxq ෆ Luna", "*I love Day6*", "<3♡2NE1", "*U*", "U", "$100",
    "100",
  ]
  readings = "가나다라마바사아자차카".char_list()
  var fans = "", book = "nickname,reading,id\n", expected = List<Text>()
  for at, name in names {
    book.add("{name},{readings[at]},\n")
    for before in ["", "ෆ ", "♡ෆ♡_", ":D ෆ ", "^o^ "] {
      for after in ["", " ෆ", "_ෆ<3", " :D ★ෆ★"] {
        fans.add("{expected.size},{before}{name}{after},,\n")
        expected.push("  {before}{name}{after}야 고마워  [{readings[at]}]")
      }
    }
  }

  more_words = "2NE1,투애니원\nU,유\n{silent_words}"
  with_inputs(Inputs { fans, templates: calling, more_words, book }, () => {
    expect run_command(reading_book).stdout
        .lines()
        .filter(line => line.starts_with("  "))
        .join("\n")
      == expected.join("\n")
  })
}

test "a book that's missing or has a mistake is refused, even if no fan needs it" with scenarios {
  with_inputs(Inputs { fans: "f1,민준,,\n" }, () => {
    expect run_command(reading_book) == refusal("names.csv: no such file or folder")

    write_file("names.csv", "nickname,reading,id\nZxq,지큐,\nZXQ♡,직,\n")
    expect run_command(reading_book)
      == refusal("names.csv: line 3: this name has a different reading on line 2")
  })
}
