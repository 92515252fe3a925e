// These tests run the real main, and the real Python, on a simulated machine.
import server/scenarios { CommandResult, read_file, run_command, write_file }

const example: [(Str, [u8])] = embed "../example/"
pub const files = "fans.csv --templates templates.csv --digits digits.csv --words words.csv"
pub const reading_book = "{files} --names names.csv"
pub const adding_queries = "{reading_book} --add-queries"

pub fn with_example(scene: fn()) { scenarios.run(main, autostart: false, files: example, scene) }

const praising = ",\{name:이/가} 최고!\n"
pub const calling = ",\{name:아/야} 고마워\n"
pub const silent_words = "ෆ,-\nㅋㅋ,-\nㅠㅠ, - \nxx,-\n:D,-\n^o,-\n"

// All but the book are rows, which go below the headers that with_inputs writes.
pub data Inputs {
  fans: Text,
  templates: Text = praising,
  more_words: Text = "",
  book: Text? = none,  // This is the whole file, or none if it's missing.
}

const digit_rows = "0,공\n1,일\n2,이\n3,삼\n4,사\n6,육\n7,칠\n100,백\n1000,천\n1004,천사\n"

pub fn with_inputs(inputs: Inputs, scene: fn()) {
  scenarios.run(main, autostart: false, () => {
    write_file("fans.csv", "id,nickname,kind,reading\n{inputs.fans}")
    write_file("templates.csv", "kind,template\n{inputs.templates}")
    write_file("digits.csv", "written,reading\n{digit_rows}")
    write_file("words.csv", "written,reading\nLuna,루나\nMoon,문\n{inputs.more_words}")
    if inputs.book is some(text) { write_file("names.csv", text) }
    scene()
  })
}

// Runs the command once, with the book if there is one.
pub fn expect_result(inputs: Inputs, expected: CommandResult) {
  command = if inputs.book is none { files } else { reading_book }
  with_inputs(inputs, () => expect run_command(command) == expected)
}

pub fn printed(stdout: Str) -> CommandResult { CommandResult { stdout } }

pub fn refusal(message: Str) -> CommandResult {
  CommandResult { exit_code: 1, stderr: "thanks: {message}\n" }
}

pub fn added(rows: Int, stdout: Str) -> CommandResult {
  CommandResult { stdout, stderr: "thanks: rows added to the book: {rows}\n" }
}

test "the example is filled, packed and queried" with scenarios {
  expected = """
    Segment 1 of 2 (13.8 s)
      민준♡아, 오늘도 와 줘서 고마워!
      ★하늘★이랑 함께라서 행복했어!
      Luna가 보내 준 선물 잘 받았어!  [루나]
      민지7이 보내 준 선물 잘 받았어!  [민지 칠]

    Segment 2 of 2 (11.0 s)
      별빛2000🩷이랑 함께라서 행복했어!  [별빛 이천]
      오늘의 새 멤버는 Dark_Angel로 결정!  [다크 엔젤]
      Ke$ha가 보내 준 선물 잘 받았어!  [케샤]

    Names needing a pronunciation: 3
      f05: xXShadowXx  [no reading for xxshadowxx]
      f08: ♡♡♡  [only decorations]
      f10: 토끼ㅠㅠ  [no reading for ㅠㅠ]

    """
  with_example(() => {
    expect run_command("{files} --segment-seconds 15") == printed(expected)
  })
}

test "an empty list makes an empty script" with scenarios {
  with_example(() => {
    write_file("fans.csv", "id,nickname\n")
    expect run_command(files) == printed("Names needing a pronunciation: 0\n")
  })
}

test "a line that's a millisecond too long is marked" with scenarios {
  with_example(() => {
    write_file("fans.csv", "id,nickname\n1,별\n")
    write_file("templates.csv", "template\n\{name:아/야}\n")
    paced = "{files} --segment-seconds 1 --syllable-ms 400 --pause-ms"
    expect run_command("{paced} 200").stdout.starts_with("Segment 1 of 1 (1.0 s)\n")
    expect run_command("{paced} 201").stdout.starts_with("Segment 1 of 1 (1.1 s, over the limit)\n")
  })
}

test "a mistake in a file is reported with its place, and no script is printed" with scenarios {
  with_example(() => {
    write_file("fans.csv", "id,nickname\n1,민지\n1,하늘\n")
    expect run_command(files)
      == refusal("fans.csv: line 3: fan 1 is on line 2 with different details")

    write_file("fans.csv", "id,nickname\n1,민,지\n")
    expect run_command(files)
      == refusal("fans.csv: a row has a different number of cells than the header, on line 2")

    write_file("words.csv", concat(["written,reading\nga,", [0xb0, 0xa1]]))  // This is 가 in CP949.
    expect run_command(files) == refusal("words.csv: it isn't UTF-8 text")

    expect run_command(files.replace("digits.csv", "lost.csv"))
      == refusal("lost.csv: no such file or folder")
  })
}

const two_kinds = """
  gift,\{name:이/가} 준 선물!
  gift,"\{name:아/야}, 선물 고마워!"
  member,새 멤버는 \{name:으로/로} 결정!
  member,\{name:을/를} 환영해!
  """

test "a name that's padded with a filler is read as with a space, and printed as submitted"
    with scenarios {
  fans = """
    f1,민지<3\u{3164},,
    f2,Luna<3\u{3164}♡,,
    f3,민지<3\u{ffa0},,
    f4,민지3\u{3164},,
    f5,민지:3\u{3164},,
    f6,민지100$\u{3164},,
    f7,민지\u{3164}0_0,,
    """
  expected = """
    Segment 1 of 1 (8.2 s)
      민지<3\u{3164}가 최고!
      Luna<3\u{3164}♡가 최고!  [루나]
      민지<3\u{ffa0}가 최고!
      민지3\u{3164}이 최고!  [민지 삼]

    Names needing a pronunciation: 3
      f5: 민지:3\u{3164}  [no reading for :3]
      f6: 민지100$\u{3164}  [no reading for 100$]
      f7: 민지\u{3164}0_0  [no reading for 0_0]

    """
  expect_result(Inputs { fans }, printed(expected))
}

test "a framed name gets its line, and a face is queried" with scenarios {
  fans = "f1,~Luna~,,\nf2,-Moon-,,\nf3,민지~300~,,\nf4,민지-3,,\nf5,민지-3-,,\n"
  expected = """
    Segment 1 of 1 (8.4 s)
      ~Luna~가 최고!  [루나]
      -Moon-이 최고!  [문]
      민지~300~이 최고!  [민지 삼백]
      민지-3이 최고!  [민지 삼]

    Names needing a pronunciation: 1
      f5: 민지-3-  [no reading for -3-]

    """
  expect_result(Inputs { fans }, printed(expected))
}

test "a name between signs gets its line, and an amount is queried" with scenarios {
  fans = "f1,✧˖°Luna°˖✧,,\nf2,$Moon$,,\nf3,민지7,,\nf4,민지7$,,\nf5,$100,,\n"
  expected = """
    Segment 1 of 1 (6.0 s)
      ✧˖°Luna°˖✧가 최고!  [루나]
      $Moon$이 최고!  [문]
      민지7이 최고!  [민지 칠]

    Names needing a pronunciation: 2
      f4: 민지7$  [no reading for 7$]
      f5: $100  [no reading for $100]

    """
  expect_result(Inputs { fans }, printed(expected))
}

test "a tab in a nickname is read as a space, and printed as submitted" with scenarios {
  fans = "f1,민준\t,,\nf2,Luna\tMoon,,\nf3,민지<3\t,,\nf4,\t,,\n"
  expected = """
    Segment 1 of 1 (6.2 s)
      민준\t이 최고!
      Luna\tMoon이 최고!  [루나 문]
      민지<3\t가 최고!

    Names needing a pronunciation: 1
      f4: \t  [only decorations]

    """
  expect_result(Inputs { fans }, printed(expected))
}

test "a typed heart before a word is skipped, and a blank Braille pattern is a space"
    with scenarios {
  fans = """
    f1,<3Luna<3,,
    f2,<3Zxq,,
    f3,Luna\u{2800}Moon,,
    f4,민지1\u{2800}2,,
    f5,민지<3\u{2800},,
    """
  expected = """
    Segment 1 of 1 (8.6 s)
      <3Luna<3가 최고!  [루나]
      Luna\u{2800}Moon이 최고!  [루나 문]
      민지1\u{2800}2가 최고!  [민지 일 이]
      민지<3\u{2800}가 최고!

    Names needing a pronunciation: 1
      f2: <3Zxq  [no reading for zxq]

    """
  expect_result(Inputs { fans }, printed(expected))
}

test "a fan with two kinds is thanked once, for the first" with scenarios {
  fans = """
    f1,민준,gift,
    f2,하늘,member,
    f1,민준,member,
    f3,소라,member,
    f4,Zxq,gift,
    f2,하늘,gift,
    f4,Zxq,member,
    f5,민지,gift,
    """
  expected = """
    Segment 1 of 1 (9.4 s)
      민준이 준 선물!
      새 멤버는 하늘로 결정!
      소라를 환영해!
      민지가 준 선물!

    Names needing a pronunciation: 1
      f4: Zxq  [no reading for zxq]

    """
  expect_result(Inputs { fans, templates: two_kinds }, printed(expected))
}

test "a fan's place, kind and reading may each come from another row" with scenarios {
  fans = "f1,Zxq,,\nf2,민준,gift,\nf1,Zxq,gift,\nf1,Zxq,member,지큐\nf2,민준,,\n"
  expected = """
    Segment 1 of 1 (4.8 s)
      Zxq가 준 선물!  [지큐]
      민준아, 선물 고마워!

    Names needing a pronunciation: 0

    """
  expect_result(Inputs { fans, templates: two_kinds }, printed(expected))
}

test "a fan's second row can't have a mistyped kind or another nickname" with scenarios {
  (second_row, message) = each(
    ("f1,민준,membr,", `there's no template for the kind "membr"`),
    ("f1,민지,member,", "fan f1 is on line 2 with different details"),
  )
  expect_result(
    Inputs { fans: "f1,민준,gift,\n{second_row}\n", templates: two_kinds },
    refusal("fans.csv: line 3: {message}"),
  )
}

test "a time that's out of range is refused" with scenarios {
  option = each("--segment-seconds 0", "--syllable-ms 0", "--pause-ms -1")
  with_example(() => expect run_command("{files} {option}").exit_code == 2)
}

test "a silent word is printed, and the particle fits what comes before it" with scenarios {
  fans = """
    f1,민준ෆ,,
    f2,소라ෆ,,
    f3,★하늘ㅋㅋ★,,
    f4,토끼ㅠㅠ♡,,
    f5,민준,,
    """
  expected = """
    Segment 1 of 1 (10.8 s)
      민준ෆ아 고마워  [민준]
      소라ෆ야 고마워  [소라]
      ★하늘ㅋㅋ★로 결정  [하늘]
      토끼ㅠㅠ♡야 고마워  [토끼]
      민준아 고마워

    Names needing a pronunciation: 0

    """
  templates = "{calling}{calling},\{name:으로/로} 결정\n"
  expect_result(Inputs { fans, templates, more_words: silent_words }, printed(expected))
}

test "a silent word anywhere in a name is left out of its cue" with scenarios {
  fans = """
    f1,ෆ소라,,
    f2,별ෆ빛,,
    f3,Luna ㅋㅋ ෆ,,
    f4,민지7 ㅋㅋ,,
    f5,민지ෆ7,,
    f6,xX_Luna_Xx,,
    """
  expected = """
    Segment 1 of 1 (12.4 s)
      ෆ소라가 최고  [소라]
      별ෆ빛이 최고  [별 빛]
      Luna ㅋㅋ ෆ가 최고  [루나]
      민지7 ㅋㅋ이 최고  [민지 칠]
      민지ෆ7이 최고  [민지 칠]
      xX_Luna_Xx가 최고  [루나]

    Names needing a pronunciation: 0

    """
  templates = ",\{name:이/가} 최고\n"
  expect_result(Inputs { fans, templates, more_words: silent_words }, printed(expected))
}

test "a silent word is looked up whole" with scenarios {
  fans = """
    f1,민준ㅋㅋ,,
    f2,민준ㅋㅋㅋ,,
    f3,Lunaㅋㅋ,,
    """
  expected = """
    Segment 1 of 1 (2.2 s)
      민준ㅋㅋ아 고마워  [민준]

    Names needing a pronunciation: 2
      f2: 민준ㅋㅋㅋ  [no reading for ㅋㅋㅋ]
      f3: Lunaㅋㅋ  [no reading for lunaㅋㅋ]

    """
  expect_result(Inputs { fans, templates: calling, more_words: silent_words }, printed(expected))
}

test "a silent word in a template takes no time, and gives no cue" with scenarios {
  fans = """
    f1,민준,,
    f2,소라,,
    f3,하늘ㅋㅋ,,
    """
  expected = """
    Segment 1 of 2 (4.4 s)
      민준아 고마워 ㅋㅋ
      소라야 고마워 ㅋㅋ

    Segment 2 of 2 (2.2 s)
      하늘ㅋㅋ아 고마워 ㅋㅋ  [하늘]

    Names needing a pronunciation: 0

    """
  templates = ",\{name:아/야} 고마워 ㅋㅋ\n"
  with_inputs(Inputs { fans, templates, more_words: silent_words }, () => {
    expect run_command("{files} --segment-seconds 5") == printed(expected)
  })
}

test "a reading of - is refused in any other file, or beside a spoken one" with scenarios {
  not_hangul = "line 2: a reading must be whole Hangul syllables"
  both_ways = "written,reading\n{silent_words}ㅋㅋ,크크\n"
  (file, text, message) = each(
    ("words.csv", both_ways, `line 8: "ㅋㅋ" already has a different reading`),
    ("digits.csv", "written,reading\n7,-\n", not_hangul),
    ("names.csv", "nickname,reading,id\nZxq,-,\n", not_hangul),
    ("fans.csv", "id,nickname,reading\nf1,민준ෆ,-\n", not_hangul),
  )
  with_inputs(Inputs { fans: "f1,민준ෆ,,\n", more_words: silent_words }, () => {
    write_file(file, text)
    command = if file == "names.csv" { reading_book } else { files }
    expect run_command(command) == refusal("{file}: {message}")
  })
}

test "a frame before a lone letter is skipped, and a face is kept" with scenarios {
  fans = """
    f1,*I love Day6*,,
    f2,@J-Hope,,
    f3,✧˖°J-Hope°˖✧,,
    f4,*X-Men3*,,
    f5,*K팝Star*,,
    f6,:D 소라,,
    f7,^o^소라,,
    f8,*U*,,
    f9,민지^0^,,
    """
  expected = """
    Segment 1 of 1 (18.2 s)
      *I love Day6*야 고마워  [아이러브데이식스]
      @J-Hope아 고마워  [제이홉]
      ✧˖°J-Hope°˖✧아 고마워  [제이홉]
      *X-Men3*야 고마워  [엑스맨쓰리]
      *K팝Star*야 고마워  [케이팝스타]
      :D 소라야 고마워  [소라]
      ^o^소라야 고마워  [소라]

    Names needing a pronunciation: 2
      f8: *U*  [no reading for *u]
      f9: 민지^0^  [no reading for ^0]

    """
  more_words = "J-Hope,제이홉\nX-Men3,엑스맨쓰리\nU,유\n{silent_words}"
  book = "nickname,reading,id\n'I love Day6,아이러브데이식스,\n'K팝Star,케이팝스타,\n"
  expect_result(Inputs { fans, templates: calling, more_words, book }, printed(expected))
}

test "a typed heart doesn't join a number across another decoration" with scenarios {
  expected = """
    Segment 1 of 1 (7.4 s)
      <3♡2NE1♡<3으로 결정  [투애니원]
      <3~2NE1~<3으로 결정  [투애니원]
      민지<3♡7로 결정  [민지 칠]

    Names needing a pronunciation: 1
      f4: 민지<3.7  [no reading for 3.7]

    """
  inputs = Inputs {
    fans: "f1,<3♡2NE1♡<3,,\nf2,<3~2NE1~<3,,\nf3,민지<3♡7,,\nf4,민지<3.7,,\n",
    templates: ",\{name:으로/로} 결정\n",
    more_words: "2NE1,투애니원\n",
  }

  expect_result(inputs, printed(expected))
}

test "a particle in one form is refused behind a typed heart or a silent word" with scenarios {
  (template, slot) = each(
    (`{name}<3아 고마워`, `{name:아/야}`),
    (`{name}</3이 왔다`, `{name:이/가}`),
    (`{name}ෆ아 고마워`, `{name:아/야}`),
    (`{name}♡ෆ아 고마워`, `{name:아/야}`),
    (`{name}~야호!`, `{name:아/야}`),
    (`"{name},이제 시작"`, `{name:이/가}`),
  )
  accepted = ",\{name}<3 아주 고마워\n,\{name}ෆ 아주 고마워\n,\{name}님ෆ 고마워\n"
  expect_result(
    Inputs { fans: "f1,소라,,\n", templates: "{accepted},{template}\n", more_words: silent_words },
    refusal(
      "templates.csv: line 5: a particle after the name needs both forms, as in {slot}, "
        + "and an ordinary word needs a space before it"
    ),
  )
}

// Each silent word has a decoration at its end, since it would join the next one to make another
// word.
table Between  | text: Str  | is_unspoken: Bool {
  heart        | "♡"        | true
  typed        | "<3"       | true
  broken       | "</33"     | true
  keycap       | "1️⃣"       | true
  letter_emoji | "ℹ️"       | true
  underscore   | "_"        | true
  invisible    | "\u{200b}" | true
  silent       | "ෆ~"       | true
  bracketed    | "(ෆ)"      | true
  dotted       | "ㅠ.ㅠ♡"   | true
  face         | ":D!"      | true
  crying       | "T_T♡"     | true
  space        | " "        | false
  filler       | "\u{3164}" | false
  listed       | "Luna♡"    | false
  unlisted     | "ෆෆ♡"      | false
  number       | "7♡"       | false
  hangul       | "님"       | false
}

test "a particle in one form is refused just when no space or sound parts it from the name" (
  pieces: [Between?; 4],
) with scenarios {
  between = pieces.filter_map(piece => piece)
  text = between.map(piece => "{piece.text}").join("")
  inputs = Inputs {
    fans: "f1,소라,,\n",
    templates: ",\{name}{text}아 고마워\n",
    more_words: "{silent_words}ㅠ.ㅠ,-\nT_T,-\n",
  }

  with_inputs(inputs, () => {
    expect run_command(files).exit_code
      == if between.all(piece => piece.is_unspoken) { 1 } else { 0 }
  })
}

test "a letter emoji or a keycap inside a name or a word makes it another" with scenarios {
  fans = """
    f1,B🅰️T,,
    f2,B🅾️T,,
    f3,루나1️⃣호Fan,,
    f4,루나2️⃣호Fan,,
    f5,C🅰️T,,
    f6,C🅾️T,,
    f7,C#T,,
    f8,B🅰️T1️⃣,,
    """
  book = "nickname,reading,id\n'B🅰️T,배트,\n'B🅾️T,봇,\n'루나1️⃣호Fan,루나일호팬,\n"
  expected = """
    Segment 1 of 1 (11.2 s)
      B🅰️T야 고마워  [배트]
      B🅾️T아 고마워  [봇]
      루나1️⃣호Fan아 고마워  [루나일호팬]
      C🅰️T아 고마워  [캣]
      B🅰️T1️⃣야 고마워  [배트]

    Names needing a pronunciation: 3
      f4: 루나2️⃣호Fan  [no reading for fan]
      f6: C🅾️T  [no reading for c🅾️t]
      f7: C#T  [no reading for c#t]

    """
  with_inputs(Inputs { fans, templates: calling, more_words: "C🅰️T,캣\n", book }, () => {
    expect run_command(adding_queries) == added(3, expected)
    expect read_file("names.csv") == "{book}'루나2️⃣호Fan,,\n'C🅾️T,,\n'C#T,,\n"
  })
}

test "a row that was cleared is skipped in every file, and the book keeps it" with scenarios {
  expected = """
    Segment 1 of 1 (6.8 s)
      소라야 고마워
      Luna야 고마워  [루나]
      민지7아 고마워  [민지 칠]

    Names needing a pronunciation: 0

    """
  book = "nickname,reading,id\n,,\n , ,\n "
  inputs = Inputs {
    fans: "f1,소라,,\n,,,\nf2,Luna,,\n , ,,\nf3,민지7,,\n,,,\n",
    templates: ",\n{calling},\n",
    more_words: ",\n",
    book,
  }

  with_inputs(inputs, () => {
    write_file("digits.csv", "written,reading\n,\n7,칠\n")
    expect run_command(files) == printed(expected)

    write_file("fans.csv", "id,nickname\nf1,Zxq\nf2, \n")
    expect run_command(adding_queries).exit_code == 0
    expect read_file("names.csv") == "{book}\n'Zxq,,\n' ,,\n"

    write_file("fans.csv", "id,nickname,note\n,,\n{each(",소라,", ",,단골")}\n")
    expect run_command(files) == refusal("fans.csv: line 3: the fan has no id")
  })
}
