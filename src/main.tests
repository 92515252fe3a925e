// These tests run the real main, and the real Python, on a simulated machine. This file has the
// helpers and the tests of the command as a whole, and scenes/ has a file for each subject.
import server/scenarios { CommandResult, read_file, run_command, write_file }

const example: [(Str, [u8])] = embed "../example/"
pub const files = "fans.csv --templates templates.csv --digits digits.csv --words words.csv"
pub const reading_book = "{files} --names names.csv"
pub const adding_queries = "{reading_book} --add-queries"

pub fn with_example(scene: fn()) { scenarios.run(main, autostart: false, files: example, scene) }

const praising = ",\{name:이/가} 최고!\n"
pub const calling = ",\{name:아/야} 고마워\n"
pub const silent_words = "ෆ,-\nㅋㅋ,-\nㅠㅠ, - \nxx,-\n:D,-\n^o,-\n"

// All but the book are rows, which go below the headers that with_inputs writes.
pub data Inputs {
  fans: Text,
  templates: Text = praising,
  more_words: Text = "",
  book: Text? = none,  // This is the whole file, or none if it's missing.
}

const digit_rows = "0,공\n1,일\n2,이\n3,삼\n4,사\n6,육\n7,칠\n100,백\n1000,천\n1004,천사\n"

pub fn with_inputs(inputs: Inputs, scene: fn()) {
  scenarios.run(main, autostart: false, () => {
    write_file("fans.csv", "id,nickname,kind,reading\n{inputs.fans}")
    write_file("templates.csv", "kind,template\n{inputs.templates}")
    write_file("digits.csv", "written,reading\n{digit_rows}")
    write_file("words.csv", "written,reading\nLuna,루나\nMoon,문\n{inputs.more_words}")
    if inputs.book is some(text) { write_file("names.csv", text) }
    scene()
  })
}

// Runs the command once, with the book if there is one.
pub fn expect_result(inputs: Inputs, expected: CommandResult) {
  command = if inputs.book is none { files } else { reading_book }
  with_inputs(inputs, () => expect run_command(command) == expected)
}

pub fn printed(stdout: Str) -> CommandResult { CommandResult { stdout } }

pub fn refusal(message: Str) -> CommandResult {
  CommandResult { exit_code: 1, stderr: "thanks: {message}\n" }
}

pub fn added(rows: Int, stdout: Str) -> CommandResult {
  CommandResult { stdout, stderr: "thanks: rows added to the book: {rows}\n" }
}

test "the example is filled, packed and queried" with scenarios {
  expected = """
    Segment 1 of 2 (13.8 s)
      민준♡아, 오늘도 와 줘서 고마워!
      ★하늘★이랑 함께라서 행복했어!
      Luna가 보내 준 선물 잘 받았어!  [루나]
      민지7이 보내 준 선물 잘 받았어!  [민지 칠]

    Segment 2 of 2 (11.0 s)
      별빛2000🩷이랑 함께라서 행복했어!  [별빛 이천]
      오늘의 새 멤버는 Dark_Angel로 결정!  [다크 엔젤]
      Ke$ha가 보내 준 선물 잘 받았어!  [케샤]

    Names needing a pronunciation: 3
      f05: xXShadowXx  [no reading for xxshadowxx]
      f08: ♡♡♡  [only decorations]
      f10: 토끼ㅠㅠ  [no reading for ㅠㅠ]

    """
  with_example(() => {
    expect run_command("{files} --segment-seconds 15") == printed(expected)
  })
}

test "an empty list makes an empty script" with scenarios {
  with_example(() => {
    write_file("fans.csv", "id,nickname\n")
    expect run_command(files) == printed("Names needing a pronunciation: 0\n")
  })
}

test "a segment may be exactly full, and a line that's too long has its own" with scenarios {
  fans = """
    f1,별,,
    f2,해,,
    f3,우리집강아지는복슬강아지,,
    f4,소라,,
    """
  expected = """
    Segment 1 of 3 (3.0 s)
      별아 안녕
      해야 안녕

    Segment 2 of 3 (4.3 s, over the limit)
      우리집강아지는복슬강아지야 안녕

    Segment 3 of 3 (1.8 s)
      소라야 안녕

    Names needing a pronunciation: 0

    """
  with_inputs(Inputs { fans, templates: ",\{name:아/야} 안녕\n" }, () => {
    expect run_command("{files} --segment-seconds 3 --syllable-ms 250 --pause-ms 500")
      == printed(expected)
  })
}

test "a line that's a millisecond too long is marked" with scenarios {
  with_example(() => {
    write_file("fans.csv", "id,nickname\n1,별\n")
    write_file("templates.csv", "template\n\{name:아/야}\n")
    paced = "{files} --segment-seconds 1 --syllable-ms 400 --pause-ms"
    expect run_command("{paced} 200").stdout.starts_with("Segment 1 of 1 (1.0 s)\n")
    expect run_command("{paced} 201").stdout.starts_with("Segment 1 of 1 (1.1 s, over the limit)\n")
  })
}

test "a mistake in a file is reported with its place, and no script is printed" with scenarios {
  with_example(() => {
    write_file("fans.csv", "id,nickname\n1,민지\n1,하늘\n")
    expect run_command(files)
      == refusal("fans.csv: line 3: fan 1 is on line 2 with different details")

    write_file("fans.csv", "id,nickname\n1,민,지\n")
    expect run_command(files)
      == refusal("fans.csv: a row has a different number of cells than the header, on line 2")

    write_file("words.csv", concat(["written,reading\nga,", [0xb0, 0xa1]]))  // This is 가 in CP949.
    expect run_command(files) == refusal("words.csv: it isn't UTF-8 text")

    expect run_command(files.replace("digits.csv", "lost.csv"))
      == refusal("lost.csv: no such file or folder")
  })
}

test "a time that's out of range is refused" with scenarios {
  option = each("--segment-seconds 0", "--syllable-ms 0", "--pause-ms -1")
  with_example(() => expect run_command("{files} {option}").exit_code == 2)
}

test "a row that was cleared is skipped in every file, and the book keeps it" with scenarios {
  expected = """
    Segment 1 of 1 (6.8 s)
      소라야 고마워
      Luna야 고마워  [루나]
      민지7아 고마워  [민지 칠]

    Names needing a pronunciation: 0

    """
  book = "nickname,reading,id\n,,\n , ,\n "
  inputs = Inputs {
    fans: "f1,소라,,\n,,,\nf2,Luna,,\n , ,,\nf3,민지7,,\n,,,\n",
    templates: ",\n{calling},\n",
    more_words: ",\n",
    book,
  }

  with_inputs(inputs, () => {
    write_file("digits.csv", "written,reading\n,\n7,칠\n")
    expect run_command(files) == printed(expected)

    write_file("fans.csv", "id,nickname\nf1,Zxq\nf2, \n")
    expect run_command(adding_queries).exit_code == 0
    expect read_file("names.csv") == "{book}\n'Zxq,,\n' ,,\n"

    write_file("fans.csv", "id,nickname,note\n,,\n{each(",소라,", ",,단골")}\n")
    expect run_command(files) == refusal("fans.csv: line 3: the fan has no id")
  })
}
