// These tests run the real main, and the real Python, on a simulated machine.
import server/scenarios { CommandResult, run_command, write_file }

const example: [(Str, [u8])] = embed "../example/"
const files = "fans.csv --templates templates.csv --digits digits.csv --words words.csv"

fn with_example(scene: fn()) { scenarios.run(main, autostart: false, files: example, scene) }

test "the example is filled, packed and queried" with scenarios {
  expected = """
    Segment 1 of 2 (13.8 s)
      민준♡아, 오늘도 와 줘서 고마워!
      ★하늘★이랑 함께라서 행복했어!
      Luna가 보내 준 선물 잘 받았어!  [루나]
      민지7이 보내 준 선물 잘 받았어!  [민지 칠]

    Segment 2 of 2 (11.0 s)
      별빛2000🩷이랑 함께라서 행복했어!  [별빛 이천]
      오늘의 새 멤버는 Dark_Angel로 결정!  [다크 엔젤]
      Ke$ha가 보내 준 선물 잘 받았어!  [케샤]

    Names needing a pronunciation: 3
      f05: xXShadowXx  [no reading for xxshadowxx]
      f08: ♡♡♡  [only decorations]
      f10: 토끼ㅠㅠ  [no reading for ㅠㅠ]

    """
  with_example(() => {
    expect run_command("{files} --segment-seconds 15") == CommandResult { stdout: expected }
  })
}

test "an empty list makes an empty script" with scenarios {
  with_example(() => {
    write_file("fans.csv", "id,nickname\n")
    expect run_command(files) == CommandResult { stdout: "Names needing a pronunciation: 0\n" }
  })
}

test "a line that's a millisecond too long is marked" with scenarios {
  with_example(() => {
    write_file("fans.csv", "id,nickname\n1,별\n")
    write_file("templates.csv", "template\n\{name:아/야}\n")
    paced = "{files} --segment-seconds 1 --syllable-ms 400 --pause-ms"
    expect run_command("{paced} 200").stdout.starts_with("Segment 1 of 1 (1.0 s)\n")
    expect run_command("{paced} 201").stdout.starts_with("Segment 1 of 1 (1.1 s, over the limit)\n")
  })
}

fn refusal(message: Str) -> CommandResult {
  CommandResult { exit_code: 1, stderr: "thanks: {message}\n" }
}

test "a mistake in a file is reported with its place, and no script is printed" with scenarios {
  with_example(() => {
    write_file("fans.csv", "id,nickname\n1,민지\n1,하늘\n")
    expect run_command(files)
      == refusal("fans.csv: line 3: fan 1 is on line 2 with different details")

    write_file("fans.csv", "id,nickname\n1,민,지\n")
    expect run_command(files)
      == refusal("fans.csv: a row has a different number of cells than the header, on line 2")

    write_file("words.csv", concat(["written,reading\nga,", [0xb0, 0xa1]]))  // This is 가 in CP949.
    expect run_command(files) == refusal("words.csv: it isn't UTF-8 text")

    expect run_command(files.replace("digits.csv", "lost.csv"))
      == refusal("lost.csv: no such file or folder")
  })
}

test "a time that's out of range is refused" with scenarios {
  option = each("--segment-seconds 0", "--syllable-ms 0", "--pause-ms -1")
  with_example(() => expect run_command("{files} {option}").exit_code == 2)
}

// The model builds each nickname from pieces whose particle is written out here by hand.
table End | text: Str | particle: Str? | note: Str {
  vowel   | "민지"    | "로"           | ""
  rieul   | "하늘"    | "로"           | ""
  cluster | "통닭"    | "으로"         | ""
  word    | "MOON"    | "으로"         | "문"
  digit   | "7"       | "로"           | "칠"
  round   | "200"     | "으로"         | "이백"
  foreign | "moons"   | none           | "no reading for moons"
  jamo    | "ㅠㅠ"    | none           | "no reading for ㅠㅠ"
  nothing | ""        | none           | "only decorations"
}

table Decoration | text: Str {
  heart          | "♡"
  emoji          | "👍🏽"
  keycap         | "2️⃣"
  space          | " "
  quote          | "\""
  comma          | ","
  invisible      | "\u{200b}"
}

data Nickname { opening: Decoration?, end: End, closing: List<Decoration> }

test "matches a simple model" (nicknames: List<Nickname>) with scenarios {
  var list = "id,nickname\n", lines = List<Text>(), queries = List<Text>()
  for id, parts in nicknames {
    end = parts.end
    nickname =
      "{parts.opening?.text else ""}{end.text}{parts.closing.map(each => "{each.text}").join("")}"
    list.add("{id},\"{nickname.replace("\"", "\"\"")}\"\n")
    note = if end.note.is_empty() { "" } else { "  [{end.note}]" }
    if end.particle is some(particle) {
      lines.push("  {nickname}{particle} 결정{note}")
    } else {
      queries.push("  {id}: {nickname}{note}")
    }
  }

  with_example(() => {
    write_file("fans.csv", list)
    write_file("templates.csv", "template\n\{name:으로/로} 결정\n")
    printed = run_command("{files} --segment-seconds 5").stdout.lines().map(line => "{line}")
    expect printed.filter(line => not (line.is_empty() or line.starts_with("Segment ")))
      == lines + ["Names needing a pronunciation: {queries.size}"] + queries
  })
}
