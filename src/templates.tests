fn filled(template: Str, nickname: Str, ending: Ending) -> Text {
  Template.parse(template, 1).fill(nickname, ending)
}

expect filled(`{name:아/야}, 고마워!`, "민준♡", :consonant) == "민준♡아, 고마워!"
expect filled(`오늘은 {name:와/과} 함께`, "민지", :vowel) == "오늘은 민지와 함께"
expect filled(`{name:이/}가 왔네`, "하늘", :rieul) == "하늘이가 왔네"
expect filled(`{name}님이 왔어요`, "민지", :vowel) == "민지님이 왔어요"
expect filled(`{name} 이리 와`, "민지", :vowel) == "민지 이리 와"

test "a nickname that looks like a template is left alone" {
  expect filled(`{name:은/는} 최고`, `{name:이/가}민지`, :vowel) == `{name:이/가}민지는 최고`
}

test "a template names its fan exactly once" {
  expect Template.parse(
    each("", "고마워", `{name} {name}`, `{name`, `}name{`, `{이름}`, `{name}{이/가}`),
    3,
  ) fails Mistake { line: 3, message: `a template needs exactly one {name} or {name:이/가}` }
}

test "a particle in one form is refused" {
  expect Template.parse(
    each(`{name}이 왔다`, `{name}이(가) 왔다`, `'{name}'가 왔다`),
    3,
  ) fails Mistake {
    line: 3,
    message: `a particle after the name needs both forms, as in {name:이/가}, and an ordinary word needs a space before it`,
  }
}

test "a particle in one form is refused behind an emoji or an invisible character, or typed as jamo" {
  after = each("♡가", "❤️가", "1️⃣가", "\u{200b}가", "\u{1100}\u{1161}")
  expect Template.parse("\{name}{after} 왔다", 3) fails Mistake {
    line: 3,
    message: `a particle after the name needs both forms, as in {name:이/가}, and an ordinary word needs a space before it`,
  }
}

test "a particle in one form is refused if it drops its 이, or has brackets" {
  (typed, example) = each(
    (`{name}란 이름`, `{name:이/}란`),
    (`{name}다!`, `{name:이/}다`),
    (`{name}(으)로 결정`, `{name:으로/로}`),
    (`{name}이랑 가자`, `{name:이랑/랑}`),
  )

  expect Template.parse(typed, 3) fails Mistake { line: 3, .. }
  expect advice(typed) == example
}

expect Template.parse("\{name}다{each("\u{3164}", "\u{2800}")}고마워", 3) fails Mistake {
  line: 3,
  message: `a particle after the name needs both forms, as in {name:이/}다, and an ordinary word needs a space before it`,
}

// What Korean puts after 민준 and after 민지, from its grammar and not from the table of particles.
const alternations = """
  이/가 은/는 을/를 과/와 아/야 으로/로 이랑/랑 이나/나 이여/여 이라/라 이에요/예요 이었/였
  이고/고 이며/며 이면/면 이란/란 이든/든 이든지/든지 이든가/든가 이시여/시여 이다/다 이지/지 이죠/죠
  이니까/니까 이잖아/잖아 이구나/구나 이네요/네요 이래/래 이랍니다/랍니다 이세요/세요
  """

// Returns the slot that the refusal suggests.
fn advice(template: Str) -> Text? {
  _ = Template.parse(template, 1) catch e {
    rest = try e.message.cut_text("as in ").1
    return copy try rest.strip_suffix(", and an ordinary word needs a space before it")
  }

  none
}

test "every particle in one form is refused, with advice that's right for both kinds of name" {
  for pair in alternations.words() {
    (long, some(short)) = pair.cut('/') else panic("a pair has a slash")
    bracketed = if long.strip_suffix(short) is some(extra) {
      "({extra}){short}"
    } else {
      "{long}({short})"
    }

    for form in [long, short, bracketed] {
      for (between, after) in [("", ""), ("", " 왔어"), ("'", "!"), ("♡", "~")] {
        slot = advice("\{name}{between}{form}{after}") else `{name}`
        expect filled(slot, "민준", :consonant) == "민준{long}"
        expect filled(slot, "민지", :vowel) == "민지{short}"
      }
    }
  }
}

test "a word hides a particle only if it isn't silent" {
  template = "\{name}{each("ㅋ", "^^ㅋ", "ㅋ:D", "ㅋ<3ㅋ", "%ㅋ")}아 고마워"
  expect Template.parse(template, 3, ["ㅋ", ":d"]) fails Mistake { line: 3, .. }
  expect Template.parse(template, 3, ["ㅋㅋ", ":d"]).particle is none
}

test "a word that's the same after every name is accepted" {
  word = each(
    "님",
    "씨",
    "도",
    "의",
    "에게",
    "한테",
    "입니다",
    "네 집",
    "고객님",
    "다운",
    "지기",
    " 다 왔어",
  )
  expect filled("\{name}{word}", "민준", :consonant) == "민준{word}"
}

expect Template.parse(`{name:이/를}`, 3) fails Mistake {
  line: 3,
  message: "there's no particle 이/를",
}

expect Template.parse("\{name}{each("\n", "\t")}고마워", 3) fails Mistake { line: 3, .. }

test "templates are grouped by kind" {
  by_kind = parse("kind,template\n,\{name} 하나\ngift,\{name} 둘\n,\{name} 셋\n")
  expect by_kind.map((kind, choices) => "{kind}:{choices.map(choice => choice.after).join("")}")
    == [": 하나 셋", "gift: 둘"]
  expect parse("template\n\{name}\n").keys() == [""]
}
