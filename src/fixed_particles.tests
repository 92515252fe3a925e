import ./sheets { Mistake }
import ./templates { Template, filled }

const message_start = "a particle after the name needs both forms, as in "
const message_end = ", and an ordinary word needs a space before it"

pub fn message_for(slot: Str) -> Text { "{message_start}{slot}{message_end}" }

// Returns the slot that's suggested, if the template is refused for a fixed particle.
fn advice(template: Str) -> Text? {
  _ = Template.parse(template, 3, []) catch e {
    expect e.line == 3
    return copy try (try e.message.strip_prefix(message_start)).strip_suffix(message_end)
  }

  none
}

test "a particle in one form is refused" {
  expect advice(each(`{name}이 왔다`, `{name}이(가) 왔다`, `'{name}'가 왔다`)) == `{name:이/가}`
}

test "a particle in one form is refused behind an emoji or an invisible character, or typed as jamo" {
  after = each("♡가", "❤️가", "1️⃣가", "\u{200b}가", "\u{1100}\u{1161}")
  expect advice("\{name}{after} 왔다") == `{name:이/가}`
}

test "a particle in one form is refused if it drops its 이, or has brackets" {
  (typed, example) = each(
    (`{name}란 이름`, `{name:이/}란`),
    (`{name}다!`, `{name:이/}다`),
    (`{name}(으)로 결정`, `{name:으로/로}`),
    (`{name}이랑 가자`, `{name:이랑/랑}`),
  )

  expect advice(typed) == example
}

expect advice("\{name}다{each("\u{3164}", "\u{2800}")}고마워") == `{name:이/}다`

// What Korean puts after 민준 and after 민지, from its grammar and not from the table of particles.
const alternations = """
  이/가 은/는 을/를 과/와 아/야 으로/로 이랑/랑 이나/나 이여/여 이라/라 이에요/예요 이었/였
  이고/고 이며/며 이면/면 이란/란 이든/든 이든지/든지 이든가/든가 이시여/시여 이다/다 이지/지 이죠/죠
  이니까/니까 이잖아/잖아 이구나/구나 이네요/네요 이래/래 이랍니다/랍니다 이세요/세요
  """

test "every particle in one form is refused, with advice that's right for both kinds of name" {
  for pair in alternations.words() {
    (long, some(short)) = pair.cut('/') else panic("a pair has a slash")
    bracketed = if long.strip_suffix(short) is some(extra) {
      "({extra}){short}"
    } else {
      "{long}({short})"
    }

    for form in [long, short, bracketed] {
      for (between, after) in [("", ""), ("", " 왔어"), ("'", "!"), ("♡", "~")] {
        slot = advice("\{name}{between}{form}{after}") else `{name}`
        expect filled(slot, "민준", :consonant) == "민준{long}"
        expect filled(slot, "민지", :vowel) == "민지{short}"
      }
    }
  }
}

test "a word hides a particle only if it isn't silent" {
  template = "\{name}{each("ㅋ", "^^ㅋ", "ㅋ:D", "ㅋ<3ㅋ", "%ㅋ")}아 고마워"
  expect Template.parse(template, 3, ["ㅋ", ":d"]) fails Mistake { line: 3, .. }
  expect Template.parse(template, 3, ["ㅋㅋ", ":d"]).particle is none
}

test "a word that's the same after every name is accepted" {
  word = each(
    "님",
    "씨",
    "도",
    "의",
    "에게",
    "한테",
    "입니다",
    "네 집",
    "고객님",
    "다운",
    "지기",
    " 다 왔어",
  )
  expect filled("\{name}{word}", "민준", :consonant) == "민준{word}"
}
