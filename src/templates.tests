pub fn filled(template: Str, nickname: Str, ending: Ending) -> Text {
  Template.parse(template, 1, []).fill(nickname, ending)
}

expect filled(`{name:아/야}, 고마워!`, "민준♡", :consonant) == "민준♡아, 고마워!"
expect filled(`오늘은 {name:와/과} 함께`, "민지", :vowel) == "오늘은 민지와 함께"
expect filled(`{name:이/}가 왔네`, "하늘", :rieul) == "하늘이가 왔네"
expect filled(`{name}님이 왔어요`, "민지", :vowel) == "민지님이 왔어요"
expect filled(`{name} 이리 와`, "민지", :vowel) == "민지 이리 와"

test "a nickname that looks like a template is left alone" {
  expect filled(`{name:은/는} 최고`, `{name:이/가}민지`, :vowel) == `{name:이/가}민지는 최고`
}

test "a template names its fan exactly once" {
  expect Template.parse(
    each("", "고마워", `{name} {name}`, `{name`, `}name{`, `{이름}`, `{name}{이/가}`),
    3,
    [],
  ) fails Mistake { line: 3, message: `a template needs exactly one {name} or {name:이/가}` }
}

expect Template.parse(`{name:이/를}`, 3, []) fails Mistake {
  line: 3,
  message: "there's no particle 이/를",
}

expect Template.parse("\{name}{each("\n", "\t")}고마워", 3, []) fails Mistake { line: 3, .. }

test "templates are grouped by kind" {
  by_kind = parse("kind,template\n,\{name} 하나\ngift,\{name} 둘\n,\{name} 셋\n", [])
  expect by_kind.map((kind, choices) => "{kind}:{choices.map(choice => choice.after).join("")}")
    == [": 하나 셋", "gift: 둘"]
  expect parse("template\n\{name}\n", []).keys() == [""]
}
