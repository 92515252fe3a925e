// Runs the command on templates with particles.
import server/scenarios { run_command }
import /src/fixed_particles { message_for }
import /src/main { Inputs, expect_result, files, printed, refusal, silent_words, with_inputs }

test "fans take the templates in turn, even one who's queried" with scenarios {
  fans = """
    f1,하늘,,
    f2,민준,,
    f3,Zxq,,
    f4,소라,,
    f5,소라,,
    f6,소라,,
    f7,하늘,,
    f8,민준,,
    """
  templates = """
    ,\{name:와/과} 함께
    ,\{name:이/}가 왔네
    ,\{name:이에요/예요}
    ,\{name:은/는} 최고
    """
  expected = """
    Segment 1 of 1 (14.2 s)
      하늘과 함께
      민준이가 왔네
      소라는 최고
      소라와 함께
      소라가 왔네
      하늘이에요
      민준은 최고

    Names needing a pronunciation: 1
      f3: Zxq  [no reading for zxq]

    """
  expect_result(Inputs { fans, templates }, printed(expected))
}

test "a particle in one form is refused behind a typed heart or a silent word" with scenarios {
  (template, slot) = each(
    (`{name}<3아 고마워`, `{name:아/야}`),
    (`{name}</3이 왔다`, `{name:이/가}`),
    (`{name}ෆ아 고마워`, `{name:아/야}`),
    (`{name}♡ෆ아 고마워`, `{name:아/야}`),
    (`{name}~야호!`, `{name:아/야}`),
    (`"{name},이제 시작"`, `{name:이/가}`),
  )
  accepted = ",\{name}<3 아주 고마워\n,\{name}ෆ 아주 고마워\n,\{name}님ෆ 고마워\n"
  expect_result(
    Inputs { fans: "f1,소라,,\n", templates: "{accepted},{template}\n", more_words: silent_words },
    refusal("templates.csv: line 5: {message_for(slot)}"),
  )
}

// Each silent word has a decoration at its end, since it would join the next one to make another
// word.
table Between  | text: Str  | is_unspoken: Bool {
  heart        | "♡"        | true
  typed        | "<3"       | true
  broken       | "</33"     | true
  keycap       | "1️⃣"       | true
  letter_emoji | "ℹ️"       | true
  underscore   | "_"        | true
  invisible    | "\u{200b}" | true
  silent       | "ෆ~"       | true
  bracketed    | "(ෆ)"      | true
  dotted       | "ㅠ.ㅠ♡"   | true
  face         | ":D!"      | true
  crying       | "T_T♡"     | true
  space        | " "        | false
  filler       | "\u{3164}" | false
  listed       | "Luna♡"    | false
  unlisted     | "ෆෆ♡"      | false
  number       | "7♡"       | false
  hangul       | "님"       | false
}

test "a particle in one form is refused just when no space or sound parts it from the name" (
  pieces: [Between?; 4],
) with scenarios {
  between = pieces.filter_map(piece => piece)
  text = between.map(piece => "{piece.text}").join("")
  inputs = Inputs {
    fans: "f1,소라,,\n",
    templates: ",\{name}{text}아 고마워\n",
    more_words: "{silent_words}ㅠ.ㅠ,-\nT_T,-\n",
  }

  with_inputs(inputs, () => {
    expect run_command(files).exit_code
      == if between.all(piece => piece.is_unspoken) { 1 } else { 0 }
  })
}
