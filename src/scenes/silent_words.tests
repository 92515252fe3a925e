// Runs the command with words that the words table marks as silent.
import server/scenarios { run_command, write_file }
import /src/main {
  Inputs, calling, expect_result, files, printed, reading_book, refusal, silent_words, with_inputs,
}

test "a silent word is printed, and the particle fits what comes before it" with scenarios {
  fans = """
    f1,민준ෆ,,
    f2,소라ෆ,,
    f3,★하늘ㅋㅋ★,,
    f4,토끼ㅠㅠ♡,,
    f5,민준,,
    """
  expected = """
    Segment 1 of 1 (10.8 s)
      민준ෆ아 고마워  [민준]
      소라ෆ야 고마워  [소라]
      ★하늘ㅋㅋ★로 결정  [하늘]
      토끼ㅠㅠ♡야 고마워  [토끼]
      민준아 고마워

    Names needing a pronunciation: 0

    """
  templates = "{calling}{calling},\{name:으로/로} 결정\n"
  expect_result(Inputs { fans, templates, more_words: silent_words }, printed(expected))
}

test "a silent word anywhere in a name is left out of its cue" with scenarios {
  fans = """
    f1,ෆ소라,,
    f2,별ෆ빛,,
    f3,Luna ㅋㅋ ෆ,,
    f4,민지7 ㅋㅋ,,
    f5,민지ෆ7,,
    f6,xX_Luna_Xx,,
    """
  expected = """
    Segment 1 of 1 (12.4 s)
      ෆ소라가 최고  [소라]
      별ෆ빛이 최고  [별 빛]
      Luna ㅋㅋ ෆ가 최고  [루나]
      민지7 ㅋㅋ이 최고  [민지 칠]
      민지ෆ7이 최고  [민지 칠]
      xX_Luna_Xx가 최고  [루나]

    Names needing a pronunciation: 0

    """
  templates = ",\{name:이/가} 최고\n"
  expect_result(Inputs { fans, templates, more_words: silent_words }, printed(expected))
}

test "a silent word is looked up whole" with scenarios {
  fans = """
    f1,민준ㅋㅋ,,
    f2,민준ㅋㅋㅋ,,
    f3,Lunaㅋㅋ,,
    """
  expected = """
    Segment 1 of 1 (2.2 s)
      민준ㅋㅋ아 고마워  [민준]

    Names needing a pronunciation: 2
      f2: 민준ㅋㅋㅋ  [no reading for ㅋㅋㅋ]
      f3: Lunaㅋㅋ  [no reading for lunaㅋㅋ]

    """
  expect_result(Inputs { fans, templates: calling, more_words: silent_words }, printed(expected))
}

test "a silent word in a template takes no time, and gives no cue" with scenarios {
  fans = """
    f1,민준,,
    f2,소라,,
    f3,하늘ㅋㅋ,,
    """
  expected = """
    Segment 1 of 2 (4.4 s)
      민준아 고마워 ㅋㅋ
      소라야 고마워 ㅋㅋ

    Segment 2 of 2 (2.2 s)
      하늘ㅋㅋ아 고마워 ㅋㅋ  [하늘]

    Names needing a pronunciation: 0

    """
  templates = ",\{name:아/야} 고마워 ㅋㅋ\n"
  with_inputs(Inputs { fans, templates, more_words: silent_words }, () => {
    expect run_command("{files} --segment-seconds 5") == printed(expected)
  })
}

test "a reading of - is refused in any other file, or beside a spoken one" with scenarios {
  not_hangul = "line 2: a reading must be whole Hangul syllables"
  both_ways = "written,reading\n{silent_words}ㅋㅋ,크크\n"
  (file, text, message) = each(
    ("words.csv", both_ways, `line 8: "ㅋㅋ" already has a different reading`),
    ("digits.csv", "written,reading\n7,-\n", not_hangul),
    ("names.csv", "nickname,reading,id\nZxq,-,\n", not_hangul),
    ("fans.csv", "id,nickname,reading\nf1,민준ෆ,-\n", not_hangul),
  )
  with_inputs(Inputs { fans: "f1,민준ෆ,,\n", more_words: silent_words }, () => {
    write_file(file, text)
    command = if file == "names.csv" { reading_book } else { files }
    expect run_command(command) == refusal("{file}: {message}")
  })
}
