// Runs the command on fans who are listed more than once.
import server/scenarios
import /src/main { Inputs, expect_result, printed, refusal }

const two_kinds = """
  gift,\{name:이/가} 준 선물!
  gift,"\{name:아/야}, 선물 고마워!"
  member,새 멤버는 \{name:으로/로} 결정!
  member,\{name:을/를} 환영해!
  """

test "a fan with two kinds is thanked once, for the first" with scenarios {
  fans = """
    f1,민준,gift,
    f2,하늘,member,
    f1,민준,member,
    f3,소라,member,
    f4,Zxq,gift,
    f2,하늘,gift,
    f4,Zxq,member,
    f5,민지,gift,
    """
  expected = """
    Segment 1 of 1 (9.4 s)
      민준이 준 선물!
      새 멤버는 하늘로 결정!
      소라를 환영해!
      민지가 준 선물!

    Names needing a pronunciation: 1
      f4: Zxq  [no reading for zxq]

    """
  expect_result(Inputs { fans, templates: two_kinds }, printed(expected))
}

test "a fan's place, kind and reading may each come from another row" with scenarios {
  fans = "f1,Zxq,,\nf2,민준,gift,\nf1,Zxq,gift,\nf1,Zxq,member,지큐\nf2,민준,,\n"
  expected = """
    Segment 1 of 1 (4.8 s)
      Zxq가 준 선물!  [지큐]
      민준아, 선물 고마워!

    Names needing a pronunciation: 0

    """
  expect_result(Inputs { fans, templates: two_kinds }, printed(expected))
}

test "a fan's second row can't have a mistyped kind or another nickname" with scenarios {
  (second_row, message) = each(
    ("f1,민준,membr,", `there's no template for the kind "membr"`),
    ("f1,민지,member,", "fan f1 is on line 2 with different details"),
  )
  expect_result(
    Inputs { fans: "f1,민준,gift,\n{second_row}\n", templates: two_kinds },
    refusal("fans.csv: line 3: {message}"),
  )
}
