data Pair { left: Text, right: Text }
Pair is csv.Csv

// `cells` is none if the row should be skipped.
table Sample | text: Str             | cells: (Str, Str)? {
  full       | "a,b,"                | ("a", "b")
  half       | " ,b,"                | (" ", "b")
  note       | ",,note"              | ("", "")
  commas     | "\"\n,,\n \n\",,"     | ("\n,,\n \n", "")
  nothing    | ""                    | none
  cleared    | ",,"                  | none
  spaces     | " ,\t,\u{3000}\u{a0}" | none
  quoted     | "\"\",\" \",\"\""     | none
  broken     | ",\" \n\","           | none
  short      | " "                   | none
  long       | ",,,, ,"              | none
}

test "blank rows are skipped, and the others keep their cells and their lines" (
  samples: List<Sample>,
  line_ending: csv.LineEnding,
) {
  var text = "\u{feff}left,right,note", expected = List<(Int, Pair)>()
  for sample in samples {
    text.add(line_ending.text())
    if sample.cells is some((left, right)) {
      expected.push((text.count("\n") + 1, Pair { left, right }))
    }

    text.add(sample.text)
  }

  expect rows<Pair>(text) == expected

  // Of two later mistakes, the first is reported.
  next_line = text.count("\n") + 2
  for (row, kind) in [("a,b", csv.ErrorKind.wrong_cell_count), ("a\"b,,", :bare_quote)] {
    var found: csv.ParseError? = none
    _ = rows<Pair>("{text}\n{row}\n\"") catch csv.ParseError(e) { found = e }
    expect found == csv.ParseError { line: next_line, kind }
  }
}

expect rows<Pair>(",\nleft,right\n") fails Mistake { line: 1, .. }
