// Runs the command with --add-queries, which saves the book.
import file_details
import server/scenarios {
  CommandResult, check_all_or_nothing, check_concurrent, main_host, read_file, run_command,
  write_file,
}
import /src/main {
  Inputs, added, adding_queries, calling, files, printed, reading_book, silent_words, with_inputs,
}

test "a missing book is created with the queries, and a second run adds nothing" with scenarios {
  fans = """
    f1,Zxq♡,,
    f2,민준,,
    f3,ZXQ,,
    f4,=Qwz=,,
    f5,1-2,,
    f6,"Kim, ""J""\",,
    f7,♡♡♡,,
    f8,,,
    """
  expected = """
    Segment 1 of 1 (2.0 s)
      민준이 최고!

    Names needing a pronunciation: 7
      f1: Zxq♡  [no reading for zxq]
      f3: ZXQ  [no reading for zxq]
      f4: =Qwz=  [no reading for qwz]
      f5: 1-2  [no reading for 1-2]
      f6: Kim, "J"  [no reading for j]
      f7: ♡♡♡  [only decorations]
      f8:   [only decorations]

    """
  created = """
    \u{feff}nickname,reading,id
    'Zxq♡,,
    '=Qwz=,,
    '1-2,,
    "'Kim, ""J""\",,
    '♡♡♡,,

    """
  with_inputs(Inputs { fans }, () => {
    expect run_command(adding_queries) == added(5, expected)
    expect read_file("names.csv") == created
    expect run_command(reading_book) == printed(expected)
    expect run_command(adding_queries) == added(0, expected)
    expect read_file("names.csv") == created
  })
}

test "a missing book is created even if there are no queries" with scenarios {
  with_inputs(Inputs { fans: "f1,민준,,\n" }, () => {
    expect run_command(adding_queries) == added(0, run_command(files).stdout)
    expect read_file("names.csv") == "\u{feff}nickname,reading,id\n"
  })
}

test "a book that a spreadsheet saved is read, and added to in its own form" with scenarios {
  fans = """
    f1,ZXQ,,
    f2,♡♡♡,,
    f3,'♡',,
    f4,1-2,,
    f5,Qwz,,
    """
  expected = """
    Segment 1 of 1 (8.0 s)
      ZXQ가 최고!  [지큐]
      ♡♡♡가 최고!  [하트]
      '♡'이 최고!  [사랑]
      1-2가 최고!  [원투]

    Names needing a pronunciation: 1
      f5: Qwz  [no reading for qwz]

    """
  book = "\u{feff}Reading,note,Nickname\r\n지큐,\"단골, 3월부터\",'Zxq♡\r\n"
    + "하트,,'♡♡♡\r\n사랑,,''♡'\r\n,,\r\n원투,,'1-2"
  with_inputs(Inputs { fans, book }, () => {
    expect run_command(adding_queries) == added(1, expected)
    expect read_file("names.csv") == "{book}\r\n,,'Qwz\r\n"
  })
}

test "a name gets one added row, whatever its frame" with scenarios {
  expected = """
    Names needing a pronunciation: 3
      f1: J-Hope  [no reading for j-hope]
      f2: *J-Hope*  [no reading for j-hope]
      f3: @J-Hope  [no reading for j-hope]

    """
  with_inputs(Inputs { fans: "f1,J-Hope,,\nf2,*J-Hope*,,\nf3,@J-Hope,,\n" }, () => {
    expect run_command(adding_queries) == added(1, expected)
    expect read_file("names.csv") == "\u{feff}nickname,reading,id\n'J-Hope,,\n"
  })
}

test "a name of silent words alone is queried, until the book answers it" with scenarios {
  queried = """
    Names needing a pronunciation: 2
      f1: ෆ  [only decorations]
      f2: Zxq ෆ  [no reading for zxq]

    """
  answered = """
    Segment 1 of 1 (4.4 s)
      ෆ야 고마워  [하트]
      Zxq ෆ야 고마워  [지큐]

    Names needing a pronunciation: 0

    """
  fans = "f1,ෆ,,\nf2,Zxq ෆ,,\n"
  with_inputs(Inputs { fans, templates: calling, more_words: silent_words }, () => {
    expect run_command(adding_queries) == added(2, queried)
    expect read_file("names.csv") == "\u{feff}nickname,reading,id\n'ෆ,,\n'Zxq ෆ,,\n"

    write_file("names.csv", "nickname,reading,id\n'ෆ,하트,\n'Zxq ෆ,지큐,\n")
    expect run_command(adding_queries) == added(0, answered)
  })
}

test "--add-queries needs --names" with scenarios {
  with_inputs(Inputs { fans: "f1,Zxq,,\n" }, () => {
    refused = run_command("{files} --add-queries")
    expect refused.exit_code == 2 and refused.stdout == ""
    expect refused.stderr.contains("--add-queries needs --names")
  })
}

test "a mistake in any file leaves the book untouched, or uncreated" with scenarios {
  book: Text? = each(none, "nickname,reading\n")
  (file, text) = each(
    ("fans.csv", "id,nickname\n1,Zxq\n1,Qwz\n"),
    ("templates.csv", "template\n고마워\n"),
    ("digits.csv", "written,reading\n7,seven\n"),
    ("words.csv", "written,reading\n7,칠\n"),
    ("names.csv", "nickname,reading\nQwz,qwz\n"),
    ("names.csv", ""),
  )
  with_inputs(Inputs { fans: "f1,Zxq,,\n", book }, () => {
    write_file(file, text)
    (before, refused) = (read_file("names.csv"), run_command(adding_queries))
    expect refused.exit_code == 1 and refused.stdout == ""
    expect refused.stderr.starts_with("thanks: {file}: line ")
    expect read_file("names.csv") == before
  })
}

test "a book that can't be saved stays as it was, and no script is printed" with scenarios {
  book: Text? = each(none, "nickname,reading\nQwz,큐\n")
  with_inputs(Inputs { fans: "f1,Zxq,,\n", book }, () => {
    main_host().edit_disk((edit disk) => disk.free_bytes = 0)
    expect run_command(adding_queries)
      == CommandResult { exit_code: 3, stderr: "thanks: can't save names.csv: the disk is full\n" }
    expect read_file("names.csv") == book
  })
}

test "a read-only book is refused only if it needs a row" with scenarios {
  (book, exit_code) = each(("nickname,reading\nZxq,\n", 0), ("nickname,reading\nQwz,\n", 3))
  with_inputs(Inputs { fans: "f1,Zxq,,\n", book }, () => {
    main_host().edit_disk((edit disk) => {
      with Fs, Disk, FileInfo, FileControl = edit disk {
        file_details.chmod(each("names.csv", "."), 0o555)
      }
    })

    expect run_command(adding_queries).exit_code == exit_code
    expect read_file("names.csv") == book
  })
}

test "two runs at once neither lose nor double a row" with scenarios {
  set_time_limit(120s)
  book: Text? = each(none, "nickname,reading\nQwz,큐")
  with_inputs(Inputs { fans: "f1,Zxq,,\nf2,Jean,,\n", book }, () => {
    write_file("others.csv", "id,nickname\ng1,ZXQ♡\ng2,♡♡\n")
    check_concurrent(adding_queries, adding_queries.replace("fans.csv", "others.csv"))
  })
}

test "whatever fails, the book is the old one or has all of its new rows" with scenarios {
  set_time_limit(120s)
  book: Text? = each(none, "nickname,reading\nQwz,큐")
  with_inputs(
    Inputs { fans: "f1,Zxq,,\nf2,Jean,,\n", book },
    () => check_all_or_nothing(adding_queries),
  )
}
