import ./samples
import ./templates

fn script_for(rows: Str) -> Script {
  choices = templates.parse("template\n\{name:으로/로} 10번 결정!\n", [])
  fill(fans.parse("id,nickname,reading\n{rows}", choices), samples.tables())
}

test "each fan gets a line or a query" {
  script = script_for("a,민준♡,\nb,Zxq,\nc,ＬＵＮＡ7,\nd,♡♡,\ne,민지,\n")
  expect script.lines.map(line => line.text)
    == ["민준♡으로 10번 결정!", "ＬＵＮＡ7로 10번 결정!", "민지로 10번 결정!"]
  expect script.lines.map(line => line.cue) == [none, "루나 칠", none]
  expect script.lines.map(line => line.syllables) == [8, 8, 7]
  expect script.queries.map(query => query.fan.id) == ["b", "d"]
  expect script.queries.map(query => query.unlisted) == ["zxq", none]
}

test "a fan's own reading answers a query, and outranks the tables" {
  script = script_for("a,♡♡,사랑\nb,민지7,민지 세븐\n")
  expect script.lines.map(line => line.text) == ["♡♡으로 10번 결정!", "민지7으로 10번 결정!"]
  expect script.lines.map(line => line.cue) == ["사랑", "민지세븐"]
  expect script.queries.is_empty()
}

test "a line is timed for the words on both sides of the name, and for the particle that's used" {
  choices = templates.parse("template\n오늘은 Luna \{name:이랑/랑} Zxq 2000♡\n", [])
  listed = fans.parse("id,nickname,reading\na,민지,\nb,하늘,\nc,7,행운의 칠\n", choices)
  expect fill(listed, samples.tables()).lines.map(line => line.syllables)
    == [5 + 2 + 1 + 5, 5 + 2 + 2 + 5, 5 + 4 + 2 + 5]
}
