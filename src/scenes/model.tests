// Compares the command's whole output, and the book that it saves, with a simple model's. The model
// builds each nickname and line from pieces whose sound and length are written out here by hand. It
// calls none of the program's code.
import csv
import server/scenarios { read_file, run_command, write_file }
import /src/main { added, adding_queries, files, printed, with_example }

type Sound = vowel | rieul | consonant

// `note` is what's printed in brackets, and `sound` is none if the name has to be queried.
table End | text: Str  | sound: Sound? | syllables: Int | note: Str {
  vowel   | "민지"     | :vowel        | 2              | ""
  rieul   | "하늘"     | :rieul        | 2              | ""
  cluster | "통닭"     | :consonant    | 2              | ""
  word    | "MOON"     | :consonant    | 1              | "문"
  digit   | "7"        | :rieul        | 1              | "칠"
  round   | "200"      | :consonant    | 2              | "이백"
  digits  | "별0412"   | :vowel        | 5              | "별 공사일이"
  listed  | "1004"     | :vowel        | 2              | "천사"
  stem    | "Zxq-3"    | :consonant    | 4              | "zxq 삼"
  mixed   | "Luna 별"  | :rieul        | 3              | "루나 별"
  foreign | "moons"    | none          | 0              | "no reading for moons"
  jamo    | "ㅠㅠ"     | none          | 0              | "no reading for ㅠㅠ"
  huge    | "별200000" | none          | 0              | "no reading for 200000"
  nothing | ""         | none          | 0              | "only decorations"
}

table Decoration | text: Str {
  heart          | "♡"
  emoji          | "👍🏽"
  keycap         | "2️⃣"
  space          | " "
  tab            | "\t"
  filler         | "\u{3164}"
  quote          | "\""
  comma          | ","
  invisible      | "\u{200b}"
}

table OwnReading | text: Str   | sound: Sound | syllables: Int | note: Str {
  vowel          | "케샤"      | :vowel       | 2              | "케샤"
  rieul          | "행운의 칠" | :rieul       | 4              | "행운의칠"
  consonant      | "짱"        | :consonant   | 1              | "짱"
}

table Kind | text: Str {
  blank    | ""
  viewer   | "viewer"
  gift     | "gift"
}

// `syllables` counts the words in `before` and `after`, in which Luna is 루나 and 7 is 칠.
table Phrase | kind: Kind | before: Str | slot: Str | forms: [Str; 3] | after: Str
    | syllables: Int {
  decided  | :viewer | ""        | `{name:으로/로}` | ["로", "로", "으로"]   | " 결정"   | 2
  sent     | :gift   | ""        | `{name:이/가}`   | ["가", "이", "이"]     | " 준 7개" | 3
  together | :viewer | "Luna도 " | `{name:랑/이랑}` | ["랑", "이랑", "이랑"] | " 가자♡"  | 5
  polite   | :viewer | ""        | `{name}`         | ["", "", ""]           | "님 안녕" | 3
  familiar | :gift   | "우리 "   | `{name:이/}`     | ["", "이", "이"]       | " 최고"   | 4
  called   | :blank  | ""        | `{name:아/야}`   | ["야", "아", "아"]     | " 안녕"   | 2
  loved    | :blank  | ""        | `{name:을/를}`   | ["를", "을", "을"]     | " 사랑해" | 3
}

table SilentWord | text: Str {
  heart          | "ෆ"
  cross          | "xX"
  face           | "x3"
}

data Nickname {
  opening: Decoration?,
  silent_before: List<SilentWord> = [],
  end: End,
  silent_after: List<SilentWord> = [],
  closing: List<Decoration>,
}

fn Nickname.words(self) -> Text {
  before = @silent_before.map(word => "{word.text} ").join("")
  after = @silent_after.map(word => " {word.text}").join("")
  "{before}{@end.text}{after}".trim()
}

// With a silent word, even a Hangul name has a cue.
fn Nickname.note(self) -> Str {
  if @end.note.is_empty() and @words() != @end.text { @end.text } else { @end.note }
}

fn Nickname.text(self) -> Text {
  "{@opening?.text else ""}{@words()}{@closing.map(each => "{each.text}").join("")}"
}

// A fan has a first row, and perhaps others. `place` puts each anywhere in the list.
data Mention { place: u8, kind: Kind, gives_reading: Bool, pads_cells: Bool }

data Person { nickname: Nickname, reading: OwnReading, first: Mention, repeats: List<Mention> }

// Returns the rows of the list, as the fan's id and how they're mentioned.
fn mentions_of(people: [Person]) -> List<(Int, Mention)> {
  var rows = List<(Int, Mention)>()
  for id, person in people {
    rows.push((id, person.first))
    for repeat in person.repeats { rows.push((id, repeat)) }
  }

  rows.sorted_by(row => row.1.place)
}

fn fans_file(people: [Person]) -> Text {
  var text = "id,nickname,kind,reading\n"
  for (id, mention) in mentions_of(people) {
    person = people[id]
    pad = if mention.pads_cells { " " } else { "" }
    nickname = person.nickname.text().replace("\"", "\"\"")
    reading = if mention.gives_reading { person.reading.text } else { "" }
    text.add("{pad}{id},\"{nickname}\",{mention.kind.text}{pad},{pad}{reading}\n")
  }

  text
}

fn templates_file() -> Text {
  rows = Phrase.all.map(phrase => "{phrase.kind.text},{phrase.before}{phrase.slot}{phrase.after}\n")
  "kind,template\n{rows.join("")}"
}

fn write_model_files(people: [Person]) {
  spoken = read_file("words.csv") else panic("the example has a words table")
  write_file("words.csv", spoken + SilentWord.all.map(word => "{word.text},-\n").join(""))
  write_file("fans.csv", fans_file(people))
  write_file("templates.csv", templates_file())
}

// The book compares all of a nickname's words, silent or not.
fn Nickname.matches(self, other: Nickname) -> Bool {
  @words() == other.words() and (not @words().is_empty() or @text() == other.text())
}

data BookRow { nickname: Nickname, reading: OwnReading?, id: u8? }

fn BookRow.is_for(self, nickname: Nickname, id: Int?) -> Bool {
  @nickname.matches(nickname) and @id.map(own => Int(own)) == id
}

fn book_reading(rows: [BookRow], nickname: Nickname, id: Int?) -> OwnReading? {
  rows.first_where(row => row.is_for(nickname, id) and row.reading is not none)?.reading
}

fn book_cells(rows: [BookRow]) -> List<List<Text>> {
  var cells: List<List<Text>> = [["nickname", "reading", "id"]]
  for row in rows {
    id = row.id.map(own => "{own}") else ""
    cells.push(["'{row.nickname.text()}", row.reading?.text else "", id])
  }

  cells
}

fn reading_of(people: [Person], id: Int, rows: [BookRow]) -> OwnReading? {
  person = people[id]
  if person.first.gives_reading or person.repeats.any(each => each.gives_reading) {
    return person.reading
  }

  whole = book_reading(rows, person.nickname, id) else book_reading(rows, person.nickname, none)
  if whole is not none or person.nickname.end is :nothing { return whole }

  bare = Nickname { ..person.nickname, silent_before: [], silent_after: [] }
  book_reading(rows, bare, id) else book_reading(rows, bare, none)
}

data ModelLine { printed: Text, syllables: Int }

fn lines_and_queries(people: [Person], rows: [BookRow]) -> (List<ModelLine>, List<Text>) {
  mentions = mentions_of(people)
  var ids = List<Int>(), lines = List<ModelLine>(), queries = List<Text>()
  for (id, _) in mentions { ids.push_unique(id) }
  kinds = ids.map(
    id => mentions.first_where(row => row.0 == id and row.1.kind != :blank)?.1.kind else Kind.blank
  )
  for at, id in ids {
    person = people[id]
    nickname = person.nickname.text()
    (end, reading) = (person.nickname.end, reading_of(people, id, rows))
    sound: Sound? = reading?.sound else end.sound
    (name_syllables, note) = if reading is some(own) {
      (own.syllables, own.note)
    } else {
      (end.syllables, person.nickname.note())
    }

    brackets = if note.is_empty() { "" } else { "  [{note}]" }

    if sound is some(known) {
      phrases = Phrase.all.filter(phrase => phrase.kind == kinds[at])
      phrase = phrases[kinds[..at].count(kind => kind == kinds[at]) % phrases.size]
      particle = phrase.forms[Int(known)]
      lines.push(ModelLine {
        printed: "  {phrase.before}{nickname}{particle}{phrase.after}{brackets}\n",
        syllables: name_syllables + particle.char_count() + phrase.syllables,
      })
    } else {
      queries.push("  {id}: {nickname}{brackets}\n")
    }
  }

  (lines, queries)
}

// The round paces often fill a segment exactly, and the slow one has lines that fit in none.
table Timing | seconds: Int | syllable_ms: Int | pause_ms: Int {
  usual      | 5            | 200              | 1000
  round      | 2            | 100              | 0
  odd        | 4            | 137              | 251
  slow       | 3            | 400              | 200
}

fn Timing.ms(self, lines: [ModelLine]) -> Int {
  lines.sum(line => line.syllables) * @syllable_ms + lines.size * @pause_ms
}

fn expected_report(people: [Person], timing: Timing, rows: [BookRow] = []) -> Text {
  (lines, queries) = lines_and_queries(people, rows)
  var groups = List<[ModelLine]>(), rest = lines[..]
  while not rest.is_empty() {
    var size = rest.size
    while size > 1 and timing.ms(rest[..size]) > timing.seconds * 1000 { size -= 1 }
    groups.push(rest[..size])
    rest = rest[size..]
  }

  var text = ""
  for at, group in groups {
    tenths = (timing.ms(group) + 99) / 100
    warning = if tenths > timing.seconds * 10 { ", over the limit" } else { "" }
    text.add("Segment {at + 1} of {groups.size} ({(F64(tenths) / 10.0).to_fixed(1)} s{warning})\n")
    text.add("{group.map(line => line.printed).join("")}\n")
  }

  "{text}Names needing a pronunciation: {queries.size}\n{queries.join("")}"
}

fn expect_model(people: [Person], timing: Timing) {
  pace = "--syllable-ms {timing.syllable_ms} --pause-ms {timing.pause_ms}"
  with_example(() => {
    write_model_files(people)
    expect run_command("{files} --segment-seconds {timing.seconds} {pace}")
      == printed(expected_report(people, timing))
  })
}

test "matches a simple model" (people: List<Person>, timing: Timing) with scenarios {
  expect_model(people, timing)
}

// Generated lists are short, so this one has every combination.
test "matches the model for every kind of name, listed twice" with scenarios {
  timing = each(Timing.all)
  var people = List<Person>()
  for end in End.all {
    for decoration in Decoration.all {
      at = people.size
      people.push(Person {
        nickname: Nickname { opening: none, end, closing: [decoration] },
        reading: OwnReading.all[at % 3],
        first: Mention {
          place: u8(at),
          kind: Kind.all[at % 5 % 3],
          gives_reading: at % 8 == 0,
          pads_cells: false,
        },
        repeats: [
          Mention {
            place: u8(at * 7 % 100),
            kind: Kind.all[at / 5 % 3],
            gives_reading: at % 8 == 4,
            pads_cells: true,
          },
        ],
      })
    }
  }

  expect_model(people, timing)
}

test "matches the model for every kind of name, with silent words on either side" with scenarios {
  sides: List<List<SilentWord>> = [[], [:heart], [:cross, :face]]
  var people = List<Person>()
  for end in End.all {
    for silent_before in sides {
      for silent_after in sides {
        people.push(Person {
          nickname: Nickname { opening: none, silent_before, end, silent_after, closing: [:heart] },
          reading: :vowel,
          first: Mention { place: 0, kind: :viewer, gives_reading: false, pads_cells: false },
          repeats: [],
        })
      }
    }
  }

  expect_model(people, :odd)
}

fn with_added_rows(people: [Person], take rows: List<BookRow>) -> List<BookRow> {
  for (id, _) in mentions_of(people) {
    nickname = people[id].nickname
    is_queried = nickname.end.sound is none and reading_of(people, id, rows) is none
    has_row = rows.any(row => row.is_for(nickname, id) or row.is_for(nickname, none))
    if is_queried and not has_row and not nickname.text().is_empty() {
      rows.push(BookRow { nickname, reading: none, id: none })
    }
  }

  rows
}

// Returns the line of the first row that contradicts an earlier one.
fn first_contradiction(rows: [BookRow]) -> Int? {
  for at, row in rows {
    earlier = book_reading(rows[..at], row.nickname, row.id.map(own => Int(own)))
    if row.reading is not none and earlier is not none and earlier != row.reading { return at + 2 }
  }

  none
}

// A generated row would seldom match anyone, so `like` and the id are made to pick from the fans.
test "matches the model with a book" (people: List<Person>, drafts: List<(BookRow, u8?)>)
    with scenarios {
  var rows = List<BookRow>(), text = ""
  for (draft, like) in drafts {
    var row = copy draft
    if like is some(pick) and not people.is_empty() {
      picked = people[pick % people.size].nickname
      row.nickname = Nickname {
        ..draft.nickname,
        silent_before: if pick % 5 < 2 { [] } else { picked.silent_before },
        end: picked.end,
        silent_after: if pick % 7 < 3 { [] } else { picked.silent_after },
      }

      row.id = row.id.map(id => u8(id % people.size))
    }

    rows.push(row)
  }

  for cells in book_cells(rows) { csv.add_exact_row(edit text, cells, ',') }
  with_example(() => {
    write_model_files(people)
    write_file("names.csv", text)
    ran = run_command("{adding_queries} --segment-seconds {Timing.usual.seconds}")
    saved = read_file("names.csv") else panic("the book was written above")
    if first_contradiction(rows) is some(line) {
      expect ran.stderr.starts_with("thanks: names.csv: line {line}: ")
      expect ran.exit_code == 1 and ran.stdout == "" and saved == text
    } else {
      extended = with_added_rows(people, rows)
      expect ran == added(extended.size - rows.size, expected_report(people, :usual, rows))
      expect saved.starts_with(text) and csv.rows(saved, ',') == book_cells(extended)
    }
  })
}
