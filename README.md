# thanks

This command writes the script from which a Korean virtual performer thanks their fans. The particle after a
name depends on the name's final sound, as in 민준**아** and 소라**야**, and a nickname's digits, foreign words and
decorations make that easy to get wrong. The command fills the performer's templates with each nickname and
its particle, and prints the lines in timed segments. Then it lists the names that need a pronunciation.

## Running it
Building needs Stet, Python 3.11 or later and a C compiler. From the project's top folder, run:

```sh
stet build
tmp/main example/fans.csv --templates example/templates.csv \
  --digits example/digits.csv --words example/words.csv --segment-seconds 15
```

The second command prints this script:

```text
Segment 1 of 2 (13.8 s)
  민준♡아, 오늘도 와 줘서 고마워!
  ★하늘★이랑 함께라서 행복했어!
  Luna가 보내 준 선물 잘 받았어!  [루나]
  민지7이 보내 준 선물 잘 받았어!  [민지 칠]

Segment 2 of 2 (11.0 s)
  별빛2000🩷이랑 함께라서 행복했어!  [별빛 이천]
  오늘의 새 멤버는 Dark_Angel로 결정!  [다크 엔젤]
  Ke$ha가 보내 준 선물 잘 받았어!  [케샤]

Names needing a pronunciation: 3
  f05: xXShadowXx  [no reading for xxshadowxx]
  f08: ♡♡♡  [only decorations]
  f10: 토끼ㅠㅠ  [no reading for ㅠㅠ]
```

The particle follows the whole nickname, decorations included. The brackets after a line are its cue, which
gives the reading that the particle was chosen for. A name whose final sound is unknown gets a query in place
of a line, which names any word or number that's missing. To answer it, add that to its table, answer the name
in the book, or give that fan a `reading`, and run the command again.

A line takes `--syllable-ms` (200) for each syllable, and then `--pause-ms` (1000). A segment takes at
most `--segment-seconds` (60), and ends only when the next line wouldn't fit. Its header gives its time,
rounded up. A line that's too long for any segment has one to itself, which is marked "over the limit".

The exit code is 0 even if there are queries, 1 for a file that's unreadable or has a mistake, 2 for a wrong
option, and 3 if the output couldn't be written or the book couldn't be saved.

If you move tmp/main, keep the folder main.foreign beside it, since that holds the Python that it calls.

## The files
Each file is a UTF-8 CSV with a header, whose names may be in any case. Other columns are ignored. A row
below the header is skipped if all of its cells are empty or just spaces.

| File | Columns |
|-|-|
| Fans | `id` and `nickname`. Optionally a `kind`, and a `reading` of the whole name in Hangul, which outranks the tables |
| Templates | `template`, and optionally `kind`. Fans of a kind take its templates in turn |
| Digits | `written`, which is a number, and its `reading` in Hangul |
| Words | `written`, which is one foreign word, and its `reading` in Hangul, or `-` if the word is silent |
| The book of names | `nickname`, its `reading` in Hangul, which is blank until it's answered, and optionally an `id` |

Rows with one `id` are one fan, who is thanked once, for the first `kind` that their rows name.

A template has one `{name}`, or one name with a particle, as in `{name:이/가}`. The particles are 이/가,
은/는, 을/를, 과/와, 이랑/랑, 아/야, 이여/여, 으로/로, 이나/나, 이라/라, 이에요/예요, 이야/야, 이었/였 and
the familiar `이/`. Longer ones build on these, as in `{name:이라/라}고` and `{name:이/}란`.

A particle that's typed in one form is a mistake, as in `{name}아`. So it is behind any mix of decorations and
silent words with no space, as in `{name}<3아`. **An ordinary word that begins like a particle needs a space
before it,** since the two can't be told apart. So `{name},이제 시작` and `{name}~야호!` are refused, and
`{name}, 이제 시작` and `{name}~ 야호!` are accepted.

NOTES.md says how words and numbers are looked up, and what counts as a decoration.

## Silent words
A reading of just `-` in the words table marks a word that performers don't say. It's printed as it was
typed, but takes no time, in a name or in a template. The particle fits the last word that's spoken, and the
name gets a cue that leaves the silent one out. So with the row `ෆ,-`:

```text
  민준ෆ아 고마워  [민준]
  별ෆ빛아 고마워  [별 빛]
```

The word is looked up whole, so an entry for ㅋㅋ covers neither ㅋㅋㅋ nor Lunaㅋㅋ. A fan's own `reading` and
the book still come first. A name of silent words alone has no final sound, so it's queried as "only
decorations".

## The book of names
`--names FILE` gives a book that keeps the readings of whole names between streams. A row for xXShadowXx
also matches ★XXSHADOWXX♡, but one for ♡♡♡ matches only those very characters. A row with an `id` matches
only that fan, while they have that name. A fan's own `reading` comes first, then a row with their id, then
a row with none, and then the tables.

If no row answers the whole name, the book answers it as it would without the silent words at either end. So
a row for Day6 answers `Day6 ෆ` too. A name of silent words alone is matched only whole.

**Give a row an `id` if a symbol at either end of its name is spoken.** Such a symbol is taken for a
decoration, so a row for C# also matches C.

With `--add-queries` too, each queried name that the book lacks is added at its end, and a missing book is
created. Standard error says how many rows were added. For the example, the new book is:

```text
nickname,reading,id
'xXShadowXx,,
'♡♡♡,,
'토끼ㅠㅠ,,
```

Fill in the readings with a spreadsheet, and save it as UTF-8 CSV. The apostrophe keeps the spreadsheet
from taking a name for a formula or a date, and is dropped when the book is read. If the book can't be
saved, it stays as it was and no script is printed.

Runs on one machine take turns at the book, and need to be allowed to write in its folder. Runs on
different machines that share a folder may not take turns. Nor does a spreadsheet, so saving a copy that
was opened before a run drops that run's rows, until their names are next queried.

## Limits
### Names that can be misread
These names go in the script with no query, and can get the wrong particle. **A fan's `reading` corrects
a misread name.**

| Name | How it's read |
|-|-|
| Day6 | A word that the words table lacks ends as its final number does, so this ends in 육, and not in 식스. Listing it there corrects it too |
| C# | Most symbols are skipped, even one that's spoken, so this ends as C does if the words table lists C |
| 김민* | The mask is skipped too, so this ends as 김민 does, whatever syllable it hides |
| x3, 민준S2, Luna0_0 | A face that isn't recognized is read as any other word or number, so these end in 삼, 이 and 공 |
| 소라^ 0 ^, 소라100 $ | A space hides a face or an amount, so these end in 공 and 백 |
| 민준º | Unicode calls º a letter, so this ends as o does if the words table lists o |

A frame can look like a face. The symbols that open a name are a frame if a Latin letter comes next, and
more than decorations follows that letter, as in `*I love Day6*` and `@J-Hope`. The exceptions are `:` or `;`
directly before the letter, and the same symbol directly on both its sides. So `:D 소라`, `^o^소라`, `*U*` and
`소라:D` keep their faces. **That rule can be wrong either way.** The faces of `=D 소라` and `:-D 소라` are read
as the letter D, and the frames of `*I*love*Day6*`, `*3 Day6*` and `*Я Day6*` are taken for faces, so those
names need their own rows in the book.

### Entries that don't match
- The words table lists a face as its query spells it. So the entry for `소라^0^` is `^0`, and `^0^` is refused.
- `ෆ♡Day6` is one word, and the `^ㅎ` of `소라^^ㅎ` is a face, so marking ෆ or ㅎ as silent doesn't cover them.
- Unicode calls the marks `ˎˊ` letters, so `민준ˎˊ` is queried until the words table lists them.
- A spreadsheet that saves a book's id 007 as 7 cuts that row off from its fan.
- One fan's two readings clash even if they differ only by a space, which stops the run.

### Mistakes that get no warning
- A misspelled optional column, such as `readings`, is ignored.
- The templates `{name}에요`, `{name} 가` and `{name:이/}을` are printed as typed, whatever the name's final sound.
- A right-to-left override (U+202E) in a nickname is printed as it was submitted, and can make the rest of
  its line show backwards. A `reading` doesn't remove it.

## What's proved
These rules are proved for every run that finishes. The proofs start from the files' contents as they were
parsed, and take Python's word for what's a letter, a digit or a decoration. So the names under Limits can
still be misread.

- **Each fan appears once.** Every id in the list gets exactly one line or one query in the output, with its
  nickname as submitted, and nobody else gets any. It's a line exactly when the name's final sound is known.
- **A final sound is never guessed.** It comes from the fan's own reading, the book's, or the name's last word
  that isn't silent. That word has to be Hangul, be in the words table, or end in a number that the digits
  table can read.
- **The particle takes its form for that sound,** and the cue ends in the same sound. A name goes without a cue
  only if its own last syllable has it.
- **Decorations at a name's end never change its final sound.** Those around it never change its reading from
  the book, unless it has nothing else.
- **The book's rows are tried in the order given above,** and an unanswered row hides no answer.
- **Adding queries only adds to the end of the book's text.** Nothing is saved without `--add-queries`, and no
  other file ever is.
- **A segment fits its limit unless it's a single line,** at the pace that the options give. A line is timed
  for its name, its particle and its template's words. A silent word takes no time, and a name with one gets
  a cue. How long a performer really takes is an estimate.
- **Once the options are read, the exit code is 0 only if the whole output was written.**

The fans' order, their kinds, their turns at the templates and how full a segment gets are each proved only
for the one step that decides them.

One rule is checked as the program runs. If Python and a character's code point ever disagreed on whether
it's a Hangul syllable, or how it ends, the program would stop without printing a script.

## What's only tested
- **Telling decorations, frames, hearts, faces and amounts from words** is only tested. So for the text that a
  fan types, nothing proves that decorations change nothing, or that no spoken word is skipped. The tests try
  every Hangul syllable and emoji, the letters of every script, and some 500 faces.
- **Reading the files** is only tested. That includes the tables' `-`, blank rows, a fan's typed kind and
  reading, the refusal of a particle in one form, accepting valid files, and the line given for a mistake.
  Nothing checks that the agency's readings are right.
- **Matching and saving the book** is only tested. That includes which names count as the same, finding the
  silent words at their ends, which rows are added, and that the extended text is what's saved. Simulations
  try two runs at once, and a kill, a power cut or a failing disk at each file operation.
- **The rest of the output** is only tested. That includes the particles' spellings, a cue before its last
  syllable, where a name's earlier words begin and end, and that the proved steps are joined up correctly.
  The whole output is compared with a simple model's on generated lists, and the command is run on 40,000 fans.

To check all of this, run `stet prove --thorough` and then `stet test --thorough --scripts`.
