# thanks

Fills a performer's Korean thank-you script with fans' nicknames, choosing the particle that fits each
name's final sound. It prints the script in timed segments, and then the names that need a pronunciation.

## Running it
`stet build` writes tmp/main, and needs Python 3.11 or later and a C compiler. Keep the folder
main.foreign beside the program, since it holds the Python that decomposes Hangul.

    tmp/main example/fans.csv --templates example/templates.csv \
      --digits example/digits.csv --words example/words.csv --segment-seconds 15

```text
Segment 1 of 2 (13.8 s)
  민준♡아, 오늘도 와 줘서 고마워!
  ★하늘★이랑 함께라서 행복했어!
  Luna가 보내 준 선물 잘 받았어!  [루나]
  민지7이 보내 준 선물 잘 받았어!  [민지 칠]

Segment 2 of 2 (11.0 s)
  별빛2000🩷이랑 함께라서 행복했어!  [별빛 이천]
  오늘의 새 멤버는 Dark_Angel로 결정!  [다크 엔젤]
  Ke$ha가 보내 준 선물 잘 받았어!  [케샤]

Names needing a pronunciation: 3
  f05: xXShadowXx  [no reading for xxshadowxx]
  f08: ♡♡♡  [only decorations]
  f10: 토끼ㅠㅠ  [no reading for ㅠㅠ]
```

The particle follows the whole nickname, decorations included. The brackets after a line are its cue, which
gives the reading that the particle was chosen for. A name whose final sound is unknown gets a query in place
of a line. To answer one, add the word or number to its table, answer the name in the book, or give that fan
a `reading`, and run the command again.

A line takes `--syllable-ms` (200) for each syllable, and then `--pause-ms` (1000). A segment takes at
most `--segment-seconds` (60). A line that's too long for any segment has one to itself, which is marked
"over the limit".

The exit code is 0 even if there are queries, 1 for a file that's unreadable or has a mistake, 2 for a wrong
option, and 3 if the output couldn't be written or the book couldn't be saved.

## The files
Each is a UTF-8 CSV with a header, whose names may be in any case. Other columns are ignored. A row
below the header is skipped if all of its cells are empty or just spaces.

| File | Columns |
|-|-|
| Fans | `id` and `nickname`. Optionally a `kind`, and a `reading` of the whole name in Hangul, which outranks the tables |
| Templates | `template`, and optionally `kind`. Fans of a kind take its templates in turn |
| Digits | `written`, which is a number, and its `reading` in Hangul |
| Words | `written`, which is one foreign word, and its `reading` in Hangul, or `-` if the word is silent |
| Names | `nickname`, its `reading` in Hangul, which is blank until it's answered, and optionally an `id` |

Rows with one `id` are one fan, who is thanked once, for the first `kind` that their rows name.

A template has one `{name}`, or one name with a particle, as in `{name:이/가}`. The particles are 이/가,
은/는, 을/를, 과/와, 이랑/랑, 아/야, 이여/여, 으로/로, 이나/나, 이라/라, 이에요/예요, 이야/야, 이었/였 and
the familiar `이/`. Longer ones build on these, as in `{name:이라/라}고` and `{name:이/}란`.

A particle that's typed in one form is a mistake, as in `{name}아`. So it is behind any mix of decorations and
silent words with no space, as in `{name}<3아`. **An ordinary word that begins like a particle needs a space
before it,** since the two can't be told apart. So `{name},이제 시작` and `{name}~야호!` are refused, and
`{name}, 이제 시작` and `{name}~ 야호!` are accepted.

NOTES.md says how words and numbers are looked up, and what counts as a decoration.

## Silent words
A reading of just `-` in the words table marks a word that performers don't say. It's printed as it was
typed, but takes no time, in a name or in a template. The particle fits the last word that's spoken, and the
name gets a cue that leaves the silent one out. So with the row `ෆ,-`:

```text
  민준ෆ아 고마워  [민준]
  별ෆ빛아 고마워  [별 빛]
```

The word is looked up whole, so an entry for ㅋㅋ covers neither ㅋㅋㅋ nor Lunaㅋㅋ. A fan's own `reading` and
the book still come first. A name of silent words alone has no final sound, so it's queried as "only
decorations".

## The book of names
`--names FILE` gives a book that keeps the readings of whole names between streams. A row for xXShadowXx
also matches ★XXSHADOWXX♡, but one for ♡♡♡ matches only those very characters. A row with an `id` matches
only that fan, while they have that name. A fan's own `reading` comes first, then a row with their id, then
a row with none, and then the tables.

If no row answers the whole name, the book answers it as it would without the silent words at either end. So
a row for Day6 answers `Day6 ෆ` too. A name of silent words alone is matched only whole.

**Give a row an `id` if a symbol at either end of its name is spoken.** Such a symbol is taken for a
decoration, so a row for C# also matches C.

With `--add-queries` too, each queried name that the book lacks is added at its end, and a missing book is
created. Standard error says how many rows were added. For the example, the new book is:

```text
nickname,reading,id
'xXShadowXx,,
'♡♡♡,,
'토끼ㅠㅠ,,
```

Fill in the readings with a spreadsheet, and save it as UTF-8 CSV. The apostrophe keeps the spreadsheet
from taking a name for a formula or a date, and is dropped when the book is read. If the book can't be
saved, it stays as it was and no script is printed.

Runs on one machine take turns at the book, and need to be allowed to write in its folder. Runs on
different machines that share a folder may not take turns. Nor does a spreadsheet, so saving a copy that
was opened before a run drops that run's rows, until their names are next queried.

## Limits
### Names that can be misread
These names go in the script with no query, and can get the wrong particle. **A fan's `reading` corrects
a misread name.**

| Name | How it's read |
|-|-|
| Day6 | A word that the words table lacks ends as its final number does, so this ends in 육, and not in 식스. Listing it there corrects it too |
| C# | Most symbols are skipped, even one that's spoken, so this ends as C does if the words table lists C |
| 김민* | The mask is skipped too, so this ends as 김민 does, whatever syllable it hides |
| x3, 민준S2, Luna0_0 | A face that isn't recognized is read as any other word or number, so these end in 삼, 이 and 공 |
| 소라^ 0 ^, 소라100 $ | A space hides a face or an amount, so these end in 공 and 백 |
| 민준º | Unicode calls º a letter, so this ends as o does if the words table lists o |

A frame can look like a face. The symbols that open a name are a frame if a Latin letter comes next, and
more than decorations follows that letter, as in `*I love Day6*` and `@J-Hope`. The exceptions are `:` or `;`
directly before the letter, and the same symbol directly on both its sides. So `:D 소라`, `^o^소라`, `*U*` and
`소라:D` keep their faces. **That rule can be wrong either way.** The faces of `=D 소라` and `:-D 소라` are read
as the letter D, and the frames of `*I*love*Day6*`, `*3 Day6*` and `*Я Day6*` are taken for faces, so those
names need their own rows in the book.

### Entries that don't match
- The words table lists a face as its query spells it. So the entry for `소라^0^` is `^0`, and `^0^` is refused.
- `ෆ♡Day6` is one word, and the `^ㅎ` of `소라^^ㅎ` is a face, so marking ෆ or ㅎ as silent doesn't cover them.
- The marks `ˎˊ` are letters too, so `민준ˎˊ` is queried until the words table lists them.
- A spreadsheet that saves a book's id 007 as 7 cuts that row off from its fan.
- One fan's two readings clash even if they differ only by a space, which stops the run.

### Mistakes that get no warning
- A misspelled optional column, such as `readings`, is ignored.
- The templates `{name}에요`, `{name} 가` and `{name:이/}을` are printed as typed, whatever the name's final sound.
- A right-to-left override (U+202E) in a nickname is printed as it was submitted, and can make the rest of
  its line show backwards. A `reading` doesn't remove it.

## What's proved
These rules are proved for the runs that finish, with two gaps:

- The proofs take Python's word for what's a letter, a digit or a decoration. They also start from the
  fan list's rows, the tables, the templates and the book as those were read. So the names under Limits
  can still be misread.
- That each fan appears once is proved all the way from the rows to the printed text. The fans' order,
  their kinds, their turns at the templates and how full a segment gets are each proved for the one step
  that decides them. That those steps are joined up correctly is only tested.

The fans:

- **Each fan appears once.** Every id in the list gets exactly one line or one query, with its nickname
  as submitted, and nobody else gets any. It's a line exactly when the name's final sound is known. A query
  names the word or number that's missing, if there is one.
- Fans keep the order of their first rows, and each has the first kind that their rows name. A fan has
  their own reading exactly when one of their rows gives one.
- Rows are merged into fans unless one has no id, gives its id a second nickname or reading, or has a line
  break or a control character in its id or nickname. A nickname may have a tab.
- Fans of a kind take its templates in turn, and a list is refused if any row names a kind that has none.

The book:

- A fan without their own reading takes that of the row with their name and id, or else of the row with
  their name and no id. Failing both, the same goes for their name without the silent words at its ends.
  The book changes nothing else about the fans. Finding those silent words, and which names count as the
  same, is only tested.
- An unanswered row hides no answer, and two rows clash only if they give one name and id different
  readings.
- Decorations around a name never change its reading from the book, unless it has nothing else.
- The book is saved only for `--add-queries`, once the script has been filled, and no other file is saved.
- **Adding queries only adds to the end of the book.** That's proved of the new text. That this text is
  what's saved is only tested.

Particles and cues:

- A line is the template with the nickname copied in exactly, followed by the particle's form for the
  final sound.
- **A final sound is never guessed.** It comes from the fan's own reading or the book's, or else from the
  name's last word that isn't silent. That word has to be Hangul, be in the words table, or end in a
  number that the digits table can read.
- A number is queried only if the digits table lacks an entry that it needs, or if punctuation joins it to
  other digits. NOTES.md says which entries it needs.
- Decorations at the end of a name never change its final sound, or whether that's known.
- A cue's last syllable has the sound that the particle was chosen for. In a line with no cue, the name's
  own last syllable has it.
- **A silent word takes no time,** and a name that has one gets a cue. That the whole cue leaves it out is
  only tested.

Timing and output:

- A line's syllables are those of its name, its particle and its template's words. A word counts as its
  reading does, or one for each letter if no table has it, and no Hangul is left out.
- At the pace that the options give, a segment fits its limit unless it's a single line, and it only
  ends when the next line wouldn't fit. How long a performer really takes is an estimate.
- The output has each line and query once and in order. A header gives its segment's time, rounded up,
  and says "over the limit" exactly when it is. Once the options are read, the exit code is 0 only if
  the whole output was written.

## What's checked as it runs
Each character that Python returns is compared with its code point, to see whether it's a Hangul
syllable and how it ends. If the two ever disagreed, the program would stop without printing a script.

## What's only tested
- The rest of the Python, which says what's a decoration, a letter or a digit, and finds faces and
  amounts. So for the text that a fan submits, it's only tested that decorations change nothing, and that
  nothing spoken is skipped. Every emoji, space and invisible character, and every unspoken symbol that
  Python 3.11 knows, is tried after fifteen kinds of name and on both sides of four. Pairs of common
  symbols are tried around sixteen, and generated runs of decorations after generated text. Where a symbol
  makes a face or an amount, by the tests' own rule, the name has to be queried. The tests also try all
  11,172 syllables, the letters and numbers of every script, the fonts and widths, every currency, and
  some 500 faces, with each blank in each place. NOTES.md lists the marks and symbols that do change how
  a name is read, and those that are skipped though they may have a sound.
- Where a frame or a typed heart ends. Common symbols and every pair of eyes are tried before names that begin
  with a lone letter, and common symbols between a heart and a number. That every emoji and keycap inside
  a word is compared as itself.
- That a template's particle in one form is refused, which is tried behind generated mixes of decorations
  and words. That blank rows are skipped and the others keep their lines, which is tried on generated files.
- Reading CSV, the tables and the templates, which characters count as line breaks or controls, and that
  a fan's `kind` and `reading` are those typed in their row. The tables' readings are the agency's, and
  nothing checks that they're right.
- How the book's cells are read, which names count as the same, which rows are written, and that the
  extended text is what's saved. So it's only tested that the book stays readable, and that filling in an
  added row puts its fans in the script. Both are tried on generated names, and the output and the saved
  book are compared with a simple model's.
- That two runs at once neither lose nor double a row, and that a kill, a power cut or a failing disk
  leaves the old book or the whole new one. These are simulated at each file operation, and four real runs
  add 10,000 names at once.
- The particles' spellings, the cue's text before its last syllable, and where the words before the last
  one begin and end, which affects the timing.
- That a reading of `-` marks a word as silent, and is refused in the other files. That a line's whole cue
  leaves its silent words out, though the step that joins a cue is proved to skip them, and that one before
  a number, as in ෆ7, makes a cue too.
- That a valid set of files is accepted, as when no fan is left with a blank kind that has no template,
  and that a mistake is reported with the right line. The whole output, headers included, is compared with
  a simple model's on generated lists that have repeated ids, readings and several kinds for one fan. The
  command is also run on 40,000 fans.
