# Reviews

## 2027-01-07, a second look
Four bugs, of which the first three print a wrong particle with no warning. The earlier review's bug, below,
is still open. The cases use the example's tables and the template `{name:아/야} 고마워`, unless they give another.

### Bug 1: a framed name that begins with a lone letter loses its reading
**Input.** The book has the row `'I love Day6,아이러브데이식스,`. The fans are `★I love Day6★` and `*I love Day6*`.

**Right answer.** 야 and [아이러브데이식스] for both. NOTES.md says that decorations around a name don't change
how it's read, and that a row ignores those at either end. It excepts a symbol that completes a face, but this
I is the name's first word. The ticket on framed names says that "only real faces and amounts are excused".

**What it did.** It ignored the book for the second fan, with no query:

```text
  ★I love Day6★야 고마워  [아이러브데이식스]
  *I love Day6*아 고마워  [*i love day 육]
```

- `•`, `・`, `@`, `^^`, `+`, `=` and `>>` before the name do the same.
- The words table is missed too. With `X-Men3,엑스맨쓰리`, the fan `*X-Men3*` gets 아 and [*x-men 삼].
- With no number at its end, an answered name is queried again. The words table's `J-Hope,제이홉` answers
  `★J-Hope★`, but not `*J-Hope*`, `@J-Hope` or `✧˖°J-Hope°˖✧`. The book's row for `K팝Star` misses `*K팝Star*`.
- With an empty book, `--add-queries` adds three rows for `J-Hope`, `*J-Hope*` and `@J-Hope`.

### Bug 2: a typed heart joins a name that begins with a digit, across another decoration
**Input.** The fans `♡2NE1♡` and `<3♡2NE1♡<3`, and the template `{name:으로/로} 결정`.

**Right answer.** 으로 and [투애니원] for both, since the words table lists 2NE1, and `<3` and ♡ are decorations.
NOTES.md's exception is a heart whose 3 begins a number, as in `<32NE1`, but here a ♡ comes between.

**What it did.** It gave the wrong particle, with no query, as it does for `<3~2NE1~<3`:

```text
  ♡2NE1♡으로 결정  [투애니원]
  <3♡2NE1♡<3로 결정  [3♡2ne 일]
```

### Bug 3: a template may have a particle in one form after a typed heart
**Input.** The template `{name}<3아 고마워`, and the fan `소라`.

**Right answer.** A mistake and exit code 1, as for `{name}♡아`, `{name}🩷아` and `{name}^^아`. NOTES.md refuses a
particle in one form "with no space or word between", and lists `<3` as a decoration. The open question on
`{name}ෆ아` doesn't cover this, since ෆ is a word.

**What it did.** It printed `소라<3아 고마워`, and exited with 0. Likewise `{name}</3이 왔다` gives `소라</3이 왔다`.

### Bug 4: the words table refuses the face ^0^
**Input.** The words table's row `^0^,-`, and the fan `소라^0^`.

**Right answer.** `소라^0^야 고마워  [소라]`. NOTES.md names ^0^ among the faces that are words, and that the words
table can list. The rows `T_T,-` and `:D,-` work.

**What it did.** It exited with 1, saying that "^0^" "must be one foreign word, with no Hangul, spaces or
decorations around it". It refuses `^0^,웃음`, `^o^,-` and `>ㅅ<,-` too. The row `^0,-` works, and the query does
spell it that way, so it may be NOTES.md that should change.

### For the owner to decide
No rule forbids these, but most can give a wrong line with no warning.

- **A spreadsheet can cut a row of the book off from its fan.** If it saves the id 007 as 7, or a long id as
  1.23457E+18, the row matches nobody, and that fan's `Day6` goes back to [day 육]. An apostrophe in the file
  doesn't protect an id as it does a nickname, since `'8` doesn't match the fan 8.
- **A misspelled optional column is ignored.** Under the header `readings`, or `reading` with a zero-width
  space after it, the fan's 데이식스 is dropped, and `Day6` ends in 육.
- **A space hides a face or an amount.** `소라( ˘ 3˘)` ends in 삼, `소라^ 0 ^` in 공, `소라100 $` in 백, and
  `소라10 000` in 공공공.
- **A decoration that Unicode calls a letter is a word.** With o in the words table, `민준º` gets 야 and
  [민준 오]. The frame in `˗ˏˋ민준ˎˊ˗` is queried.
- **A silent word of one letter is asked for again after `^^` or `;;`.** With ㅎ and ㅠ silent, `소라^^ㅎ` and
  `소라;;ㅠ` are queried, though `소라♡ㅎ` isn't.
- **A book that's shared by a hard link splits in two** when a row is added. The other name keeps the old text.
- **One fan's two readings clash if they differ only by a space,** as 다크 엔젤 and 다크엔젤 do, which stops the run.
  NOTES.md counts them as the same in the book and the tables.

### What else was tried, with nothing wrong
- 200 random lists against a model written for this review, with repeated ids, three kinds, all 14 particles
  and random paces and limits. The output matched byte for byte, so order, turns and segments join up.
- 144,695 names, one for each assigned character that a nickname may have, private ones aside, with that
  character at both ends and inside. Each appeared once, as typed.
- Nicknames that look like a cue, a template's slot or the heading of the queries.
- 25 real kills during `--add-queries`, each of which left the old book or the whole new one. A book replaced
  at 25 moments never lost the replacement's edit. The last two lacked the run's row, as README.md warns.
- Books in CP949 or UTF-16, or with semicolons, which are refused. Books with unnamed columns or line breaks
  in cells, which stay readable. A folder, a pipe or one of the other files given as the book.
- An empty environment, other locales, a misleading PYTHONPATH or PYTHONHOME, a Korean path, and the program
  started through a link.
- A book of 200,000 rows (16 s with `--add-queries`), 200,000 words (6 s), 200,000 rows for one id, and 100,000
  lines in one segment. 40,000 fans with a template of 200 characters took 3 s, though it needed 919 MB.

## 2027-01-07, after silent words
One bug, on rare names. The cases below use the example's tables and the template `{name:아/야} 고마워`.

### Bug: names that differ by a letter emoji or a keycap inside them are taken for one name
**Input.** Two fans, `B🅰️T` and `B🅾️T`, with U+FE0F after each emoji, as a phone types it. The book has the
one row `'B🅰️T,배트,`.

**Right answer.** `B🅰️T야 고마워  [배트]`, and a query for `B🅾️T`. NOTES.md says that decorations inside a name
count when a row is matched, and SPEC.md that an unknown final sound is never guessed. `B🅾️T` is 봇, which
takes 아.

**What it did.** It gave the second fan the first one's reading and the wrong particle, with no query:

```text
  B🅰️T야 고마워  [배트]
  B🅾️T야 고마워  [배트]
```

- Adding the row `'B🅾️T,봇,` stops the run with "line 3: this name has a different reading on line 2".
- With an empty book, `--add-queries` adds one row for the two names. Both queries say "no reading for
  b#t", which neither fan typed.
- The words table's row `B🅰️T,배트` answers both names too.
- `루나1️⃣호Fan` and `루나2️⃣호Fan` share a row in the same way, so fan number 2 is cued as [루나일호팬].
  `루나🍎호Fan` and `루나🍏호Fan` rightly get a row each.

### For the owner to decide
README.md or NOTES.md allows each of these, but a performer could say the wrong thing with no warning. Here
ෆ and ㅠ_ㅠ are silent.

- **Marking a word silent can turn a query into a wrong line.** With the book's row `Day6,데이식스`, the name
  `Day6 ෆ` is queried until ෆ is silent. Then it's `Day6 ෆ아  [day 육]`, though the book's reading takes 야.
- **A particle that's typed in one form can get through.** The template `{name}ෆ아` gives `소라ෆ아`, though
  `{name}♡아` is refused. Likewise `{name}에요` gives `민준에요`, and `{name:이/}을` gives `소라을`.
- **A heart or a face can be read as a number:** `민준S2야  [민준 s 이]` and `소라x3아  [소라 x 삼]`. So can a
  known face straight after a letter or a silent word: `Luna0_0아  [루나 공 공]` and `소라ෆ0_0아  [소라 공 공]`.
- **A final symbol that has a sound is skipped.** With ann, a and c in the words table, `ANN🅰️` is read as
  앤, `A+` as 에이 and `C#` as 씨. `민준2️⃣`, `민준 🇱 🇺 🇳 🇦` and `김민*` end as their Hangul does.
- **A silent word isn't always found.** `소라ㅠ_ㅠ2` has the cue [소라 ㅠ ㅠ 이], and `ෆ♡ෆ민준` has none. Both
  have the right particle, and are timed for two syllables too many. `민준ෆ♡ෆ`, `Lunaෆ` and `민지7ෆ` are still
  queried.
- **U+202E in a nickname is printed,** so the rest of its line may show backwards.

### What else was tried, with nothing wrong
- Some 120 names by hand, with silent words beside faces, numbers, hearts, marks and other widths, and
  silent words in templates. A reading of `-` in each file, padded, or beside a spoken one.
- 26,000 random names. Each appeared once, as typed. None changed its particle, or whether it was queried,
  with a separate silent word before or after it, a heart after it or stars around it.
- Adding their 19,000 queries to a book, twice, and then filling it in, which left no query. The words
  table accepted every foreign word that those queries named.
- Files that are cut short, or have bare CRs, stray quotes, short rows, a second header, or repeated or
  reordered columns. A fan list from a pipe, output to a full disk, and the largest times.
- A book behind a link, a dangling link or a missing folder, and six runs at once through a link and the
  real name, which added all 3,000 rows once.
- Names of up to 200,000 characters, made to slow the search for faces. None took over half a second.
