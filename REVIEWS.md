# Reviews

## 2027-01-07, after silent words
One bug, on rare names. The cases below use the example's tables and the template `{name:아/야} 고마워`.

### Bug: names that differ by a letter emoji or a keycap inside them are taken for one name
**Input.** Two fans, `B🅰️T` and `B🅾️T`, with U+FE0F after each emoji, as a phone types it. The book has the
one row `'B🅰️T,배트,`.

**Right answer.** `B🅰️T야 고마워  [배트]`, and a query for `B🅾️T`. NOTES.md says that decorations inside a name
count when a row is matched, and SPEC.md that an unknown final sound is never guessed. `B🅾️T` is 봇, which
takes 아.

**What it did.** It gave the second fan the first one's reading and the wrong particle, with no query:

```text
  B🅰️T야 고마워  [배트]
  B🅾️T야 고마워  [배트]
```

- Adding the row `'B🅾️T,봇,` stops the run with "line 3: this name has a different reading on line 2".
- With an empty book, `--add-queries` adds one row for the two names. Both queries say "no reading for
  b#t", which neither fan typed.
- The words table's row `B🅰️T,배트` answers both names too.
- `루나1️⃣호Fan` and `루나2️⃣호Fan` share a row in the same way, so fan number 2 is cued as [루나일호팬].
  `루나🍎호Fan` and `루나🍏호Fan` rightly get a row each.

### For the owner to decide
README.md or NOTES.md allows each of these, but a performer could say the wrong thing with no warning. Here
ෆ and ㅠ_ㅠ are silent.

- **Marking a word silent can turn a query into a wrong line.** With the book's row `Day6,데이식스`, the name
  `Day6 ෆ` is queried until ෆ is silent. Then it's `Day6 ෆ아  [day 육]`, though the book's reading takes 야.
- **A particle that's typed in one form can get through.** The template `{name}ෆ아` gives `소라ෆ아`, though
  `{name}♡아` is refused. Likewise `{name}에요` gives `민준에요`, and `{name:이/}을` gives `소라을`.
- **A heart or a face can be read as a number:** `민준S2야  [민준 s 이]` and `소라x3아  [소라 x 삼]`. So can a
  known face straight after a letter or a silent word: `Luna0_0아  [루나 공 공]` and `소라ෆ0_0아  [소라 공 공]`.
- **A final symbol that has a sound is skipped.** With ann, a and c in the words table, `ANN🅰️` is read as
  앤, `A+` as 에이 and `C#` as 씨. `민준2️⃣`, `민준 🇱 🇺 🇳 🇦` and `김민*` end as their Hangul does.
- **A silent word isn't always found.** `소라ㅠ_ㅠ2` has the cue [소라 ㅠ ㅠ 이], and `ෆ♡ෆ민준` has none. Both
  have the right particle, and are timed for two syllables too many. `민준ෆ♡ෆ`, `Lunaෆ` and `민지7ෆ` are still
  queried.
- **U+202E in a nickname is printed,** so the rest of its line may show backwards.

### What else was tried, with nothing wrong
- Some 120 names by hand, with silent words beside faces, numbers, hearts, marks and other widths, and
  silent words in templates. A reading of `-` in each file, padded, or beside a spoken one.
- 26,000 random names. Each appeared once, as typed. None changed its particle, or whether it was queried,
  with a separate silent word before or after it, a heart after it or stars around it.
- Adding their 19,000 queries to a book, twice, and then filling it in, which left no query. The words
  table accepted every foreign word that those queries named.
- Files that are cut short, or have bare CRs, stray quotes, short rows, a second header, or repeated or
  reordered columns. A fan list from a pipe, output to a full disk, and the largest times.
- A book behind a link, a dangling link or a missing folder, and six runs at once through a link and the
  real name, which added all 3,000 rows once.
- Names of up to 200,000 characters, made to slow the search for faces. None took over half a second.
