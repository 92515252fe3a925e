# Notes

## Rules that always hold
1. Every fan appears exactly once, in the script or in the query list, however many kinds their rows name.
2. A fan's nickname is spelled just as they submitted it.
3. The particle after a name fits the name's final sound.
4. Decorations around a name's words, visible or not, never change its reading or its particle, unless they
   complete a face, an amount or a number. In the book, a name of decorations alone is all of its
   characters, so ♡♡ and ♡♡♡ are two names.
5. A name whose final sound is unknown is queried, and never given a guessed one, or another name's.
6. A segment never runs over its time, unless it's a single line that's too long for any segment.
7. Adding queries never loses or changes anything in the book, and always leaves it readable. Two runs at
   once neither lose nor double a row.
8. Once an added row's reading is filled in, the fans it was added for are in the script with that reading.
9. A silent word is printed just as it was typed, and adds nothing to a cue or to a line's time.

## Other rules
These are the rules that neither SPEC.md nor README.md gives.

### Decorations
- Decorations are spaces, punctuation, symbols, emoji (keycaps such as 1️⃣ too), the typed heart <3,
  underlines and invisible characters, even if one may stand for a sound, as the + of A+ and flag letters do.
  The exceptions count as words: symbols such as %, ②, ⓐ, Ⅱ, № and ㎏, the lost character U+FFFD, and any
  symbol that's newer than the machine's Python and isn't an emoji.
- A symbol that completes a face, such as T_T, :D or -3-, or an amount, such as 100$, $100 or 100°, is part
  of that word. So 민지-3, 민지7 and Luna$ are read, but 민지-3- and 민지7$ are queried.
- A typed heart's 3 joins a number only directly, or across one `.` or `,`. So `<32NE1` is read as 32NE1,
  but `<3♡2NE1` as 2NE1, and `<3Luna` as Luna.
- Only the start of a name has a frame, so `민지@J-Hope` and `ෆ @J-Hope` end in the word `@j-hope`. A silent
  word is more than a decoration, so `=D ෆ` is a framed D, which the book's row for `=D` doesn't answer.
- A tab in a nickname is read as a space. So is a Hangul filler (U+3164, U+FFA0, U+115F or U+1160) or the
  blank Braille pattern (U+2800), there or in a template. Each is printed as it was typed.
- An accent that Unicode joins to its letter, as in Rosé, or a mark from the word's own alphabet, makes
  another word. A mark from another alphabet, as in Lunaྀི, is a decoration, and the marks that turn 7 into
  7️⃣, or ㊗ into ㊗️, make it one.
- A letter emoji or a keycap inside a name or a word is compared and printed as itself. So B🅰️T, B🅾️T, B#️⃣T
  and B#T all differ. A keycap is the same with or without U+FE0F.

### Words and numbers
- A foreign word is looked up whole, ignoring case, width and font. Only spaces, underscores and Hangul
  syllables end a word, so Ke$ha and Dark★Moon each need their own entry, and L U N A is four words.
- ㅋㅋ, ㅠㅠ, ෆ and faces are foreign words too. The words table lists a face as its query spells it, so the
  entry for `소라^0^` is `^0`, and `^0^` is refused.
- A word with no entry that ends in a number, such as Luna7 or ㅋㅋ7, is read as two: what comes before the
  number, which may be silent, and then the number.
- A number is read by its own entry if it has one. Otherwise a digit followed by zeros, such as 2000, is
  that digit and the entry for 1000, and any other number is read a digit at a time. One with punctuation
  in it, such as 1,000 or 3.10, needs an entry in the words table.
- Only a name's last spoken word has to be known, so Zxq공주 goes in the script. If that word is unknown, or
  the name is empty, the fan is queried even if their template has no particle.
- For timing, each letter of a word that no table has counts as one syllable.

### Fans and templates
- A fan is thanked in the place of their first row, and only one of their rows need have the reading. Ids
  alone tell fans apart, so two may share a nickname, and ids that differ by an invisible character are two.
- A fan takes one turn at their own kind's templates, even if they're queried, so answering a query changes
  nobody else's line. Their kind is blank only if all of their rows leave it blank.
- A kind that's named on any row needs a template, and is reported with that row's line if it has none. The
  blank kind needs one only if some fan ends up with it.
- A silent word in a template gives no cue.
- Only the common particles are refused in one form, and only after a bare `{name}`. The silent words before
  one are looked up whole, but any symbol may part them. So if only ෆ is silent, `{name}ෆ♡ෆ아` is refused,
  and `{name}ෆෆ아` is accepted.

### Mistakes in the files
- A mistake in any file stops the run before anything is printed. Mistakes include a fan with no id, two
  nicknames or two readings for one id, an entry that no name could match, and a line break or a control
  character in an id, a nickname or a template. Of those three, only a nickname may have a tab inside it.
- Two readings for one entry of a table, or for one name and id in the book, are a mistake unless they
  differ only by spaces. The book's is reported with both lines.
- Spaces around an id or a reading are dropped, even around `-`. That reading is a mistake outside the words
  table, and so is listing one word as both silent and spoken.
- A row of blank cells is skipped however many it has, and stays in the book. One that has something only
  in an ignored column isn't blank, so in the list of fans it's a fan with no id.

### The book
- A row matches a whole name, ignoring case, width, font and the decorations at either end. Those inside it
  count, so Dark_Star, Dark Star and DarkStar are three names.
- Silent words are dropped from both ends of a fan's name or from neither, and never from a row's. So a row
  for `Zxq ෆ` answers neither `Zxq` nor `ෆ Zxq ෆ`. A row for `7살` answers `ෆ7살`.
- A row with a blank reading answers nothing and hides nothing, but isn't added again. A queried name is
  added whole, even if the book has such a row for it without its silent words.
- A row with a reading and no nickname answers the fans whose nickname is empty, or just the one with its id.
- `--add-queries` creates a missing book even if there are no queries, but not its folder. A book that exists
  needs its header, so an empty file is a mistake. A read-only one stops the run only if it needs a row.
- An added row ends as the book's first line does, in CR LF or LF. A new book has LF.
