# Notes

## Open questions
Each says what the program does for now.

- **Is `=D ෆ` the face `=D`, or a framed D?** A silent word is more than a decoration, so the `=` is a frame.
  A frame never changes a reading, so the book's row for `D` answers it, and the row for `=D` doesn't.
- **Is the template `{name}ෆෆ아` a mistake, if only `ෆ` is silent?** It's accepted, since a word is looked up
  whole. `{name}ෆ♡ෆ아` is refused as a mix of silent words and decorations, though in a name ෆ♡ෆ is one word.

## Rules that always hold
1. Every fan appears exactly once, in the script or in the query list, however many kinds their rows name.
2. A fan's nickname is spelled just as they submitted it.
3. The particle after a name fits the name's final sound.
4. Decorations around a name's words, visible or not, never change its reading or its particle, unless they
   complete a face, an amount or a number. In the book, a name of decorations alone is all of its
   characters, so ♡♡ and ♡♡♡ are two names.
5. A name whose final sound is unknown is queried, and never given a guessed one, or another name's.
6. A segment never runs over its time, unless it's a single line that's too long for any segment.
7. Adding queries never loses or changes anything in the book, and always leaves it readable. Two runs at
   once neither lose nor double a row.
8. Once an added row's reading is filled in, the fans it was added for are in the script with that reading.
9. A silent word is printed just as it was typed, and adds nothing to a cue or to a line's time.

## Other rules
- Decorations are spaces, punctuation, symbols, emoji (keycaps such as 1️⃣ too), the typed heart <3,
  underlines and invisible characters. Symbols that may be spoken, such as %, ②, ⓐ, Ⅱ, № and ㎏, count as
  words. So does U+FFFD, which stands for a lost character, and a number with a currency or a degree
  sign, such as 100$, $100 or 100°.
- Any other symbol is skipped, even if it may stand for a sound. So A+ ends as A does, Luna$ as Luna, and
  민준 followed by the flag letters 🇱 🇺 🇳 🇦 as 민준.
- Only the start of a name has a frame. So `민지@J-Hope` and `ෆ @J-Hope` end in the word `@j-hope`, which the
  words table may list.
- A typed heart directly before a letter is a decoration, so `<3Luna` is read as `♡Luna` is. Its 3 joins a
  number only directly, or across one `.` or `,`. So `<32NE1` is read as 32NE1, but `<3♡2NE1` as 2NE1.
- A symbol that completes a face or an amount is part of it, and no decoration. So 민지-3 and 민지7 are
  read, but 민지-3- and 민지7$ are queried.
- ㅋㅋ, ㅠㅠ and faces made of letters or digits, such as T_T, :D, ^0^ or ෆ, are words. A name that ends in
  one is queried unless the words table lists it. A face that isn't recognized is read as any other word
  or number.
- A Hangul filler (U+3164, U+FFA0, U+115F or U+1160) or the blank Braille pattern (U+2800) in a nickname
  or a template is read as a space, and printed as it was submitted. So is a tab in a nickname.
- An accent that Unicode joins to its letter, as in Rosé, or a mark from the word's own alphabet, makes
  another foreign word, which needs its own entry. The marks that turn 7 into 7️⃣, or ㊗ into ㊗️, make it
  an emoji, which is skipped.
- A mark from another alphabet than its letter's, as in Lunaྀི, is a decoration.
- A symbol that's newer than the machine's Python counts as a word, unless it's an emoji.
- The particle is written after the whole nickname, decorations included.
- A name whose final sound is unknown is queried even if its template has no particle. So is an empty one.
- A name goes in the script if only its beginning is unknown, as in Zxq공주.
- A foreign word is looked up whole, ignoring case, width and font. Only spaces, underscores and Hangul
  end a word, so Ke$ha, DarkMoon and Dark★Moon each need their own entry.
- A name that's spelled out, as in L U N A, is four words, so it ends as A does if the words table lists A.
- A word with no entry that ends in a number, such as Luna7, ends as that number does.
- A number is read by its own entry if it has one. Otherwise a digit followed by zeros, such as 2000, is
  that digit and the entry for 1000, and any other number is read a digit at a time.
- A number with punctuation in it, such as 1,000 or 3.10, needs an entry in the words table.
- A word is silent if its reading in the words table is just `-`, with or without spaces around it. That
  reading is a mistake in any other file, and so is listing one word as both silent and spoken.
- A silent word is looked up as any other is. So an entry for ㅋㅋ covers neither ㅋㅋㅋ nor Lunaㅋㅋ, but does
  cover the ㅋㅋ of ㅋㅋ7, which is read as 7 is.
- A name ends as its last word that isn't silent does. If that word is unknown, the query names it.
- A name with a silent word anywhere in it has a cue, which leaves that word out. One in a template gives
  no cue. A fan's own reading and the book still come first.
- For timing, each letter of a word that no table has counts as one syllable.
- A line that's too long for any segment has one to itself, which is marked "over the limit".
- Rows with the same id are one fan, who is thanked in the place of their first row. Only one of the rows
  need have the reading.
- Two fans may share a nickname, and both are thanked. Ids that differ by an invisible character are two
  fans.
- A fan's kind is the first that their rows name, and is blank only if every row leaves it blank. They take
  one turn at that kind's templates, and none at any other's.
- A kind that's named on any row needs a template, and is reported with that row's line if it has none.
  The blank kind needs one only if some fan ends up with it.
- A queried fan still takes a turn at the templates, so answering a query changes nobody else's line.
- Only the common particles are recognized when they're typed in one form. Others, and any that follows
  `{name:이/}`, are printed as they were typed.
- A row of blank cells is skipped however many it has, and stays in the book. One that has something only
  in an ignored column isn't blank, so in the list of fans it's a fan with no id.
- A mistake in any file stops the run before anything is printed. Mistakes include two readings for one
  entry, an entry that no name could match, two nicknames or two readings for one id, a particle typed in
  only one form after `{name}` with no space or spoken word between, and a line break or a control
  character in an id, a nickname or a template. Of those three, only a nickname may have a tab inside it.
- A row of the book matches a whole name, ignoring case, width, font and the decorations at either end.
  Those inside it count, so Dark_Star, Dark Star and DarkStar are three names.
- A letter emoji or a keycap inside a name or a word is compared and printed as itself. So B🅰️T, B🅾️T, B#️⃣T
  and B#T are four names, and four words. A keycap is the same with or without U+FE0F.
- A fan's own reading comes first, then the book's row with their id, then its row with none, and then the
  tables. A row with a blank reading answers nothing and hides nothing, but isn't added again.
- Silent words are dropped from both ends of a fan's name or from neither, and never from a row's. So a row
  for `Zxq ෆ` answers neither `Zxq` nor `ෆ Zxq ෆ`. A row for `7살` answers `ෆ7살`.
- A name that stays queried is added whole, even if the book has an unanswered row for it without its
  silent words.
- A row of the book with a reading and no nickname answers the fans whose nickname is empty, or just the one
  with its id.
- Two readings in the book for one name and id are a mistake, which is reported with both lines. As in the
  tables, readings that differ only by spaces are the same. Spaces around an id or a reading are dropped.
- A book that exists needs its header, so an empty file is a mistake even with `--add-queries`.
- `--add-queries` creates a missing book even if there are no queries, but doesn't create its folder.
- An added row ends as the book's first line does, in CR LF or LF. A new book has LF.
- With `--add-queries`, a read-only book stops the run only if it needs a row.
