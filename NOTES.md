# Notes

## Open questions
The spec doesn't settle these. Each says what the program does for now.

- **Should a number that's joined to an unlisted word be queried?** The name ends as the digits table
  says, which suits Luna7. It gives Day6 (데이식스) and Zer0 (제로) the wrong particle until the words
  table lists them. Querying would stop that, at the cost of an entry for each such name.
- **Should a symbol that may stand for a sound be queried?** Most are skipped, since they're usually
  decorations. So C# and A+ end as C and A do, Luna$ as Luna, the masked 김민* as 김민, and 민준 followed
  by the flag letters 🇱 🇺 🇳 🇦 as 민준. Nothing warns of these, and only the fan's `reading` overrides it.
- **Are ㅋㅋ, ㅠㅠ and faces made of letters or digits, such as T_T, :D, ^0^ or ෆ, decorations?** A
  performer may read them out, so they count as words. A name that ends in one is queried unless the words
  table lists it. A face that isn't recognized, such as x3, is read as any other word or number.
- **Should a trailing symbol ever send a name to the queries?** It does where it completes a face or an
  amount, so 민지-3 and 민지7 are read, but 민지-3- and 민지7$ are queried. Skipping it would be a guess.
- **Is a name that's spelled out, as in L U N A, one word?** It's four, so it ends as A does if the words
  table lists A.
- **Is a mark that changes the last character a trailing decoration?** It counts as part of that
  character, so it can change how the name is read. An accent that Unicode joins to its letter, as in
  Rosé, or a mark from the word's own alphabet, makes another foreign word, which needs its own entry.
  The marks that turn 7 into 7️⃣, or ㊗ into ㊗️, make it an emoji, which is skipped.
- **What makes two rows the same fan?** Their `id`. Two fans may share a nickname, and both are thanked.
  Ids that differ by an invisible character are two fans. One id with two kinds stops the run.
- **Should one fan's nickname stop the run, or reverse a line?** A tab or a line break in it stops the
  run. A right-to-left override (U+202E) is copied as submitted, and can make its line show backwards.
- **Should a name be queried if only its beginning is unknown, as in Zxq공주?** It goes in the script,
  since its particle is certain.

## Rules that always hold
1. Every fan appears exactly once, in the script or in the query list.
2. A fan's nickname is spelled just as they submitted it.
3. The particle after a name fits the name's final sound.
4. Decorations at the end of a name never change its particle.
5. A name whose final sound is unknown is queried, and never given a guessed one.
6. A segment never runs over its time, unless it's a single line that's too long for any segment.

## Other rules
- Decorations are spaces, punctuation, symbols, emoji (keycaps such as 1️⃣ too), the typed heart <3,
  underlines and invisible characters. Symbols that may be spoken, such as %, ②, ⓐ, Ⅱ, № and ㎏, count as
  words. So does U+FFFD, which stands for a lost character, and a number with a currency or a degree
  sign, such as 100$, $100 or 100°.
- A mark from another alphabet than its letter's, as in Lunaྀི, is a decoration.
- A symbol that's newer than the machine's Python counts as a word, unless it's an emoji.
- The particle is written after the whole nickname, decorations included.
- A name whose final sound is unknown is queried even if its template has no particle. So is an empty one.
- A foreign word is looked up whole, ignoring case, width and font. Only spaces, underscores and Hangul
  end a word, so Ke$ha, DarkMoon and Dark★Moon each need their own entry.
- A word with no entry that ends in a number, such as Luna7, ends as that number does.
- A number is read by its own entry if it has one. Otherwise a digit followed by zeros, such as 2000, is
  that digit and the entry for 1000, and any other number is read a digit at a time.
- A number with punctuation in it, such as 1,000 or 3.10, needs an entry in the words table.
- For timing, each letter of a word that no table has counts as one syllable.
- A line that's too long for any segment has one to itself, which is marked "over the limit".
- Rows with the same id are one fan, and must agree, though only one of them need have the reading.
- A queried fan still takes a turn at the templates, so answering a query changes nobody else's line.
- Only the common particles are recognized when they're typed in one form. Others, and any that follows
  `{name:이/}`, are printed as they were typed. A word that begins like one, as in `{name}여러분`, needs a
  space before it.
- A mistake in any file stops the run before anything is printed. Mistakes include two readings for one
  entry, an entry that no name could match, a kind with no template, a particle typed in only one form
  after `{name}` with no space or word between, and a line break or control character in a nickname.
