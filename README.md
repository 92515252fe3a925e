# thanks

Fills a performer's Korean thank-you script with fans' nicknames, choosing the particle that fits each
name's final sound. It prints the script in timed segments, and then the names that need a pronunciation.

## Running it
`stet build` writes tmp/main, and needs Python 3.11 or later and a C compiler. Keep the folder
main.foreign beside the program, since it holds the Python that decomposes Hangul.

    tmp/main example/fans.csv --templates example/templates.csv \
      --digits example/digits.csv --words example/words.csv --segment-seconds 15

```text
Segment 1 of 2 (13.8 s)
  민준♡아, 오늘도 와 줘서 고마워!
  ★하늘★이랑 함께라서 행복했어!
  Luna가 보내 준 선물 잘 받았어!  [루나]
  민지7이 보내 준 선물 잘 받았어!  [민지 칠]

Segment 2 of 2 (11.0 s)
  별빛2000🩷이랑 함께라서 행복했어!  [별빛 이천]
  오늘의 새 멤버는 Dark_Angel로 결정!  [다크 엔젤]
  Ke$ha가 보내 준 선물 잘 받았어!  [케샤]

Names needing a pronunciation: 3
  f05: xXShadowXx  [no reading for xxshadowxx]
  f08: ♡♡♡  [only decorations]
  f10: 토끼ㅠㅠ  [no reading for ㅠㅠ]
```

The brackets after a line give the reading that its particle was chosen for. To answer a query, add the
word or number to its table, or give that fan a `reading`, and run it again.

A line takes `--syllable-ms` (200) for each syllable, and then `--pause-ms` (1000). A segment takes at
most `--segment-seconds` (60). The exit code is 0 even if there are queries, 1 for a file that's
unreadable or has a mistake, 2 for a wrong option, and 3 if the output couldn't be written.

## The files
Each is a UTF-8 CSV with a header. Other columns are ignored.

| File | Columns |
|-|-|
| Fans | `id` and `nickname`. Optionally a `kind`, and a `reading` of the whole name in Hangul, which outranks the tables |
| Templates | `template`, and optionally `kind`. Fans of a kind take its templates in turn |
| Digits | `written`, which is a number, and its `reading` in Hangul |
| Words | `written`, which is one foreign word, and its `reading` in Hangul |

A template has one `{name}`, or one name with a particle, as in `{name:이/가}`. The particles are 이/가,
은/는, 을/를, 과/와, 이랑/랑, 아/야, 이여/여, 으로/로, 이나/나, 이라/라, 이에요/예요, 이야/야, 이었/였 and
the familiar `이/`. Longer ones build on these, as in `{name:이라/라}고`.

NOTES.md says how words and numbers are looked up, and what counts as a decoration.

## What's proved
- Each fan that was read from the list gets one line or one query, never both. It's a line exactly when
  their name's final sound is known. Packing keeps every line, once and in order.
- A line is the template with the nickname copied in byte for byte, followed by the particle's form for
  that final sound.
- Adding characters that Python calls decorations to the end of a name never changes its final sound, or
  whether that's known.
- A final sound is never guessed. It comes from the fan's own reading, the name's last Hangul syllable,
  the words table's entry for the last word or, after a digit, an entry in the digits table.
- By the estimate of syllables, a segment fits its limit unless it's a single line, and it only ends when
  the next line wouldn't fit.

## What's only tested
- The Python, which finds a syllable's ending and says what's a decoration. The tests try all 11,172
  syllables and every emoji.
- The particles' spellings, where a name's last word begins, which entries a number is read by, the cues
  and the count of syllables.
- Reading the files, merging a fan's repeated rows, and printing. The whole command is compared with a
  simple model on generated lists, and is run on 40,000 fans.
