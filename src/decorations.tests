// The proof about trailing decorations starts from glyphs. These tests start from the text that a
// fan submits, and call the real Python. Stet's own Unicode tables say what a decoration is.
import random
import unicode
import ./glyphs { Glyph, Glyphs }
import ./samples { chars_with, keycaps, plain_text, read_aloud, sound_of, without_selector }
import ./tables { Tables }
import ./words

// NOTES.md counts these symbols as words, since a reader would say them.
fn is_spoken(char: Char) -> Bool {
  char is '%' | '％' | '﹪' | '‰' | '℃' | '℉'
    or char is '⒜'..='ⓩ' | '⺀'..='⿕' | '㈀'..='㉾' | '㊀'..='㏿' | '🄐'..='🆉'
    or char is '‱' | '\u{609}' | '\u{60a}' | '\u{66a}' | '\u{fdfc}' | '\u{fffd}' | '㆖'..='㆟'
    or "₨℀℁℅℆№℠℡℻🆐🈀🈰🈱".contains("{char}")
    or char is '🈐'..='🈙' | '🈛'..='🈮' | '🈻'..='🉈'
}

// After a number, these are spoken too. A test below tries each of them there.
const signs: List<Text> = texts(chars_with("Sc").filter(char => not is_new(char)) + ['°'])

// These symbols are newer than Python 3.11, and aren't emoji.
fn is_new(char: Char) -> Bool {
  Int(char) is 0x1b4e | 0x1b4f | 0x1b7f | 0x20c1 | 0x2427..=0x2429 | 0x2b96 | 0x2ffc..=0x2fff
    or Int(char) is 0x31e4 | 0x31e5 | 0x31ef | 0xfbc3..=0xfbd2 | 0xfd90 | 0xfd91 | 0xfdc8..=0xfdce
    or Int(char) is 0x10d6e..=0x10d8f | 0x10ed0..=0x10ed8 | 0x113d4..=0x113d8 | 0x11b00..=0x11b09
    or Int(char) is 0x11be1 | 0x11f43..=0x11f4f | 0x16d6d..=0x16d6f | 0x1cc00..=0x1cef0 | 0x1e5ff
    or Int(char) is 0x1fbcb..=0x1fbef | 0x1fbfa
}

fn symbols() -> List<Char> { chars_with("P") + chars_with("S") }

fn texts(chars: [Char]) -> List<Text> { chars.map(char => "{char}") }

// They're in families so that a generated run has the rare kinds as often as the common ones.
const families: List<List<Text>> = [
  texts(symbols().filter(char => not (is_spoken(char) or is_new(char)))),
  texts(chars_with("White_Space")),
  texts(chars_with("Default_Ignorable_Code_Point").filter(char => Int(char) <= 0xffff)),
  texts(chars_with("Default_Ignorable_Code_Point").filter(char => Int(char) > 0xffff)),
  ["_", "\u{332}", "\u{333}", "\u{335}", "\u{336}", "\u{338}"],  // underlines and strikes
  samples.emoji,
  keycaps.flat_map(keycap => [keycap, without_selector(keycap)]),
  ["👍🏽", "👩‍👩‍👧", "🇰🇷", "❤️‍🔥", "🏴\u{e0067}\u{e0062}\u{e0073}\u{e0063}\u{e0074}\u{e007f}"],
]

const decorations: List<Text> = families.flat_map(family => family)

// Faces and amounts are drawn with symbols like these, and so are the frames around names.
const sides: List<Text> =
  texts("!\"#$&'()*+,-./:;<=>?@[\\]^_`\{|}~ °•･˘´≧≦₩€－～＞＄♡★".char_list())

// The cue and the timing mustn't change either.
fn reads_alike(tables: Tables, name: Str, decorated: Str) -> Bool {
  read_aloud(decorated, tables) == read_aloud(name, tables)
}

fn is_mouth(char: Char) -> Bool {
  char is '0' | '3' | 'a'..='z' | 'α'..='ω' | 'а'..='я' | 'ㄱ'..='ㅣ'
}

// Returns the symbols that would complete a face, as in -3-, or an amount, as in 20$.
// Faces and amounts are told from the plain text, which spellings.tests checks, and never from the
// kinds that the code gives it.
fn completions(name: Str) -> Set<Text> {
  plain = plain_text(name)
  var symbols = Set<Text>()
  if plain.char_list().last_items(2) is [eye, mouth] and eye is '-' | '~' and is_mouth(mouth) {
    symbols.add("{eye}")
  }

  if plain.ends_with("<3") { symbols.add(">") }

  // The 3s of a typed heart are no number.
  (stem, threes) = unicode.split_suffix_where(plain, char => char == '3')
  is_heart = not threes.is_empty() and (stem.ends_with("<") or stem.ends_with("</"))
  if plain.bytes.last() is some('0'..='9') and not is_heart { symbols.extend(signs) }
  symbols
}

// Returns the decorations that are handled wrongly after the name. One that completes a face or an
// amount has to be queried, since the sample tables list none. Any other has to change nothing.
fn misread_closings(tables: Tables, name: Str, closings: [Text]) -> List<Text> {
  (expected, completing) = (read_aloud(name, tables), completions(name))
  closings.filter(closing => {
    if not completing.is_empty()
        and Glyphs.of_nickname(closing).first() is some(first)
        and completing.has(first.text) {
      return sound_of(name + closing, tables) is not :unlisted(_)
    }

    read_aloud(name + closing, tables) != expected
  })
}

test "no decoration changes how any kind of name is read" {
  set_time_limit(120s)
  tables = samples.tables()
  name = each(
    "민지",
    "\u{1107}\u{1167}\u{11af}",
    "Moon",
    "Luna7",
    "20",
    "3.10",
    "ㅋㅋ",
    "Zxq",
    "별♡",
    "민지<3",
    "민지<33",
    "민지-3",
    "민지:3",
    "민지20$",
    "",
  )
  expect misread_closings(tables, name, decorations) == []
}

table End | text: Str {
  nothing | ""
  hangul  | "하늘"
  jamo    | "\u{1100}"
  word    | " Moon"
  accent  | " Rose\u{301}"
  hindi   | "कमी"
  number  | "2000"
  joined  | "Luna"
  initial | "S"
  digit   | "3"
  digits  | "300"
}

test "no run of decorations changes how any text is read" (
  start: Text,
  end: End,
  seed: u64,
  count: u8,
) {
  name = start + end.text
  var rng = random.new(seed), run = ""
  for _ in 0..=count % 8 {
    family = families[rng.below(families.size)]
    run.add(family[rng.below(family.size)])
  }

  // This makes an emoji of the name's last letter, which the next test covers.
  if run.starts_with("\u{fe0f}") and emoji_letters.any(letter => name.ends_with(letter)) { return }

  tables = samples.tables()
  expect misread_closings(tables, name, [run]) == []

  // A random run would seldom match a symbol that's before the last word.
  for side in sides {
    opened = start + side + end.text
    expect (opened, misread_closings(tables, opened, [side + run])) == (opened, [])
  }
}

const eyes = ": ; = ^ > * + @ ° • ・ ˘ ´ ≧ -_-"
const noses: List<Text> = ["", "-", "_", "'"]

// Says whether the decorations before a name make a face of it, as in :D, or an amount, as in $20.
fn opens_face_or_amount(opening: Str, name: Str) -> Bool {
  (left, right) = (plain_text(opening), plain_text(name))
  if right.chars.all(char => char is '0'..='9' | '.') and signs.any(sign => left.ends_with(sign)) {
    return true
  }

  [mouth] = right.char_list() else return false
  is_mouth(mouth) and eyes.words().any(eye => noses.any(nose => left.ends_with(eye + nose)))
}

// Returns the names that are handled wrongly, of those that the opening and each closing make.
fn misread_frames(
  tables: Tables,
  start: Str,
  name: Str,
  opening: Str,
  closings: [Text],
) -> List<Text> {
  opened = start + opening + name
  is_right = if opens_face_or_amount(opening, name) {
    sound_of(opened, tables) is :unlisted(_)
  } else {
    reads_alike(tables, start + name, opened)
  }

  if not is_right { return [opened] }
  misread_closings(tables, opened, closings).map(closing => opened + closing)
}

test "no frame of common symbols changes how a name is read" {
  set_time_limit(120s)
  tables = samples.tables()
  name = each("Luna Me Luna7 2NE1 Луна ㅋㅋ 星 별 S ω ㅋ 0 7 30 300 3.10".words().list())
  for outer in sides {
    expect misread_frames(tables, "민지", name, outer, sides) == []
    for inner in sides {
      expect misread_frames(tables, "", name, outer + inner, [inner + outer]) == []
    }
  }

  // A face has at most one nose.
  for eye in eyes.words() {
    for nose in noses + ["--", "__", "''"] {
      expect misread_frames(tables, "", name, eye + nose, [nose + eye]) == []
    }
  }
}

// Unicode puts a closing bracket just after its opening one.
test "no decoration on both sides changes how a name is read" {
  set_time_limit(120s)
  tables = samples.tables()
  name = each("Luna", "S", "300", "하늘")
  for at, opening in decorations {
    closings = decorations[at..].first_items(2)
    expect misread_frames(tables, "", name, opening, closings) == []
  }
}

// This is what the book compares, and all that the tables are given to read.
fn name_within(text: Str) -> List<Glyph> {
  copy words.without_outer_decorations(Glyphs.of_nickname(text))
}

fn openings() -> List<Text> {
  faces = eyes.words().list().flat_map(eye => noses.map(nose => eye + nose))
  ["", "✧˖", "^", " ", "<3", "1️⃣"].flat_map(outer => (sides + faces).map(inner => outer + inner))
}

test "what opens a name is a frame if a Latin letter and more follow, unless it's plainly a face" {
  letter = each("I", "ｏ")
  for rest in [
    " love Day6",
    "-Hope",
    "팝Star",
    "'m 별",
    ".O.I",
    "♡별",
    "^별",
    "*별",
    "_{letter}",
    " 7",
  ] {
    name = letter + rest
    for opening in openings() {
      last = plain_text(opening).char_list().last() else panic("no opening is empty")
      if last is ':' | ';' or (last != ' ' and rest.starts_with("{last}")) { continue }
      if opening is "<3>-" | "<3>_" | "<3>'" { continue }  // <3> is a face before any name.
      expect (opening, name_within("{opening}{name}★")) == (opening, name_within(name))
    }
  }
}

test "eyes that are no frame stay in their face" {
  for eye in eyes.words() {
    for left in noses.map(nose => eye + nose) {
      last = left.char_list().last() else panic("no eye is empty")
      for (start, mouth, rest) in [
        ("", "d", ""),
        ("♡", "d", "♡ <3 1️⃣"),
        ("", "d", "{last}소라"),
        ("소라", "d", " 소라"),
        ("Luna ", "d", " 소라"),
        ("", "3", " 소라"),
        ("", "ω", " 소라"),
        ("", "ㅅ", " 소라"),
      ] {
        name = start + left + mouth + rest
        found = words.split(Glyphs.of_nickname(name)).map(word => words.text_of(word))
        expect (name, found.has(left + mouth)) == (name, true)
      }
    }

    for face in [":d", ";p"] {
      expect words.text_of(name_within("{eye}{face} 별")) == "{face} 별"
    }
  }
}

test "a typed heart is as any other before a number, unless it's beside it or across one . or ," {
  (tables, heart) = (samples.tables(), each("<3", "</3", "＜３３"))
  runs = sides.flat_map(side => [side, ".{side}", "{side},"]) + ["", "．", "1️⃣", "<3♡", "🩷"]
  for start in ["", "민지"] {
    for number in ["2NE1", "7", "0", "300", "3.10", "7살"] {
      for between in runs {
        (typed, drawn) = ("{start}{heart}{between}{number}", "{start}♡{between}{number}")
        is_joined = between is "" | "." | "," | "．"
        expect (typed, reads_alike(tables, drawn, typed)) == (typed, not is_joined)
      }
    }
  }
}

const emoji_letters: List<Text> = ["ℹ", "Ⓜ", "㊗", "㊙", "🅰", "🅱", "🅾", "🅿"]

test "a mark that makes the last character an emoji makes it a decoration" {
  tables = samples.tables()
  letter = each(emoji_letters)
  expect sound_of("민지{letter}", tables) is :unlisted(_)
  expect sound_of("민지{letter}\u{fe0f}", tables) == :known(:vowel)
  expect sound_of("민지7\u{fe0f}", tables) == :known(:rieul)
  expect sound_of("민지7\u{fe0f}\u{20e3}", tables) == :known(:vowel)
}

test "an accent is part of the letter before it" {
  tables = samples.tables()
  mark = each("\u{301}", "\u{331}")
  expect sound_of("Moon{mark}", tables) is :unlisted(_)
  expect sound_of("{each("민준", "Moon♡", "3")}{mark}", tables) == :known(:consonant)
}

test "an alphabet's marks are part of its own words, and decorations after any other" {
  tables = samples.tables()
  (script, letter) = each(
    (unicode.Script.tibetan, "ཀ"),
    (:thai, "ก"),
    (:devanagari, "क"),
    (:bengali, "ক"),
    (:tamil, "க"),
    (:sinhala, "ක"),
    (:hebrew, "ב"),
    (:javanese, "ꦏ"),
  )

  for mark in chars_with("M").filter(char => unicode.script(char) == script) {
    expect sound_of("{letter}{mark}", tables) == :unlisted(unicode.nfc("{letter}{mark}"))
    for name in ["Moon", "ㅋㅋ", "ガク", "星", "Луна", "민지", "20"] {
      expect reads_alike(tables, name, "{name}{mark}")
    }
  }
}

expect sound_of("민준･ﾟ✧ﾞ", samples.tables()) == :known(:consonant)

test "an invisible mark after a foreign word isn't part of it" {
  mark = each("\u{17b5}", "\u{180b}", "\u{2065}")
  expect sound_of("Luna{mark}", samples.tables()) == :known(:vowel)
}

test "a symbol that may be spoken is queried, and never skipped" {
  tables = samples.tables()
  for char in symbols().filter(is_spoken) {
    plain = if char is '％' | '﹪' { "%" } else { unicode.lower("{char}") }
    expect sound_of("민지{char}", tables) == :unlisted(plain)
  }
}

// These two take their symbols from Unicode, and not from a list like the code's.
test "a symbol that stands for letters, digits or a percentage is queried, unless it's an emoji" {
  (tables, emoji) = (samples.tables(), Set.of(chars_with("Emoji")))
  spelled = symbols().filter(char => {
    unicode.nfkc("{char}").chars.any(part => unicode.is_letter(part) or part is '0'..='9' | '%')
  })

  for char in spelled + "٪؉؊‱".char_list() {
    if emoji.has(char) or is_new(char) { continue }
    expect (char, sound_of("민지2{char}", tables)) is (_, :unlisted(_))
  }
}

test "a number with a currency or a degree sign is queried, but the sign alone is a decoration" {
  tables = samples.tables()
  number = each("7", "20", "1,000", "3.10")
  for sign in signs {
    for amount in ["{number}{sign}", "{sign}{number}", "{number}{sign}{number}"] {
      expect (amount, sound_of("민지 {amount}♡", tables)) is (_, :unlisted(_))
    }

    if not sign.chars.any(is_spoken) { expect reads_alike(tables, "{number}♡", "{number}♡{sign}") }
  }
}

// Which of the two it is depends on Python's version.
test "a symbol that Python may not know is skipped or queried" {
  tables = samples.tables()
  for char in symbols().filter(is_new) {
    sound = sound_of("민지{char}", tables)
    expect sound == :known(:vowel) or sound == :unlisted("{char}")
  }
}

test "no letter or number of any script is skipped as a decoration" {
  set_time_limit(120s)

  // Unicode calls the half-width forms of kana's two voicing marks letters, but they're marks.
  visible = (chars_with("L") + chars_with("N")).filter(
    char => not unicode.is_default_ignorable(char) and char is not 'ﾞ' | 'ﾟ'
  )
  for chunk in visible.chunks(1000) {
    glyphs = Glyphs.of_nickname(chunk.map(char => "{char}").join(" "))
    expect glyphs.count(glyph => glyph.kind is :gap) == chunk.size - 1
    expect words.split(glyphs).size == chunk.size
  }
}
