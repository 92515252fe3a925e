// However a word is typed, it's looked up the same way. These tests call the real Python, and take
// the ways of typing it from Stet's own Unicode tables.
import unicode
import ./glyphs { Glyphs }
import ./samples { chars_with, sound_of }
import ./tables { Tables }
import ./words

fn key(text: Str) -> Text { words.text_of(Glyphs.of_nickname(text)) }
fn keeps_key(typed: Str) -> Bool { key(typed) == key(unicode.nfkc(typed)) }

// U+A7F1 is newer than Python 3.11.
const styled_letters: List<Char> =
  chars_with("L").filter(char => unicode.nfkc("{char}").size == 1 and char != '\u{a7f1}')

test "a letter keeps its accent in every font" {
  accent = each("", "\u{301}", "\u{303}", "\u{308}", "\u{323}\u{302}")
  expect styled_letters.filter(letter => not keeps_key("{letter}{accent}")) == []
}

test "a symbol or a kana is the same in every width" {
  mark = each("", "ﾞ", "ﾟ")
  chars = chars_with("Grapheme_Base")
    .filter(char => char is '﹐'..='﹫' | '！'..='ﾝ' | '￠'..='￢' | '￤'..='￮')
  expect chars.filter(char => not keeps_key("a{char}{mark}")) == []
}

expect key("ﾻﾻ") == key("ㅋㅋ")

// These are the older alphabets, the Roman numerals and the circled letters.
const cased: List<Char> = chars_with("Cased").filter(char => char is 'A'..='֏' | 'Ḁ'..='ⓩ')

test "a letter is the same in either case" {
  letters = cased.filter(char => char != '\u{345}')  // That's a mark, which folds to a letter.
  expect letters.filter(char => key("{char}") != key(unicode.fold_full("{char}"))) == []
}

test "a query is answered by adding the word that it names to the table" {
  for letter in cased + styled_letters + "ガｶ星ㅋﾻ%％".char_list() {
    name = "민지x{letter}"
    :unlisted(word) = sound_of(name, Tables {}) else panic("empty tables lack every word")
    answered = Tables { words: tables.parse_words("written,reading\n{word},별\n") }
    expect sound_of(name, answered) == :known(:rieul)
  }
}

const keycaps: List<Text> = "0123456789#*".char_list().map(char => "{char}\u{fe0f}\u{20e3}")

fn without_selector(text: Str) -> Text { text.replace("\u{fe0f}", "") }

// The book and the words table both compare this text, and a query or a cue prints it.
test "every emoji inside a word is kept as itself, so no two share an entry" {
  emoji = chars_with("Emoji").filter(char => Int(char) >= 0x80).map(char => "{char}\u{fe0f}")
  typed = (emoji + keycaps + ["#", "*"]).map(inner => "b{inner}t")
  expect typed.filter(word => without_selector(key(word)) != without_selector(word)) == []
  expect typed.filter(word => key(key(word)) != key(word)) == []

  rows = typed.map(word => "{word},별\n").join("")
  expect tables.parse_words("written,reading\n{rows}").size == typed.size
}

test "a keycap is the same with or without its variation selector" {
  keycap = each(keycaps)
  expect key(without_selector(keycap)) == key(keycap)
}
