// However a word is typed, it's looked up the same way. These tests call the real Python, and take
// the ways of typing it from Stet's own Unicode tables.
import unicode
import ./samples { chars_with, emoji, keycaps, plain_text, sound_of, without_selector }
import ./tables { Tables }

fn keeps_plain_text(typed: Str) -> Bool { plain_text(typed) == plain_text(unicode.nfkc(typed)) }

// U+A7F1 is newer than Python 3.11.
const styled_letters: List<Char> =
  chars_with("L").filter(char => unicode.nfkc("{char}").size == 1 and char != '\u{a7f1}')

test "a letter keeps its accent in every font" {
  accent = each("", "\u{301}", "\u{303}", "\u{308}", "\u{323}\u{302}")
  expect styled_letters.filter(letter => not keeps_plain_text("{letter}{accent}")) == []
}

test "a symbol or a kana is the same in every width" {
  mark = each("", "ﾞ", "ﾟ")
  chars = chars_with("Grapheme_Base")
    .filter(char => char is '﹐'..='﹫' | '！'..='ﾝ' | '￠'..='￢' | '￤'..='￮')
  expect chars.filter(char => not keeps_plain_text("a{char}{mark}")) == []
}

expect plain_text("ﾻﾻ") == plain_text("ㅋㅋ")

// These are the older alphabets, the Roman numerals and the circled letters.
const cased: List<Char> = chars_with("Cased").filter(char => char is 'A'..='֏' | 'Ḁ'..='ⓩ')

test "a letter is the same in either case" {
  letters = cased.filter(char => char != '\u{345}')  // That's a mark, which folds to a letter.
  expect letters.filter(char => plain_text("{char}") != plain_text(unicode.fold_full("{char}")))
    == []
}

test "a query is answered by adding the word that it names to the table" {
  for letter in cased + styled_letters + "ガｶ星ㅋﾻ%％".char_list() {
    name = "민지x{letter}"
    :unlisted(word) = sound_of(name, Tables {}) else panic("empty tables lack every word")
    answered = Tables { words: tables.parse_words("written,reading\n{word},별\n") }
    expect sound_of(name, answered) == :known(:rieul)
  }
}

// The book and the words table both compare this text, and a query or a cue prints it.
test "every emoji inside a word is kept as itself, so no two share an entry" {
  typed = (emoji + keycaps + ["#", "*"]).map(inner => "b{inner}t")
  expect typed.filter(word => without_selector(plain_text(word)) != without_selector(word)) == []
  expect typed.filter(word => plain_text(plain_text(word)) != plain_text(word)) == []

  rows = typed.map(word => "{word},별\n").join("")
  expect tables.parse_words("written,reading\n{rows}").size == typed.size
}

test "a keycap is the same with or without its variation selector" {
  keycap = each(keycaps)
  expect plain_text(without_selector(keycap)) == plain_text(keycap)
}
