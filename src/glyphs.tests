// These tests call the real Python.
import ./samples { plain_text }

fn kinds(text: Str) -> List<Kind> { Glyphs.of_nickname(text).map(glyph => glyph.kind) }

// Unicode orders the syllables so that their 28 finals repeat: none comes first, and ㄹ ninth.
test "every Hangul syllable has the ending that its code point gives" {
  for index in 0..11_172 {
    syllable = Char.of(u32(0xac00 + index)) else panic("a syllable is a character")
    ending: Ending = match index % 28 {
      0 => :vowel
      8 => :rieul
      else => :consonant
    }

    expect Glyphs.of_nickname("{syllable}")
      == [Glyph { kind: :syllable(ending), text: "{syllable}" }]
  }
}

test "a syllable that was typed as jamo is composed" {
  expect Glyphs.of_nickname("\u{1107}\u{1167}\u{11af}")
    == [Glyph { kind: :syllable(:rieul), text: "별" }]
}

test "a final that modern Hangul lacks isn't mistaken for a vowel ending" {
  expect kinds("가\u{11eb}") == [:syllable(:vowel), :letter]
}

test "symbols and emoji are ornaments" {
  text = each("♡", "★", "~", "!", "™", "❤️", "🩷", "👍🏽", "👩‍👩‍👧", "🇰🇷", "1️⃣", "#️⃣", "ℹ️", "🅰️", "(^^)")
  expect not kinds(text).is_empty() and kinds(text).all(kind => kind is :ornament)
}

test "whatever may be read out is a letter" {
  expect kinds(
    each("a", "星", "\u{2f49}", "ー", "ㅋ", "②", "Ⅱ", "²", "ⓐ", "㉮", "%", "㎏", "୧", "\u{e000}")
  ) == [:letter]
}

test "blanks are gaps" {
  expect kinds(each(" ", "_", "\u{a0}", "\u{3000}", "\u{3164}")) == [:gap]
}

expect kinds("7７𝟕") == [:digit, :digit, :digit] and plain_text("7７𝟕") == "777"
expect plain_text("LUNA Ｌｕｎａ 𝓛𝓾𝓷𝓪") == "luna luna luna"
expect plain_text("l\u{332}u\u{200b}n\u{336}a\u{fe0f}") == "luna"
expect plain_text("Rose\u{301}") == "rosé"
expect plain_text("कमी") == "कमी" and plain_text("지\u{940}") == "지"
expect plain_text("ㅇㅠ") == "ㅇㅠ"

// Stet's own Unicode tables are a second opinion, and are newer than Python's.
test "every emoji is an ornament" {
  for emoji in samples.emoji { expect kinds(emoji) == [:ornament] }
}

test "any text can be read, and a heart after it is one more ornament" (text: Text) {
  expect Glyphs.of_nickname("{text}♡")
    == Glyphs.of_nickname(text) + [Glyph { kind: :ornament, text: "♡" }]
}
