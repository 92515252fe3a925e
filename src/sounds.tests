import ./glyphs { Glyphs }
import ./samples { sound_of }
import ./speech { Speech }

fn sound(name: Str) -> FinalSound { sound_of(name, samples.tables()) }
fn speech_of(name: Str) -> Speech { Speech.of(Glyphs.of_nickname(name), samples.tables()) }

test "Hangul needs no table" {
  expect sound(each("민지", "Zxq공주", "7호")) == :known(:vowel)
  expect sound("하늘") == :known(:rieul)
  expect sound(each("민준", "통닭")) == :known(:consonant)
}

test "a foreign word ends as its reading does" {
  expect sound(each("Luna", "ＬＵＮＡ", "공주luna", "Zxq_Luna", "민준ㅋㅋ")) == :known(:vowel)
  expect sound("Angel") == :known(:rieul)
  expect sound(each("Moon", "2NE1")) == :known(:consonant)
}

test "a word finds its own entry in any case, width or font" {
  tables = Tables { words: samples.word_entries("kane=케인 kané=카네 ガク=가쿠 ke$ha=케샤 ⓙⓔ=제") }
  name = each("𝓚𝓪𝓷𝓮\u{301}", "Ｋａｎｅ\u{301}", "ｶﾞｸ", "Ｋｅ＄ｈａ", "Ⓙⓔ")
  expect sound_of(name, tables) == :known(:vowel)
}

test "a number ends as its reading does" {
  expect sound(each("민준2", "1004", "Zxq99", "Moon-5")) == :known(:vowel)
  expect sound(each("민지7", "007", "Luna1")) == :known(:rieul)
  expect sound(each("민지3", "20", "2000", "1990")) == :known(:consonant)
}

test "a number needs just the entries that it's read by" {
  tables = Tables { digits: samples.entries("0=제로 2=이 7=칠 100=백 52=오이") }
  (number, expected) = each(
    ("2", FinalSound.known(:vowel)),
    ("27", :known(:rieul)),
    ("52", :known(:vowel)),
    ("100", :known(:consonant)),
    ("700", :known(:consonant)),
    ("270", :known(:vowel)),
    ("000", :known(:vowel)),
    ("57", :unlisted("57")),
    ("75", :unlisted("75")),
    ("257", :unlisted("257")),
    ("500", :unlisted("500")),
    ("70", :unlisted("70")),
  )
  expect sound_of("{each("", "민지", "Zxq", "Zxq-")}{number}", tables) == expected
}

test "part of a word is never taken for the word" {
  name = each("rhyme", "tom's", "l.u.n.a.s", "5s", "darkmoon", "ㅋㅋㅋ", "1,000", "3.10", "100%")
  expect sound(name) == :unlisted(name)
}

test "an unknown end isn't skipped for the Hangul before it" {
  end = each("zxq", "ㅠㅠ", "星", "②", "ⓛⓞⓥⓔ", "୨୧", "300")
  expect sound("민지{end}♡") == :unlisted(end)
}

expect sound(each("", "  ", "♡♡♡", "\u{3164}")) == :nothing_spoken
expect sound_of("민지7", Tables {}) == :unlisted("7")

test "trailing decorations change nothing" {
  name = each("민지", "하늘", "Moon", "Luna7", "20", "Zxq", "")
  decoration =
    each("♡", "~!!", " ★ ", "_", "™", "🩷", "❤️", "1️⃣", "(^^)", ".", "\u{200b}", "\u{3164}")
  expect sound(name + decoration) == sound(name)
}

test "the cue gives the reading that the particle was chosen for" {
  expect speech_of("★민지 팬★") == Speech { syllables: 3, cue: none }
  expect speech_of("Luna7♡") == Speech { syllables: 3, cue: "루나 칠" }
  expect speech_of("민지2000") == Speech { syllables: 4, cue: "민지 이천" }
  expect speech_of("0412 1004 10") == Speech { syllables: 7, cue: "공사일이 천사 십" }
  expect speech_of("Z.x.q_Moon") == Speech { syllables: 4, cue: "z.x.q 문" }
}

test "an emoticon isn't read as a number or a letter" {
  expect sound(each("민지<3", "Luna <333")) == :known(:vowel)
  expect sound("민지^0^") == :unlisted("^0")
  expect sound("민지0ㅅ0") == :unlisted("0ㅅ0")
  expect sound("민준:S") == :unlisted(":s")
  expect sound("민준S_S") == :unlisted("s_s")
}

test "a unit or a lost character isn't skipped for what comes before it" {
  end = each("1000$", "$1000", "1000°", "1000‱", "℡", "\u{fffd}")
  expect sound("민지{end}♡") == :unlisted(end)
}

test "a Tibetan mark that decorates a foreign word isn't part of it" {
  expect sound("Moon\u{f80}\u{f72}") == :known(:consonant)
}

test "a Hangul filler beside a heart, a face or an amount is read as a space" {
  filler = each("\u{3164}", "\u{ffa0}", "\u{115f}", "\u{1160}")
  expect sound("민지<3{filler}") == :known(:vowel)
  expect speech_of("민지<3{filler}") == Speech { syllables: 2, cue: none }
  expect sound("민지:3{filler}") == :unlisted(":3")
  expect sound("민지100${filler}") == :unlisted("100$")
  expect sound("민지{filler}0_0") == :unlisted("0_0")
}

const silent_words = "ෆ ㅋㅋ xx x3 t_t"

test "a name ends as its last word that isn't silent does" {
  (name, expected) = each(
    ("민준ෆ", FinalSound.known(:consonant)),
    ("★하늘ㅋㅋ★", :known(:rieul)),
    ("xX_Luna_Ｘｘ", :known(:vowel)),
    ("민지7 ㅋㅋ♡ ෆ", :known(:rieul)),
    ("민지ෆ7", :known(:rieul)),
    ("민지x3", :known(:vowel)),
    ("민준T_T", :known(:consonant)),
    ("민준Zxq ෆ", :unlisted("zxq")),
    ("민준ෆ300 ෆ", :unlisted("300")),
    ("민준ㅋㅋㅋ", :unlisted("ㅋㅋㅋ")),
    ("민준ㅋㅋෆ", :unlisted("ㅋㅋෆ")),
    ("민준7ㅋㅋ", :unlisted("7ㅋㅋ")),
    ("Luna♡ㅋㅋ", :unlisted("luna♡ㅋㅋ")),
    ("ෆ", :nothing_spoken),
    ("♡ㅋㅋ ෆ♡", :nothing_spoken),
  )
  expect sound_of(name, samples.tables_with_silent(silent_words)) == expected
}

test "a silent word takes no time, and makes a cue that leaves it out" {
  (name, syllables, cue) = each(
    ("민준ෆ", 2, "민준"),
    ("ෆ소라", 2, "소라"),
    ("별ෆ ㅋㅋ빛", 2, "별 빛"),
    ("ㅋㅋ-7", 1, "칠"),
    ("Zxq ෆ 공주", 5, "zxq 공주"),
  )
  expect Speech.of(Glyphs.of_nickname(name), samples.tables_with_silent(silent_words))
    == Speech { syllables, cue }
}
