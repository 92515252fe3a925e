// Tables and characters that several modules' tests share.
import unicode
import ./glyphs { Glyphs }
import ./readings { Reading }
import ./sounds { FinalSound }
import ./speech { Speech }
import ./tables { Pronunciation, Tables }

// Reads entries such as "1=일 2=이".
pub fn entries(text: Str) -> Map<Text, Reading> {
  var entries = Map<Text, Reading>()
  for entry in text.words() {
    (written, some(hangul)) = entry.cut('=') else panic("an entry has an =")
    entries[written] = Reading.of_hangul(Glyphs.of_text(hangul)) else panic("a reading is Hangul")
  }

  entries
}

// Reads entries such as "luna=루나 ෆ=-".
pub fn word_entries(text: Str) -> Map<Text, Pronunciation> {
  var words = Map<Text, Pronunciation>()
  for entry in text.words() {
    if entry.strip_suffix("=-") is some(written) {
      words[written] = :silent
    } else {
      for written, reading in entries(entry) { words[written] = :spoken(reading) }
    }
  }

  words
}

pub fn tables() -> Tables {
  Tables {
    digits: entries("0=공 1=일 2=이 3=삼 4=사 5=오 6=육 7=칠 8=팔 9=구 10=십 1000=천 1004=천사"),
    words: word_entries("luna=루나 moon=문 angel=엔젤 me=미 s=에스 2ne1=투애니원 ㅋㅋ=크크"),
  }
}

pub fn sound_of(nickname: Str, listed: Tables) -> FinalSound {
  sounds.final_sound(Glyphs.of_nickname(nickname), listed)
}

// Returns all that the script takes from a name: its final sound, its timing and its cue.
pub fn read_aloud(nickname: Str, listed: Tables) -> (FinalSound, Speech) {
  glyphs = Glyphs.of_nickname(nickname)
  (sounds.final_sound(glyphs, listed), Speech.of(glyphs, listed))
}

pub fn chars_with(property: Str) -> List<Char> {
  ranges = unicode.property_ranges(property) else panic("{property} is a property")
  var chars = List<Char>()
  for range in ranges.chunks(2) {
    for code in range[0]..=range[1] {
      chars.push(Char.of(u32(code)) else panic("{property} has only characters"))
    }
  }

  chars
}
