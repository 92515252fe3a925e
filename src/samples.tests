// Tables, characters and helpers that several modules' tests share.
import unicode
import ./glyphs { Glyphs }
import ./readings { Reading }
import ./sounds { FinalSound }
import ./speech { Speech }
import ./tables { Pronunciation, Tables }
import ./words { text_of }

// Reads entries such as "1=일 2=이".
pub fn entries(text: Str) -> Map<Text, Reading> {
  var entries = Map<Text, Reading>()
  for entry in text.words() {
    (written, some(hangul)) = entry.cut('=') else panic("an entry has an =")
    entries[written] = Reading.of_hangul(Glyphs.of_text(hangul)) else panic("a reading is Hangul")
  }

  entries
}

// Reads entries such as "luna=루나 ෆ=-".
pub fn word_entries(text: Str) -> Map<Text, Pronunciation> {
  var listed = Map<Text, Pronunciation>()
  for entry in text.words() {
    if entry.strip_suffix("=-") is some(written) {
      listed[written] = :silent
    } else {
      for written, reading in entries(entry) { listed[written] = :spoken(reading) }
    }
  }

  listed
}

pub fn tables() -> Tables {
  Tables {
    digits: entries("0=공 1=일 2=이 3=삼 4=사 5=오 6=육 7=칠 8=팔 9=구 10=십 1000=천 1004=천사"),
    words: word_entries("luna=루나 moon=문 angel=엔젤 me=미 s=에스 2ne1=투애니원 ㅋㅋ=크크"),
  }
}

// Returns those tables with some words marked as silent, such as "ෆ ㅋㅋ".
pub fn tables_with_silent(silent_words: Str) -> Tables {
  var listed = tables()
  for word in silent_words.words() { listed.words[word] = :silent }
  listed
}

// Returns the text as the tables and the book compare it.
pub fn plain_text(text: Str) -> Text { text_of(Glyphs.of_nickname(text)) }

pub fn sound_of(nickname: Str, listed: Tables) -> FinalSound {
  sounds.final_sound(Glyphs.of_nickname(nickname), listed)
}

// Returns all that the script takes from a name: its final sound, its timing and its cue.
pub fn read_aloud(nickname: Str, listed: Tables) -> (FinalSound, Speech) {
  glyphs = Glyphs.of_nickname(nickname)
  (sounds.final_sound(glyphs, listed), Speech.of(glyphs, listed))
}

pub fn chars_with(property: Str) -> List<Char> {
  ranges = unicode.property_ranges(property) else panic("{property} is a property")
  var chars = List<Char>()
  for range in ranges.chunks(2) {
    for code in range[0]..=range[1] {
      chars.push(Char.of(u32(code)) else panic("{property} has only characters"))
    }
  }

  chars
}

// Each has the variation selector that a phone types. The ASCII ones are only emoji as keycaps.
pub const emoji: List<Text> =
  chars_with("Emoji").filter(char => Int(char) >= 0x80).map(char => "{char}\u{fe0f}")

pub const keycaps: List<Text> = "0123456789#*".char_list().map(key => "{key}\u{fe0f}\u{20e3}")

pub fn without_selector(text: Str) -> Text { text.replace("\u{fe0f}", "") }
