// A second opinion on Python's decomposition, in arithmetic that claims can use.
import ./particles { Ending }

// Returns none unless the bytes are one Hangul syllable in UTF-8. Unicode orders the syllables so
// that their 28 finals repeat: none comes first, and ㄹ ninth.
pub fn ending_of(syllable: [u8]) -> Ending? {
  [lead, middle, trail] = syllable else return none
  if lead is not 0xe0..=0xef or middle is not 0x80..=0xbf or trail is not 0x80..=0xbf {
    return none
  }

  code = (Int(lead) - 0xe0) * 4096 + (Int(middle) - 0x80) * 64 + (Int(trail) - 0x80)
  if not (Int('가') <= code <= Int('힣')) { return none }
  match (code - Int('가')) % 28 {
    0 => :vowel
    8 => :rieul
    else => :consonant
  }
}

// The text's last character is a Hangul syllable, which ends this way.
pub spec fn ends_in(text: [u8], ending: Ending) -> Bool {
  text.size >= 3 and ending_of(text[text.size - 3..]) == ending
}
