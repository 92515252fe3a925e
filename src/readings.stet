// A reading says in Hangul how a word, a number or a whole name is read aloud.
import unicode
import ./glyphs { Glyph, Glyphs }
import ./hangul
import ./particles { Ending }
import ./sheets { Mistake }
import ./words { is_syllable, text_of }

// The text has nothing but Hangul syllables.
pub type Reading { pub readonly text: Text, pub readonly ending: Ending }
  // **A reading ends as its own last syllable does.**
  claim hangul.ends_in(@text, @ending)

// Returns none unless the glyphs are Hangul syllables, with or without gaps between them.
pub fn Reading.of_hangul(glyphs: [Glyph]) -> Reading? {
  claim (result is not none)
    == (glyphs.last()?.kind is some(:syllable(_))
      and every glyph in glyphs { glyph.kind is :syllable(_) | :gap })
  claim if result is some(reading) { reading.text == text_of(glyphs.filter(is_syllable)) }
  claim if result is some(reading) { reading.syllables() == glyphs.count(is_syllable) }

  :syllable(ending) = (try glyphs.last()).kind else return none
  if not glyphs.all(glyph => is_syllable(glyph) or glyph.kind is :gap) { return none }
  proof one_char_each(glyphs.filter(is_syllable))
  Reading { text: text_of(glyphs.filter(is_syllable)), ending }
}

pub fn Reading.syllables(self) -> Size { @text.char_count() }

pub fn Reading.append(edit self, next: Reading) {
  @text.add(next.text)
  @ending = next.ending
}

pub fn parse(text: Str, line: Int) -> Reading {
  Reading.of_hangul(Glyphs.of_text(unicode.trim(text)))
    else fail Mistake { line, message: "a reading must be whole Hangul syllables" }
}

proof fn one_char_each(syllables: [Glyph]) {
  require every glyph in syllables { is_syllable(glyph) }
  claim syllables.flat_map(glyph => glyph.text.bytes).char_count() == syllables.size

  if syllables.last() is some(last) {
    one_char_each(syllables[..syllables.size - 1])
    prove last.text.bytes.char_count() == 1
  }
}
