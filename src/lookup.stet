// Finds how each word is read, from its own Hangul or from the agency's tables.
import ./glyphs { Glyph }
import ./numbers
import ./particles { Ending }
import ./readings { Reading }
import ./tables { Tables }
import ./timing
import ./words { is_decoration, is_digit, text_of, without_trailing_decorations }

// A word, or one half of a word that ends in a number. A part with no reading keeps its glyphs.
pub type Part = hangul(Reading) | listed(Reading) | silent([Glyph]) | unknown([Glyph])

pub fn Part.syllables(self) -> Size {
  claim result == timing.syllables_of(self)

  match self {
    :hangul(reading) | :listed(reading) => reading.syllables()
    :silent(_) => 0
    :unknown(word) => word.count(glyph => not is_decoration(glyph))  // This is only for timing.
  }
}

pub fn Part.text(self) -> Text? {
  match self {
    :hangul(reading) | :listed(reading) => reading.text
    :silent(_) => none
    :unknown(word) => text_of(word)
  }
}

// The digits that a word ends with, unless decorations join them to other digits, as in 3.10.
pub spec fn final_number(word: [Glyph]) -> [Glyph]? {
  start = (word.find_last_where(glyph => glyph.kind is not :digit) else -1) + 1
  previous = word[..start].find_last_where(glyph => glyph.kind is not :gap | :ornament)
  if start == word.size or (previous is some(at) and word[at].kind is :digit) { return none }
  word[start..]
}

pub spec fn ending_of(part: Part?) -> Ending? {
  if part is some(:hangul(reading) | :listed(reading)) { reading.ending } else { none }
}

// A silent word is one silent part, and any other word's last part is spoken.
pub spec fn is_read_as(word: [Glyph], parts: [Part], tables: Tables) -> Bool {
  if tables.is_marked_silent(word) { return parts == [:silent(word)] }
  parts.last() is some(last) and last is not :silent(_)
}

fn look_up(word: [Glyph], tables: Tables) -> Part {
  match tables.entry(word) {
    some(:spoken(reading)) => :listed(reading)
    some(:silent) => :silent(word)
    none => :unknown(word)
  }
}

// Returns the word as one part, or as two if it's a name followed by a number, such as Luna7.
// Letters are only looked up as a whole word, since the end of "Rhyme" doesn't sound like "me".
pub fn read_word(word: [Glyph], tables: Tables) -> List<Part> {
  claim result.size > 0
  claim if words.is_word(word) {
    result.sum(part => timing.syllables_of(part)) == timing.word_syllables(word, tables)
  }

  claim if words.is_word(word) { is_read_as(word, result, tables) }
  claim if words.is_word(word) and word.last()?.kind is some(:syllable(ending)) {
    ending_of(result.last()) == ending
  }

  claim if Reading.of_hangul(word) is some(reading) { result == [:hangul(reading)] }
  claim if word.last() is some(last) and last.kind is :letter | :digit {
    part = result[result.size - 1]
    if tables.words.get(text_of(word)) is some(:spoken(reading)) {
      part == :listed(reading)
    } else if tables.words.get(text_of(word)) is some(:silent) {
      result == [:silent(word)]
    } else if final_number(word) is some(number) {
      if numbers.reading_of(number, tables.digits) is some(reading) {
        part == :listed(reading) and numbers.ending_of(number, tables.digits) == reading.ending
      } else {
        part == :unknown(number) and numbers.ending_of(number, tables.digits) is none
      }
    } else {
      part == :unknown(word)
    }
  }

  if Reading.of_hangul(word) is some(reading) { return [:hangul(reading)] }

  whole = look_up(word, tables)
  number_start = words.start_of_last_run(word, is_digit)
  if whole is :listed(_) | :silent(_) or number_start == word.size { return [whole] }

  // The digits that end 1,000 or 3.10 aren't a number of their own.
  stem = without_trailing_decorations(word[..number_start])
  if stem.last() is some(last) and is_digit(last) { return [whole] }

  digits = word[number_start..]
  prove final_number(word) == digits
  number: Part = if numbers.reading_of(digits, tables.digits) is some(read) {
    :listed(read)
  } else {
    :unknown(digits)
  }

  if stem.is_empty() { [number] } else { [look_up(stem, tables), number] }
}

// Returns the name from the first thing in it that's spoken to the last.
pub fn spoken_span(glyphs: [Glyph], tables: Tables) -> [Glyph] {
  var name = words.without_outer_decorations(glyphs)
  for word in reverse words.split(glyphs) {
    if read_word(word, tables) is not [:silent(_)] { break }
    name = without_trailing_decorations(name[..name.size - word.size])
  }

  // A word may begin with a silent part and still be spoken, as ෆ7 is, so only that part is
  // dropped.
  for word in words.split(name) {
    parts = read_word(word, tables)
    :silent(skipped) = parts[0] else break
    name = words.without_outer_decorations(name[skipped.size..])
    if parts.size > 1 { break }
  }

  name
}
