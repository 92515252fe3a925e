// Works out how a text is read aloud, from its Hangul and the agency's tables.
part proofs/sounds

import ./glyphs { Glyph }
import ./hangul
import ./numbers
import ./particles { Ending }
import ./readings { Reading }
import ./tables { Tables }
import ./words { is_decoration, is_digit, is_syllable, text_of, without_trailing_decorations }

// The digits that a word ends with, unless decorations join them to other digits, as in 3.10.
spec fn final_number(word: [Glyph]) -> [Glyph]? {
  start = (word.find_last_where(glyph => glyph.kind is not :digit) else -1) + 1
  previous = word[..start].find_last_where(glyph => glyph.kind is not :gap | :ornament)
  if start == word.size or (previous is some(at) and word[at].kind is :digit) { return none }
  word[start..]
}

type Part = hangul(Reading) | listed(Reading) | silent | unknown([Glyph])

fn look_up(word: [Glyph], tables: Tables) -> Part {
  match tables.entry(word) {
    some(:spoken(reading)) => :listed(reading)
    some(:silent) => :silent
    none => :unknown(word)
  }
}

// A word takes as many syllables as its reading has, none if it's silent, or else one for each
// letter.
spec fn listed_syllables(word: [Glyph], tables: Tables) -> Int {
  match tables.words.get(text_of(word)) {
    some(:spoken(reading)) => reading.text.char_count()
    some(:silent) => 0
    none => words.without_decorations(word).size
  }
}

spec fn word_syllables(word: [Glyph], tables: Tables) -> Int {
  if every glyph in word { glyph.kind is :syllable(_) } { return word.size }
  if tables.words.has(text_of(word)) { return listed_syllables(word, tables) }
  number = final_number(word) else return listed_syllables(word, tables)
  stem = without_trailing_decorations(word[..word.size - number.size])
  (if stem.is_empty() { 0 } else { listed_syllables(stem, tables) })
    + if numbers.ending_of(number, tables.digits) is none {
      number.size
    } else {
      numbers.syllables_in(numbers.entries_for(number, tables.digits))
    }
}

pub spec fn text_syllables(glyphs: [Glyph], tables: Tables) -> Int {
  words.split(glyphs).sum(word => word_syllables(word, tables))
}

spec fn syllables_of(part: Part) -> Int {
  match part {
    :hangul(reading) | :listed(reading) => reading.text.char_count()
    :silent => 0
    :unknown(word) => words.without_decorations(word).size
  }
}

spec fn ending_of(part: Part?) -> Ending? {
  if part is some(:hangul(reading) | :listed(reading)) { reading.ending } else { none }
}

// A silent word is one silent part, and any other word's last part is spoken.
spec fn is_read_as(word: [Glyph], parts: [Part], tables: Tables) -> Bool {
  if tables.is_marked_silent(word) { return parts == [:silent] }
  parts.last() is some(last) and last is not :silent
}

// Returns the word as one part, or as two if it's a name followed by a number, such as Luna7.
// Letters are only looked up as a whole word, since the end of "Rhyme" doesn't sound like "me".
fn read_word(word: [Glyph], tables: Tables) -> List<Part> {
  claim result.size > 0
  claim if words.is_word(word) {
    result.sum(part => syllables_of(part)) == word_syllables(word, tables)
  }

  claim if words.is_word(word) { is_read_as(word, result, tables) }
  claim if words.is_word(word) and word.last()?.kind is some(:syllable(ending)) {
    ending_of(result.last()) == ending
  }

  claim if Reading.of_hangul(word) is some(reading) { result == [:hangul(reading)] }
  claim if word.last() is some(last) and last.kind is :letter | :digit {
    part = result[result.size - 1]
    if tables.words.get(text_of(word)) is some(:spoken(reading)) {
      part == :listed(reading)
    } else if tables.words.get(text_of(word)) is some(:silent) {
      result == [:silent]
    } else if final_number(word) is some(number) {
      if numbers.reading_of(number, tables.digits) is some(reading) {
        part == :listed(reading) and numbers.ending_of(number, tables.digits) == reading.ending
      } else {
        part == :unknown(number) and numbers.ending_of(number, tables.digits) is none
      }
    } else {
      part == :unknown(word)
    }
  }

  if Reading.of_hangul(word) is some(reading) { return [:hangul(reading)] }

  whole = look_up(word, tables)
  number_start = words.start_of_last_run(word, is_digit)
  if whole is :listed(_) | :silent or number_start == word.size { return [whole] }

  // The digits that end 1,000 or 3.10 aren't a number of their own.
  stem = without_trailing_decorations(word[..number_start])
  if stem.last() is some(last) and is_digit(last) { return [whole] }

  digits = word[number_start..]
  prove final_number(word) == digits
  number: Part = if numbers.reading_of(digits, tables.digits) is some(read) {
    :listed(read)
  } else {
    :unknown(digits)
  }

  if stem.is_empty() { [number] } else { [look_up(stem, tables), number] }
}

pub type FinalSound =
  | known(Ending)
  | unlisted(Text)  // The tables lack this word or number.
  | nothing_spoken  // There's nothing but decorations and silent words.

// The name up to the end of its last word that isn't silent.
spec fn without_silent_end(glyphs: [Glyph], tables: Tables) -> [Glyph] {
  claim result.size <= glyphs.size

  name = without_trailing_decorations(glyphs)
  if name.is_empty() or not tables.is_marked_silent(words.last_word(name)) { return name }
  without_silent_end(name[..name.size - words.last_word(name).size], tables)
}

pub fn final_sound(glyphs: [Glyph], tables: Tables) -> FinalSound {
  claim never panics
  claim (result is :nothing_spoken) == without_silent_end(glyphs, tables).is_empty()

  // **Never guessed.** The sound comes from the last syllable that's spoken, or else from a table.
  claim if without_silent_end(glyphs, tables).last() is some(last) {
    word = words.last_word(without_silent_end(glyphs, tables))
    if last.kind is :syllable(ending) {
      result == :known(ending)
    } else if tables.words.get(text_of(word)) is some(:spoken(reading)) {
      result == :known(reading.ending)
    } else if final_number(word) is some(number) {
      if numbers.ending_of(number, tables.digits) is some(ending) {
        result == :known(ending)
      } else {
        result is :unlisted(missing) and missing == text_of(number)
      }
    } else {
      result is :unlisted(missing) and missing == text_of(word)
    }
  }

  claim if result is :known(ending) {
    ending_of(read_word(words.last_word(without_silent_end(glyphs, tables)), tables).last())
      == ending
  }

  var name = without_trailing_decorations(glyphs)
  while not name.is_empty() {
    decreases name.size
    invariant if name.last() is some(last) { not is_decoration(last) }
    invariant without_silent_end(name, tables) == without_silent_end(glyphs, tables)

    prove without_trailing_decorations(name) == name
    word = words.last_word(name)
    prove words.is_word(word)
    parts = read_word(word, tables)
    prove (parts[parts.size - 1] is :silent) == tables.is_marked_silent(word)
    prove if not tables.is_marked_silent(word) { without_silent_end(glyphs, tables) == name }
    match parts[parts.size - 1] {
      :hangul(reading) | :listed(reading) => return :known(reading.ending)
      :unknown(missing) => return :unlisted(text_of(missing))
      :silent => name = without_trailing_decorations(name[..name.size - word.size])
    }
  }

  :nothing_spoken
}

// Returns the name from the first thing in it that's spoken to the last.
pub fn spoken_span(glyphs: [Glyph], tables: Tables) -> [Glyph] {
  var name = words.without_outer_decorations(glyphs)
  for word in reverse words.split(glyphs) {
    if read_word(word, tables) is not [:silent] { break }
    name = without_trailing_decorations(name[..name.size - word.size])
  }

  for word in words.split(name) {
    match read_word(word, tables) {
      [:silent] => name = words.without_outer_decorations(name[word.size..])
      [:silent, _number] => return name[words.start_of_last_run(word, is_digit)..]
      else => break
    }
  }

  name
}

// Whatever else the tables hold, a Hangul name followed by a number such as 0412 isn't queried if
// its digits are listed, and takes no other digit's particle than the last one's.
pub proof fn last_digit_decides(tables: Tables, name: [Glyph], start: Size) {
  require 0 < start < name.size and name[start - 1].kind is :syllable(_)
  require every at in start..name.size {
    name[at].kind is :digit and tables.digits.has(name[at].text)
  }

  require name[name.size - 1].text != "0"
  require not tables.words.has(text_of(name[start..]))
    and not tables.digits.has(text_of(name[start..]))
  claim final_sound(name, tables) == :known(tables.digits[name[name.size - 1].text].ending)

  number = name[start..]
  prove without_trailing_decorations(name) == name
  prove words.last_word(name).size == number.size
  prove words.last_word(name) == number
  prove final_number(number) == number
  prove numbers.entries_for(number, tables.digits)
    == number.map(digit => tables.digits.get(digit.text))
  prove numbers.ending_of(number, tables.digits) == tables.digits[name[name.size - 1].text].ending
}

// **Trailing decorations never change the final sound,** nor whether it's known.
pub proof fn decorations_change_nothing(tables: Tables, name: [Glyph], decorated: [Glyph]) {
  require name.size <= decorated.size and decorated[..name.size] == name
  require every at in name.size..decorated.size { decorated[at].kind is :gap | :ornament }
  claim final_sound(decorated, tables) == final_sound(name, tables)
}

// `cue` tells the performer how to read the text. It's none if the tables had nothing to add.
pub data Speech { syllables: Size, cue: Text? }

fn Part.syllables(self) -> Size {
  claim result == syllables_of(self)

  match self {
    :hangul(reading) | :listed(reading) => reading.syllables()
    :silent => 0
    :unknown(word) => word.count(glyph => not is_decoration(glyph))  // This is only for timing.
  }
}

fn Part.text(self) -> Text? {
  match self {
    :hangul(reading) | :listed(reading) => reading.text
    :silent => none
    :unknown(word) => text_of(word)
  }
}

spec fn last_spoken(parts: [Part]) -> Part? { parts.filter(part => part is not :silent).last() }

fn cue_for(parts: [Part]) -> Text? {
  claim (result is not none) == parts.any(part => part is :listed(_) | :silent)
  claim if result is some(cue) and last_spoken(parts) is some(:hangul(reading) | :listed(reading)) {
    hangul.ends_in(cue, reading.ending)
  }

  // **A silent word adds nothing to the cue,** not even a space.
  claim if result is some(cue) {
    cue == parts.filter(part => part is not :silent).map(part => part.text() else "").join(" ")
  }

  if not parts.any(part => part is :listed(_) | :silent) { return none }
  spoken = parts.filter_map(part => part.text())
  spoken.join(" ")
}

spec fn spoken_words(glyphs: [Glyph], tables: Tables) -> [[Glyph]] {
  words.split(glyphs).filter(word => not tables.is_marked_silent(word))
}

pub spec fn has_silent_word(glyphs: [Glyph], tables: Tables) -> Bool {
  any word in words.split(glyphs) { tables.is_marked_silent(word) }
}

fn parts_of(glyphs: [Glyph], tables: Tables) -> List<Part> {
  claim result.sum(part => syllables_of(part)) == text_syllables(glyphs, tables)
  claim if final_sound(glyphs, tables) is :known(ending) {
    ending_of(last_spoken(result)) == ending
  }

  claim every word in words.split(glyphs) {
    if tables.is_marked_silent(word) { result.has(:silent) }
  }

  claim if result.last() is some(:hangul(reading)) {
    without_trailing_decorations(glyphs).last() is some(last)
      and last.kind == :syllable(reading.ending)
  }

  all_words = words.split(glyphs)
  parts = all_words.flat_map(word => read_word(word, tables))
  prove if all_words.last() is some(word) { parts.last() == read_word(word, tables).last() }
  spec pieces = all_words.map(word => read_word(word, tables))
  prove parts == pieces.flat_map(piece => piece) by {
    flat_map_same(all_words, word => read_word(word, tables), pieces, piece => piece)
  }

  prove every piece in pieces {
    if piece == [:silent] { parts.has(:silent) }
  }

  prove every at, word in all_words {
    if tables.is_marked_silent(word) { pieces[at] == [:silent] }
  }

  proof parts_add_up(tables, all_words, word => read_word(word, tables))
  proof last_spoken_word_decides(tables, glyphs, pieces)

  parts
}

pub fn speech_of(glyphs: [Glyph], tables: Tables) -> Speech {
  // **The cue ends in the name's final sound.** Only a name that ends in Hangul can go without one.
  claim if final_sound(glyphs, tables) is :known(ending) {
    if result.cue is some(cue) {
      hangul.ends_in(cue, ending)
    } else {
      without_trailing_decorations(glyphs).last() is some(last) and last.kind == :syllable(ending)
    }
  }

  claim result.syllables == text_syllables(glyphs, tables)

  // **A silent word takes no time,** and there's a cue to tell the performer to skip it.
  claim result.syllables == spoken_words(glyphs, tables).sum(word => word_syllables(word, tables))
  claim if has_silent_word(glyphs, tables) { result.cue is not none }

  // **No Hangul goes untimed,** whatever is around it.
  claim result.syllables >= glyphs.count(is_syllable)
  claim if not glyphs.any(glyph => glyph.kind is :letter | :digit) {
    result.syllables == glyphs.count(is_syllable)
  }

  parts = parts_of(glyphs, tables)
  proof silence_is_untimed(tables, words.split(glyphs))
  proof hangul_is_timed(tables, words.split(glyphs))
  Speech { syllables: parts.sum(part => part.syllables()), cue: cue_for(parts) }
}
