// Finds the final sound of a name, which chooses its particle.
import ./glyphs { Glyph }
import ./lookup
import ./numbers
import ./particles { Ending }
import ./tables { Tables }
import ./words { is_decoration, text_of, without_trailing_decorations }

pub type FinalSound =
  | known(Ending)
  | unlisted(Text)  // The tables lack this word or number.
  | nothing_spoken  // There's nothing but decorations and silent words.

// The name up to the end of its last word that isn't silent.
pub spec fn without_silent_end(glyphs: [Glyph], tables: Tables) -> [Glyph] {
  claim result.size <= glyphs.size

  name = without_trailing_decorations(glyphs)
  if name.is_empty() or not tables.is_marked_silent(words.last_word(name)) { return name }
  without_silent_end(name[..name.size - words.last_word(name).size], tables)
}

pub fn final_sound(glyphs: [Glyph], tables: Tables) -> FinalSound {
  claim never panics
  claim (result is :nothing_spoken) == without_silent_end(glyphs, tables).is_empty()

  // **Never guessed.** The sound comes from the last syllable that's spoken, or else from a table.
  claim if without_silent_end(glyphs, tables).last() is some(last) {
    word = words.last_word(without_silent_end(glyphs, tables))
    if last.kind is :syllable(ending) {
      result == :known(ending)
    } else if tables.words.get(text_of(word)) is some(:spoken(reading)) {
      result == :known(reading.ending)
    } else if lookup.final_number(word) is some(number) {
      if numbers.ending_of(number, tables.digits) is some(ending) {
        result == :known(ending)
      } else {
        result is :unlisted(missing) and missing == text_of(number)
      }
    } else {
      result is :unlisted(missing) and missing == text_of(word)
    }
  }

  claim if result is :known(ending) {
    lookup.ending_of(
      lookup.read_word(words.last_word(without_silent_end(glyphs, tables)), tables).last()
    ) == ending
  }

  var name = without_trailing_decorations(glyphs)
  while not name.is_empty() {
    decreases name.size
    invariant if name.last() is some(last) { not is_decoration(last) }
    invariant without_silent_end(name, tables) == without_silent_end(glyphs, tables)

    prove without_trailing_decorations(name) == name
    word = words.last_word(name)
    prove words.is_word(word)
    parts = lookup.read_word(word, tables)
    prove (parts[parts.size - 1] is :silent(_)) == tables.is_marked_silent(word)
    prove if not tables.is_marked_silent(word) { without_silent_end(glyphs, tables) == name }
    match parts[parts.size - 1] {
      :hangul(reading) | :listed(reading) => return :known(reading.ending)
      :unknown(missing) => return :unlisted(text_of(missing))
      :silent(_) => name = without_trailing_decorations(name[..name.size - word.size])
    }
  }

  :nothing_spoken
}

// Whatever else the tables hold, a Hangul name followed by a number such as 0412 isn't queried if
// its digits are listed, and takes no other digit's particle than the last one's.
pub proof fn last_digit_decides(tables: Tables, name: [Glyph], start: Size) {
  require 0 < start < name.size and name[start - 1].kind is :syllable(_)
  require every at in start..name.size {
    name[at].kind is :digit and tables.digits.has(name[at].text)
  }

  require name[name.size - 1].text != "0"
  require not tables.words.has(text_of(name[start..]))
    and not tables.digits.has(text_of(name[start..]))
  claim final_sound(name, tables) == :known(tables.digits[name[name.size - 1].text].ending)

  number = name[start..]
  prove without_trailing_decorations(name) == name
  prove words.last_word(name).size == number.size
  prove words.last_word(name) == number
  prove lookup.final_number(number) == number
  prove numbers.entries_for(number, tables.digits)
    == number.map(digit => tables.digits.get(digit.text))
  prove numbers.ending_of(number, tables.digits) == tables.digits[name[name.size - 1].text].ending
}

// **Trailing decorations never change the final sound,** nor whether it's known.
pub proof fn decorations_change_nothing(tables: Tables, name: [Glyph], decorated: [Glyph]) {
  require name.size <= decorated.size and decorated[..name.size] == name
  require every at in name.size..decorated.size { decorated[at].kind is :gap | :ornament }
  claim final_sound(decorated, tables) == final_sound(name, tables)
}
