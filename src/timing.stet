// Says how many syllables a text takes, for claims. None of this runs: speech.stet does the count.
import ./glyphs { Glyph }
import ./lookup { Part }
import ./numbers
import ./tables { Tables }
import ./words { is_syllable, text_of, without_decorations }

// A word takes as many syllables as its reading has, none if it's silent, or else one for each
// letter.
spec fn listed_syllables(word: [Glyph], tables: Tables) -> Int {
  match tables.words.get(text_of(word)) {
    some(:spoken(reading)) => reading.text.char_count()
    some(:silent) => 0
    none => without_decorations(word).size
  }
}

pub spec fn word_syllables(word: [Glyph], tables: Tables) -> Int {
  if every glyph in word { glyph.kind is :syllable(_) } { return word.size }
  if tables.words.has(text_of(word)) { return listed_syllables(word, tables) }
  number = lookup.final_number(word) else return listed_syllables(word, tables)
  stem = words.without_trailing_decorations(word[..word.size - number.size])
  (if stem.is_empty() { 0 } else { listed_syllables(stem, tables) })
    + if numbers.ending_of(number, tables.digits) is none {
      number.size
    } else {
      numbers.syllables_in(numbers.entries_for(number, tables.digits))
    }
}

pub spec fn text_syllables(glyphs: [Glyph], tables: Tables) -> Int {
  words.split(glyphs).sum(word => word_syllables(word, tables))
}

pub spec fn syllables_of(part: Part) -> Int {
  match part {
    :hangul(reading) | :listed(reading) => reading.text.char_count()
    :silent(_) => 0
    :unknown(word) => without_decorations(word).size
  }
}

pub proof fn hangul_is_timed(tables: Tables, list: [[Glyph]]) {
  require every word in list { words.is_word(word) }
  claim list.sum(word => word_syllables(word, tables))
    >= list.flat_map(word => without_decorations(word)).count(is_syllable)
  claim if list.flat_map(word => without_decorations(word)).all(is_syllable) {
    list.sum(word => word_syllables(word, tables))
      == list.flat_map(word => without_decorations(word)).size
  }

  if list.last() is some(last) {
    earlier = list[..list.size - 1]
    hangul_is_timed(tables, earlier)
    word_is_timed(tables, last)
    prove list.sum(word => word_syllables(word, tables))
      == earlier.sum(word => word_syllables(word, tables)) + word_syllables(last, tables)
    prove list.flat_map(word => without_decorations(word))
      == earlier.flat_map(word => without_decorations(word)) + without_decorations(last)
    count_join(
      earlier.flat_map(word => without_decorations(word)),
      without_decorations(last),
      is_syllable,
    )
  }
}

proof fn word_is_timed(tables: Tables, word: [Glyph]) {
  require words.is_word(word)
  claim word_syllables(word, tables) >= without_decorations(word).count(is_syllable)
  claim if without_decorations(word).all(is_syllable) {
    word_syllables(word, tables) == without_decorations(word).size
  }
}

pub proof fn parts_add_up(tables: Tables, list: [[Glyph]], read: fn([Glyph]) -> List<Part>) {
  require every word in list {
    read(word).sum(part => syllables_of(part)) == word_syllables(word, tables)
  }

  claim list.flat_map(read).sum(part => syllables_of(part))
    == list.sum(word => word_syllables(word, tables))
}

pub proof fn silence_is_untimed(tables: Tables, list: [[Glyph]]) {
  require every word in list { words.is_word(word) }
  claim list.sum(word => word_syllables(word, tables))
    == list
      .filter(word => not tables.is_marked_silent(word))
      .sum(word => word_syllables(word, tables))

  prove every word in list {
    if tables.is_marked_silent(word) { word_syllables(word, tables) == 0 }
  }
}
