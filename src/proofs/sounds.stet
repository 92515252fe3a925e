// Lemmas about counting syllables, and skipping silent words.
part of sounds

proof fn hangul_is_timed(tables: Tables, list: [[Glyph]]) {
  require every word in list { words.is_word(word) }
  claim list.sum(word => word_syllables(word, tables))
    >= list.flat_map(word => words.without_decorations(word)).count(is_syllable)
  claim if list.flat_map(word => words.without_decorations(word)).all(is_syllable) {
    list.sum(word => word_syllables(word, tables))
      == list.flat_map(word => words.without_decorations(word)).size
  }

  if list.last() is some(last) {
    earlier = list[..list.size - 1]
    hangul_is_timed(tables, earlier)
    word_is_timed(tables, last)
    prove list.sum(word => word_syllables(word, tables))
      == earlier.sum(word => word_syllables(word, tables)) + word_syllables(last, tables)
    prove list.flat_map(word => words.without_decorations(word))
      == earlier.flat_map(word => words.without_decorations(word)) + words.without_decorations(last)
    count_join(
      earlier.flat_map(word => words.without_decorations(word)),
      words.without_decorations(last),
      is_syllable,
    )
  }
}

proof fn word_is_timed(tables: Tables, word: [Glyph]) {
  require words.is_word(word)
  claim word_syllables(word, tables) >= words.without_decorations(word).count(is_syllable)
  claim if words.without_decorations(word).all(is_syllable) {
    word_syllables(word, tables) == words.without_decorations(word).size
  }
}

proof fn last_spoken_word_decides(tables: Tables, glyphs: [Glyph], pieces: [List<Part>]) {
  require pieces.size == words.words_in(glyphs).size
  require every at, word in words.words_in(glyphs) { is_read_as(word, pieces[at], tables) }
  claim if not without_silent_end(glyphs, tables).is_empty() {
    at = words.words_in(without_silent_end(glyphs, tables)).size - 1
    0 <= at < pieces.size
      and words.words_in(glyphs)[at] == words.last_word(without_silent_end(glyphs, tables))
      and last_spoken(pieces.flat_map(piece => piece)) == pieces[at].last()
  }

  name = without_trailing_decorations(glyphs)
  if pieces.last() is some(last) {
    earlier = pieces[..pieces.size - 1]
    word = words.last_word(name)
    prove words.words_in(glyphs) == words.words_in(name[..name.size - word.size]) + [word]
    last_spoken_word_decides(tables, name[..name.size - word.size], earlier)
  }
}

proof fn parts_add_up(tables: Tables, list: [[Glyph]], read: fn([Glyph]) -> List<Part>) {
  require every word in list {
    read(word).sum(part => syllables_of(part)) == word_syllables(word, tables)
  }

  claim list.flat_map(read).sum(part => syllables_of(part))
    == list.sum(word => word_syllables(word, tables))
}

proof fn silence_is_untimed(tables: Tables, list: [[Glyph]]) {
  require every word in list { words.is_word(word) }
  claim list.sum(word => word_syllables(word, tables))
    == list
      .filter(word => not tables.is_marked_silent(word))
      .sum(word => word_syllables(word, tables))

  prove every word in list {
    if tables.is_marked_silent(word) { word_syllables(word, tables) == 0 }
  }
}
