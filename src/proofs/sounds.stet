// Lemmas about counting syllables.
part of sounds

proof fn hangul_is_timed(tables: Tables, list: [[Glyph]]) {
  require every word in list { words.is_word(word) }
  claim list.sum(word => tables.word_syllables(word))
    >= list.flat_map(word => words.spoken(word)).count(is_syllable)
  claim if list.flat_map(word => words.spoken(word)).all(is_syllable) {
    list.sum(word => tables.word_syllables(word)) == list.flat_map(word => words.spoken(word)).size
  }

  if list.last() is some(last) {
    earlier = list[..list.size - 1]
    hangul_is_timed(tables, earlier)
    word_is_timed(tables, last)
    prove list.sum(word => tables.word_syllables(word))
      == earlier.sum(word => tables.word_syllables(word)) + tables.word_syllables(last)
    prove list.flat_map(word => words.spoken(word))
      == earlier.flat_map(word => words.spoken(word)) + words.spoken(last)
    count_join(earlier.flat_map(word => words.spoken(word)), words.spoken(last), is_syllable)
  }
}

proof fn word_is_timed(tables: Tables, word: [Glyph]) {
  require words.is_word(word)
  claim tables.word_syllables(word) >= words.spoken(word).count(is_syllable)
  claim if words.spoken(word).all(is_syllable) {
    tables.word_syllables(word) == words.spoken(word).size
  }
}

proof fn one_char_each(syllables: [Glyph]) {
  require every glyph in syllables { is_syllable(glyph) }
  claim syllables.flat_map(glyph => glyph.text.bytes).char_count() == syllables.size

  if syllables.last() is some(last) {
    one_char_each(syllables[..syllables.size - 1])
    prove last.text.bytes.char_count() == 1
  }
}
