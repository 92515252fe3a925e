// What the performer is told about a text: its cue, and how many syllables it takes.
import ./glyphs { Glyph }
import ./hangul
import ./lookup { Part, read_word }
import ./sounds { final_sound, without_silent_end }
import ./tables { Tables }
import ./timing
import ./words { is_syllable, without_trailing_decorations }

// `cue` tells the performer how to read the text. It's none if the tables had nothing to add.
pub data Speech { syllables: Size, cue: Text? }

spec fn last_spoken(parts: [Part]) -> Part? { parts.filter(part => part is not :silent(_)).last() }

fn cue_for(parts: [Part]) -> Text? {
  claim (result is not none) == parts.any(part => part is :listed(_) | :silent(_))
  claim if result is some(cue) and last_spoken(parts) is some(:hangul(reading) | :listed(reading)) {
    hangul.ends_in(cue, reading.ending)
  }

  // **A silent word adds nothing to the cue,** not even a space.
  claim if result is some(cue) {
    cue == parts.filter(part => part is not :silent(_)).map(part => part.text() else "").join(" ")
  }

  if not parts.any(part => part is :listed(_) | :silent(_)) { return none }
  spoken = parts.filter_map(part => part.text())
  spoken.join(" ")
}

spec fn spoken_words(glyphs: [Glyph], tables: Tables) -> [[Glyph]] {
  words.split(glyphs).filter(word => not tables.is_marked_silent(word))
}

pub spec fn has_silent_word(glyphs: [Glyph], tables: Tables) -> Bool {
  any word in words.split(glyphs) { tables.is_marked_silent(word) }
}

fn parts_of(glyphs: [Glyph], tables: Tables) -> List<Part> {
  claim result.sum(part => timing.syllables_of(part)) == timing.text_syllables(glyphs, tables)
  claim if final_sound(glyphs, tables) is :known(ending) {
    lookup.ending_of(last_spoken(result)) == ending
  }

  claim every word in words.split(glyphs) {
    if tables.is_marked_silent(word) { result.has(:silent(word)) }
  }

  claim if result.last() is some(:hangul(reading)) {
    without_trailing_decorations(glyphs).last() is some(last)
      and last.kind == :syllable(reading.ending)
  }

  all_words = words.split(glyphs)
  parts = all_words.flat_map(word => read_word(word, tables))
  prove if all_words.last() is some(word) { parts.last() == read_word(word, tables).last() }
  spec pieces = all_words.map(word => read_word(word, tables))
  prove parts == pieces.flat_map(piece => piece) by {
    flat_map_same(all_words, word => read_word(word, tables), pieces, piece => piece)
  }

  prove every piece in pieces {
    if piece is [only] { parts.has(only) }
  }

  prove every at, word in all_words {
    if tables.is_marked_silent(word) { pieces[at] == [:silent(word)] }
  }

  proof timing.parts_add_up(tables, all_words, word => read_word(word, tables))
  proof last_spoken_word_decides(tables, glyphs, pieces)

  parts
}

pub fn Speech.of(glyphs: [Glyph], tables: Tables) -> Speech {
  // **The cue ends in the name's final sound.** Only a name that ends in Hangul can go without one.
  claim if final_sound(glyphs, tables) is :known(ending) {
    if result.cue is some(cue) {
      hangul.ends_in(cue, ending)
    } else {
      without_trailing_decorations(glyphs).last() is some(last) and last.kind == :syllable(ending)
    }
  }

  claim result.syllables == timing.text_syllables(glyphs, tables)

  // **A silent word takes no time,** and there's a cue to tell the performer to skip it.
  claim result.syllables
    == spoken_words(glyphs, tables).sum(word => timing.word_syllables(word, tables))
  claim if has_silent_word(glyphs, tables) { result.cue is not none }

  // **No Hangul goes untimed,** whatever is around it.
  claim result.syllables >= glyphs.count(is_syllable)
  claim if not glyphs.any(glyph => glyph.kind is :letter | :digit) {
    result.syllables == glyphs.count(is_syllable)
  }

  parts = parts_of(glyphs, tables)
  proof timing.silence_is_untimed(tables, words.split(glyphs))
  proof timing.hangul_is_timed(tables, words.split(glyphs))
  Speech { syllables: parts.sum(part => part.syllables()), cue: cue_for(parts) }
}

proof fn last_spoken_word_decides(tables: Tables, glyphs: [Glyph], pieces: [List<Part>]) {
  require pieces.size == words.words_in(glyphs).size
  require every at, word in words.words_in(glyphs) { lookup.is_read_as(word, pieces[at], tables) }
  claim if not without_silent_end(glyphs, tables).is_empty() {
    at = words.words_in(without_silent_end(glyphs, tables)).size - 1
    0 <= at < pieces.size
      and words.words_in(glyphs)[at] == words.last_word(without_silent_end(glyphs, tables))
      and last_spoken(pieces.flat_map(piece => piece)) == pieces[at].last()
  }

  name = without_trailing_decorations(glyphs)
  if pieces.last() is some(last) {
    earlier = pieces[..pieces.size - 1]
    word = words.last_word(name)
    prove words.words_in(glyphs) == words.words_in(name[..name.size - word.size]) + [word]
    last_spoken_word_decides(tables, name[..name.size - word.size], earlier)
  }
}
