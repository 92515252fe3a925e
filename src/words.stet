// Splits a name into words, from its end, since that's the end that chooses the particle.
import ./glyphs { Glyph }

pub fn is_decoration(glyph: Glyph) -> Bool { glyph.kind is :gap | :ornament }
pub fn is_syllable(glyph: Glyph) -> Bool { glyph.kind is :syllable(_) }
pub fn is_digit(glyph: Glyph) -> Bool { glyph.kind is :digit }

pub fn text_of(glyphs: [Glyph]) -> Text {
  claim result.bytes == glyphs.flat_map(glyph => glyph.text.bytes)

  glyphs.map(glyph => glyph.text).join("")
}

// Returns where the run of matching glyphs at the end begins.
pub fn start_of_last_run(glyphs: [Glyph], matches: fn(Glyph) -> Bool) -> Size {
  before = glyphs.find_last_where(glyph => not matches(glyph)) else return 0
  before + 1
}

pub fn without_trailing_decorations(glyphs: [Glyph]) -> [Glyph] {
  claim result.size <= glyphs.size and result == glyphs[..result.size]
  claim every at in result.size..glyphs.size { glyphs[at].kind is :gap | :ornament }
  claim if result.last() is some(last) { last.kind is not :gap | :ornament }
  claim without_decorations(result) == without_decorations(glyphs)

  glyphs[..start_of_last_run(glyphs, is_decoration)]
}

pub fn without_outer_decorations(glyphs: [Glyph]) -> [Glyph] {
  // No syllable, letter or digit is dropped, so a part of a name is never taken for the whole.
  claim without_decorations(result) == without_decorations(glyphs)

  rest = without_trailing_decorations(glyphs)
  rest[(rest.find_where(glyph => not is_decoration(glyph)) else rest.size)..]
}

// Returns the word that `glyphs` ends with: a run of Hangul, or a run of letters and digits. An
// ornament between letters doesn't split them, or Ke$ha would be read as if it were "ha".
pub fn last_word(glyphs: [Glyph]) -> [Glyph] {
  claim result.size <= glyphs.size and result == glyphs[glyphs.size - result.size..]
  claim if glyphs.last() is some(last) and last.kind is :syllable(_) {
    result.size > 0 and every glyph in result { glyph.kind is :syllable(_) }
  }

  // **A foreign word is never cut short.** Any letter or digit before it is on the other side of a
  // gap or a Hangul syllable.
  claim if glyphs.last() is some(last) and last.kind is :letter | :digit {
    start = glyphs.size - result.size
    result.size > 0
      and result[0].kind is :letter | :digit
      and (every glyph in result { glyph.kind is :letter | :digit | :ornament })
      and every at in 0..start {
        if glyphs[at].kind is :letter | :digit {
          any between in at..start { glyphs[between].kind is :gap | :syllable(_) }
        }
      }
  }

  if glyphs.last() is some(last) and is_syllable(last) {
    return glyphs[start_of_last_run(glyphs, is_syllable)..]
  }

  run = glyphs[start_of_last_run(glyphs, glyph => glyph.kind is :letter | :digit | :ornament)..]
  run[(run.find_where(glyph => not is_decoration(glyph)) else run.size)..]
}

pub spec fn without_decorations(glyphs: [Glyph]) -> [Glyph] {
  glyphs.filter(glyph => glyph.kind is not :gap | :ornament)
}

// A word is all Hangul, or else has none and ends in a letter or a digit.
pub spec fn is_word(glyphs: [Glyph]) -> Bool {
  last = glyphs.last() else return false
  if last.kind is :syllable(_) {
    return every glyph in glyphs { glyph.kind is :syllable(_) }
  }

  last.kind is :letter | :digit and every glyph in glyphs { glyph.kind is not :syllable(_) | :gap }
}

// A text's words are those before its last word, and then that one.
pub spec fn words_in(glyphs: [Glyph]) -> [[Glyph]] {
  opaque
  rest = without_trailing_decorations(glyphs)
  if rest.is_empty() { return [] }
  words_in(rest[..rest.size - last_word(rest).size]) + [last_word(rest)]
}

proof fn decorations_add_no_word(glyphs: [Glyph]) {
  claim words_in(without_trailing_decorations(glyphs)) == words_in(glyphs)
}

pub fn split(glyphs: [Glyph]) -> List<[Glyph]> {
  claim terminates
  claim result == words_in(glyphs)
  claim if glyphs.all(is_decoration) {
    result.is_empty()
  } else {
    result.last() == last_word(without_trailing_decorations(glyphs))
  }

  // Every syllable, letter and digit is in exactly one word, in order.
  claim result.flat_map(word => without_decorations(word)) == without_decorations(glyphs)
  claim every word in result { is_word(word) }

  var words = List<[Glyph]>(), rest = without_trailing_decorations(glyphs)
  while not rest.is_empty() {
    decreases rest.size
    invariant if rest.last() is some(last) { not is_decoration(last) }
    invariant without_decorations(rest)
        + words.reversed().flat_map(word => without_decorations(word))
      == without_decorations(glyphs)
    invariant words_in(rest) + words.reversed() == words_in(glyphs)
    invariant every word in words { is_word(word) }
    invariant if words.is_empty() {
      rest == without_trailing_decorations(glyphs)
    } else {
      not glyphs.all(is_decoration) and words[0] == last_word(without_trailing_decorations(glyphs))
    }

    word = last_word(rest)
    prove without_decorations(rest)
        == without_decorations(rest[..rest.size - word.size]) + without_decorations(word) by {
      prove rest == rest[..rest.size - word.size] + word
    }

    spec earlier = rest[..rest.size - word.size]
    prove without_trailing_decorations(rest) == rest
    prove words_in(rest) == words_in(earlier) + [word] by { unfold words_in(rest) 1 }
    proof decorations_add_no_word(earlier)
    prove (words + [word]).reversed() == [word] + words.reversed()
    proof flat_map_join([word], words.reversed(), each => without_decorations(each))
    words.push(word)
    rest = without_trailing_decorations(rest[..rest.size - word.size])
  }

  words.reverse()
  words
}
