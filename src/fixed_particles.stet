// Finds a fixed particle: one that a template has in just one of its forms, as in "{name}아", which
// would be wrong for half of the names.
import unicode
import ./glyphs { Glyph, Glyphs }
import ./particles { Particle }
import ./words

// These take 이 after a consonant, and nothing after a vowel. They only count as a whole word,
// since some also begin ordinary ones, such as 고객.
const short_particles = "고 며 면 란 든 든지 든가 시여 다 지 죠 니까 잖아 구나 네요 래 랍니다 세요"

// This differs from words.is_decoration in two ways. A space is no symbol, since it parts the name
// from an ordinary word. And % or the eyes of a face are symbols, though in a name they'd be
// letters of a word, so that the ^^ of {name}^^ㅋ아 doesn't hide the particle when ㅋ is silent.
fn is_symbol(glyph: Glyph) -> Bool {
  glyph.kind is :ornament or glyph.text.chars.all(unicode.is_punctuation_or_symbol)
}

// Says whether there are only symbols and silent words. A symbol may part two silent words, as in
// ෆ♡ෆ, or be inside one, as in ㅠ.ㅠ, so both are tried.
fn is_skippable(glyphs: [Glyph], silent_words: [Text]) -> Bool {
  // `stops` has each byte offset in `text` that can be reached from its start by skipping. It
  // counts bytes and not glyphs, since a silent word is known only by its text.
  var text = "", stops = Set<Int>.of([0])
  for at, glyph in glyphs {
    text.add(glyph.text)
    ends_symbol = is_symbol(glyph) and stops.has(text.size - glyph.text.size)
    ends_silent_word = (at + 1 == glyphs.size or is_symbol(glyphs[at + 1]))
      and silent_words.any(word => text.ends_with(word) and stops.has(text.size - word.size))
    if ends_symbol or ends_silent_word { stops.add(text.size) }
  }

  stops.has(text.size)
}

// If the text after a name begins with a fixed particle, returns what to write in place of the name
// and the particle.
pub fn slot_for(after: Str, silent_words: [Text]) -> Text? {
  // The glyphs' text is composed, and lacks the invisible characters that could hide a particle.
  visible = Glyphs.of_text(after)
  start = try visible.find_where(words.is_syllable)
  if not is_skippable(visible[..start], silent_words) { return none }

  // Brackets are dropped for the sake of (으)로.
  rest = visible[start..].filter(glyph => glyph.text is not "(" | ")")
  end = rest.find_where(glyph => not glyph.text.chars.all(unicode.is_letter)) else rest.size
  word = words.text_of(rest[..end])
  short = word.trim_prefix("이")
  if short_particles.words().has(short) { return "\{name:이/}{short}" }

  // The longest form wins, since 이랑 begins with 이.
  var slot: Text? = none, longest = 0
  for particle in Particle.all {
    for form in [particle.after_consonant, particle.after_vowel] {
      if form.size > longest and word.starts_with(form) {
        slot = "\{name:{particle.after_consonant}/{particle.after_vowel}}"
        longest = form.size
      }
    }
  }

  slot
}
