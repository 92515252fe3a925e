// The performer's thank-you lines, such as "{name:아/야}, 고마워!".
import csv
import unicode
import ./glyphs { Glyph, Glyphs }
import ./particles { Ending, Particle }
import ./sheets { Mistake }
import ./words

// A template has one place for a name, so it can't leave a fan out or name them twice. `glyphs` are
// those of its own words, for timing.
pub data Template { before: Text, particle: Particle?, after: Text, glyphs: List<Glyph> }

pub fn Template.particle_after(self, ending: Ending) -> Str {
  if @particle is some(particle) { particle.after(ending) } else { "" }
}

pub fn Template.fill(self, nickname: Str, ending: Ending) -> Text {
  // The nickname is copied exactly, and its particle comes straight after it.
  claim result.bytes
    == @before.bytes
      + nickname.bytes
      + (if @particle is some(particle) { particle.after(ending).bytes } else { [] })
      + @after.bytes

  "{@before}{nickname}{@particle_after(ending)}{@after}"
}

// These take 이 after a consonant, and nothing after a vowel. They only count as a whole word,
// since some also begin ordinary ones, such as 고객.
const short_particles = "고 며 면 란 든 든지 든가 시여 다 지 죠 니까 잖아 구나 네요 래 랍니다 세요"

fn is_symbol(glyph: Glyph) -> Bool {
  glyph.kind is :ornament or glyph.text.chars.all(unicode.is_punctuation_or_symbol)
}

// Says whether there are only symbols and silent words. A symbol may part two silent words, as in
// ෆ♡ෆ, or be inside one, as in ㅠ.ㅠ, so both are tried.
fn is_skippable(glyphs: [Glyph], silent_words: [Text]) -> Bool {
  var text = "", skippable_sizes = Set<Int>.of([0])
  for at, glyph in glyphs {
    text.add(glyph.text)
    ends_symbol = is_symbol(glyph) and skippable_sizes.has(text.size - glyph.text.size)
    ends_silent_word = (at + 1 == glyphs.size or is_symbol(glyphs[at + 1]))
      and silent_words.any(
        word => text.ends_with(word) and skippable_sizes.has(text.size - word.size)
      )
    if ends_symbol or ends_silent_word { skippable_sizes.add(text.size) }
  }

  skippable_sizes.has(text.size)
}

// Finds a particle that was typed in one of its forms, which would be wrong for half of the names,
// and returns what to write in place of the name and the particle.
fn slot_for_fixed_particle(after: Str, silent_words: [Text]) -> Text? {
  // The glyphs' text is composed, and lacks the invisible characters that could hide a particle.
  visible = Glyphs.of_text(after)
  start = try visible.find_where(words.is_syllable)
  if not is_skippable(visible[..start], silent_words) { return none }

  // Brackets are dropped for the sake of (으)로.
  rest = visible[start..].filter(glyph => glyph.text is not "(" | ")")
  end = rest.find_where(glyph => not glyph.text.chars.all(unicode.is_letter)) else rest.size
  word = words.text_of(rest[..end])
  short = word.trim_prefix("이")
  if short_particles.words().has(short) { return "\{name:이/}{short}" }

  // The longest form wins, since 이랑 begins with 이.
  var slot: Text? = none, longest = 0
  for particle in Particle.all {
    for form in [particle.after_consonant, particle.after_vowel] {
      if form.size > longest and word.starts_with(form) {
        slot = "\{name:{particle.after_consonant}/{particle.after_vowel}}"
        longest = form.size
      }
    }
  }

  slot
}

pub fn Template.parse(text: Str, line: Int, silent_words: [Text] = []) -> Template {
  // The words that are timed are those on both sides of the name.
  claim if succeeds {
    any Glyphs.of_text(asked) returned glyphs {
      asked == "{result.before} {result.after}" and result.glyphs == glyphs
    }
  }

  if not sheets.is_one_line(text) {
    fail Mistake { line, message: "a template can't have a line break or a control character" }
  }

  needs_name = Mistake { line, message: `a template needs exactly one {name} or {name:이/가}` }
  if text.count("\{") != 1 or text.count("}") != 1 { fail needs_name }
  (before, some(rest)) = text.cut('{') else fail needs_name
  (slot, some(after)) = rest.cut('}') else fail needs_name
  (word, forms) = slot.cut(':')
  if word != "name" { fail needs_name }

  var particle: Particle? = none
  if forms is some(pair) {
    particle = Particle.from_pair(pair)
    if particle is none { fail Mistake { line, message: "there's no particle {pair}" } }
  } else if slot_for_fixed_particle(after, silent_words) is some(example) {
    fail Mistake {
      line,
      message: "a particle after the name needs both forms, as in {example}, "
        + "and an ordinary word needs a space before it",
    }
  }

  Template { before, particle, after, glyphs: Glyphs.of_text("{before} {after}") }
}

data Row { kind: Text = "", template: Text }
Row is csv.Csv

// The templates for one kind of fan.
pub type Choices = List<Template> where it.size > 0

pub fn parse(text: Str, silent_words: [Text] = []) -> Map<Text, Choices> {
  var by_kind = Map<Text, Choices>()
  for (line, row) in sheets.rows<Row>(text, optional: ["kind"]) {
    template = Template.parse(row.template, line, silent_words)
    kind = unicode.trim(row.kind)
    if edit by_kind.get(kind) is some(choices) {
      choices.push(template)
    } else {
      by_kind[kind] = [template]
    }
  }

  by_kind
}
