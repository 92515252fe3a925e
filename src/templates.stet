// The performer's thank-you lines, such as "{name:아/야}, 고마워!".
import csv
import unicode
import ./fixed_particles
import ./glyphs { Glyph, Glyphs }
import ./particles { Ending, Particle }
import ./sheets { Mistake }

// A template has one place for a name, so it can't leave a fan out or name them twice. `glyphs` are
// those of its own words, for timing.
pub data Template { before: Text, particle: Particle?, after: Text, glyphs: List<Glyph> }

pub fn Template.particle_after(self, ending: Ending) -> Str {
  if @particle is some(particle) { particle.after(ending) } else { "" }
}

pub fn Template.fill(self, nickname: Str, ending: Ending) -> Text {
  // The nickname is copied exactly, and its particle comes straight after it.
  claim result.bytes
    == @before.bytes
      + nickname.bytes
      + (if @particle is some(particle) { particle.after(ending).bytes } else { [] })
      + @after.bytes

  "{@before}{nickname}{@particle_after(ending)}{@after}"
}

pub fn Template.parse(text: Str, line: Int, silent_words: [Text]) -> Template {
  // The words that are timed are those on both sides of the name.
  claim if succeeds {
    any Glyphs.of_text(asked) returned glyphs {
      asked == "{result.before} {result.after}" and result.glyphs == glyphs
    }
  }

  if not sheets.is_one_line(text) {
    fail Mistake { line, message: "a template can't have a line break or a control character" }
  }

  needs_name = Mistake { line, message: `a template needs exactly one {name} or {name:이/가}` }
  if text.count("\{") != 1 or text.count("}") != 1 { fail needs_name }
  (before, some(rest)) = text.cut('{') else fail needs_name
  (slot, some(after)) = rest.cut('}') else fail needs_name
  (word, forms) = slot.cut(':')
  if word != "name" { fail needs_name }

  var particle: Particle? = none
  if forms is some(pair) {
    particle = Particle.from_pair(pair)
    if particle is none { fail Mistake { line, message: "there's no particle {pair}" } }
  } else if fixed_particles.slot_for(after, silent_words) is some(example) {
    fail Mistake {
      line,
      message: "a particle after the name needs both forms, as in {example}, "
        + "and an ordinary word needs a space before it",
    }
  }

  Template { before, particle, after, glyphs: Glyphs.of_text("{before} {after}") }
}

data Row { kind: Text = "", template: Text }
Row is csv.Csv

// The templates for one kind of fan.
pub type Choices = List<Template> where it.size > 0

pub fn parse(text: Str, silent_words: [Text]) -> Map<Text, Choices> {
  var by_kind = Map<Text, Choices>()
  for (line, row) in sheets.rows<Row>(text, optional: ["kind"]) {
    template = Template.parse(row.template, line, silent_words)
    kind = unicode.trim(row.kind)
    if edit by_kind.get(kind) is some(choices) {
      choices.push(template)
    } else {
      by_kind[kind] = [template]
    }
  }

  by_kind
}
