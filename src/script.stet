// Gives each fan a line in the script, or a query if the end of their name can't be read.
import ./fans { Fan }
import ./hangul
import ./particles { Ending }
import ./sounds { FinalSound }
import ./speech { Speech }
import ./tables { Tables }
import ./timing
import ./words { without_trailing_decorations }

pub data Line { fan: Fan, text: Text, cue: Text?, syllables: Size }

// `unlisted` is the word that the tables lack. It's none if nothing in the name is spoken.
pub data Query { fan: Fan, unlisted: Text? }

pub data Script { lines: List<Line>, queries: List<Query> }

fn final_sound(fan: Fan, tables: Tables) -> FinalSound {
  claim if fan.reading is none { result == sounds.final_sound(fan.glyphs, tables) }
  claim if fan.reading is some(given) { result == :known(given.ending) }

  if fan.reading is some(given) {
    :known(given.ending)
  } else {
    sounds.final_sound(fan.glyphs, tables)
  }
}

fn name_speech(fan: Fan, tables: Tables) -> Speech {
  given = fan.reading else return Speech.of(fan.glyphs, tables)
  Speech { syllables: given.syllables(), cue: given.text }
}

// The last thing that the performer says for the name, from the cue or else from the name itself,
// is a Hangul syllable with this ending.
spec fn Line.name_ends_in(self, ending: Ending) -> Bool {
  if @cue is some(cue) { return hangul.ends_in(cue, ending) }
  without_trailing_decorations(@fan.glyphs).last() is some(last)
    and hangul.ends_in(last.text, ending)
}

// A line is timed for all three of its name, its particle and the template's own words.
spec fn Line.is_timed(self, ending: Ending, tables: Tables) -> Bool {
  name = if @fan.reading is some(given) {
    given.text.char_count()
  } else {
    timing.text_syllables(@fan.glyphs, tables)
  }

  particle = if @fan.template.particle is some(chosen) {
    chosen.after(ending).char_count()
  } else {
    0
  }

  @syllables == name + particle + timing.text_syllables(@fan.template.glyphs, tables)
}

fn line_for(fan: Fan, ending: Ending, tables: Tables) -> Line {
  claim if final_sound(fan, tables) == :known(ending) { result.name_ends_in(ending) }
  claim result.is_timed(ending, tables)
  claim if speech.has_silent_word(fan.glyphs, tables) { result.cue is not none }

  name = name_speech(fan, tables)
  syllables = name.syllables
    + fan.template.particle_after(ending).char_count()
    + Speech.of(fan.template.glyphs, tables).syllables
  Line { fan, text: fan.template.fill(fan.nickname, ending), cue: name.cue, syllables }
}

pub fn fill(fans: [Fan], tables: Tables) -> Script {
  // **Each fan appears exactly once,** in the order of the list: in the script if their name's
  // final sound is known, and otherwise in the queries.
  claim result.lines.map(line => line.fan)
    == fans.filter(fan => final_sound(fan, tables) is :known(_))
  claim result.queries.map(query => query.fan)
    == fans.filter(fan => final_sound(fan, tables) is not :known(_))

  claim is_permutation(
    fans,
    result.lines.map(line => line.fan) + result.queries.map(query => query.fan),
  )

  // A line is the fan's template, filled with their own nickname and its final sound, and **the
  // performer is told to say the sound that the particle was chosen for.**
  claim every line in result.lines {
    final_sound(line.fan, tables) is :known(ending)
      and line.text == line.fan.template.fill(line.fan.nickname, ending)
      and line.name_ends_in(ending)
      and line.is_timed(ending, tables)
  }

  // A name with a silent word has a cue, so that the performer knows to skip it.
  claim every line in result.lines {
    if speech.has_silent_word(line.fan.glyphs, tables) { line.cue is not none }
  }

  // A query names the word that's missing, or says that there's no word at all.
  claim every query in result.queries {
    final_sound(query.fan, tables)
      == if query.unlisted is some(word) { :unlisted(word) } else { :nothing_spoken }
  }

  var lines = List<Line>(), queries = List<Query>()
  for fan in fans {
    match final_sound(fan, tables) {
      :known(ending) => lines.push(line_for(fan, ending, tables))
      :unlisted(word) => queries.push(Query { fan, unlisted: word })
      :nothing_spoken => queries.push(Query { fan, unlisted: none })
    }
  }

  Script { lines, queries }
}
