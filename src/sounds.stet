// Works out how a text is read aloud, from its Hangul and the agency's tables.
import ./glyphs { Glyph }
import ./particles { Ending }
import ./words { is_decoration, is_digit, is_syllable, text_of, without_trailing_decorations }

// How a word is read, in Hangul.
pub data Reading { text: Text, syllables: Size, ending: Ending }

// Returns none unless the glyphs are Hangul syllables, with or without gaps between them.
pub fn Reading.of_hangul(glyphs: [Glyph]) -> Reading? {
  :syllable(ending) = (try glyphs.last()).kind else return none
  if not glyphs.all(glyph => is_syllable(glyph) or glyph.kind is :gap) { return none }
  Reading { text: text_of(glyphs), syllables: glyphs.count(is_syllable), ending }
}

fn Reading.followed_by(self, next: Reading) -> Reading {
  Reading { text: @text + next.text, syllables: @syllables + next.syllables, ending: next.ending }
}

pub data Tables { digits: Map<Text, Reading> = Map(), words: Map<Text, Reading> = Map() }

// A number that has its own entry is read that way. A round one, such as 2000, is its first digit
// and then the entry for 1000. Any other is read a digit at a time.
fn Tables.read_number(self, digits: [Glyph]) -> Reading? {
  if @digits.get(text_of(digits)) is some(listed) { return listed }

  first = try digits.first()
  rest = digits[1..]
  var reading = copy try @digits.get(first.text)
  if first.text != "0" and rest.all(digit => digit.text == "0") {
    return reading.followed_by(try @digits.get("1{text_of(rest)}"))
  }

  for digit in rest {
    next = try @digits.get(digit.text)
    reading.text.add(next.text)
    reading.syllables += next.syllables
    reading.ending = next.ending
  }

  reading
}

type Part = hangul(Reading) | listed(Reading) | unknown([Glyph])

fn Tables.look_up(self, word: [Glyph]) -> Part {
  if @words.get(text_of(word)) is some(reading) { :listed(reading) } else { :unknown(word) }
}

// Returns the word as one part, or as two if it's a name followed by a number, such as Luna7.
// Letters are only looked up as a whole word, since the end of "Rhyme" doesn't sound like "me".
fn Tables.read_word(self, word: [Glyph]) -> List<Part> {
  if Reading.of_hangul(word) is some(reading) { return [:hangul(reading)] }

  whole = @look_up(word)
  number_start = words.start_of_last_run(word, is_digit)
  if whole is :listed(_) or number_start == word.size { return [whole] }

  // The digits that end 1,000 or 3.10 aren't a number of their own.
  stem = without_trailing_decorations(word[..number_start])
  if stem.last() is some(last) and is_digit(last) { return [whole] }

  digits = word[number_start..]
  number: Part = if @read_number(digits) is some(read) { :listed(read) } else { :unknown(digits) }
  if stem.is_empty() { [number] } else { [@look_up(stem), number] }
}

pub type FinalSound =
  | known(Ending)
  | unlisted(Text)  // The tables lack this word or number.
  | silent          // There's nothing but decorations.

pub fn Tables.final_sound(self, glyphs: [Glyph]) -> FinalSound {
  name = without_trailing_decorations(glyphs)
  if name.is_empty() { return :silent }

  parts = @read_word(words.last_word(name))
  match parts[parts.size - 1] {
    :hangul(reading) | :listed(reading) => :known(reading.ending)
    :unknown(word) => :unlisted(text_of(word))
  }
}

// `cue` tells the performer how to read the text. It's none if the tables had nothing to add.
pub data Speech { syllables: Size, cue: Text? }

pub fn Tables.speech(self, glyphs: [Glyph]) -> Speech {
  parts = words.split(glyphs).flat_map(word => @read_word(word))
  var syllables: Size = 0, spoken = List<Text>()
  for part in parts {
    match part {
      :hangul(reading) | :listed(reading) => {
        syllables += reading.syllables
        spoken.push(reading.text)
      }
      :unknown(word) => {
        syllables += word.count(glyph => not is_decoration(glyph))  // This is only for timing.
        spoken.push(text_of(word))
      }
    }
  }

  needs_cue = parts.any(part => part is :listed(_))
  Speech { syllables, cue: if needs_cue { spoken.join(" ") } else { none } }
}
