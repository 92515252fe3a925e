// Reads a run of digits by the agency's digits table.
import ./glyphs { Glyph }
import ./particles { Ending }
import ./readings { Reading }
import ./words { text_of }

// The entries that a number is read by, in order. One that has its own entry is read that way. A
// round one, such as 2000, is its first digit and then the entry for 1000. Any other is read a
// digit at a time.
pub spec fn entries_for(number: [Glyph], listed: Map<Text, Reading>) -> [Reading?] {
  if number.is_empty() or listed.has(text_of(number)) { return [listed.get(text_of(number))] }
  if number[0].text != "0" and every at in 1..number.size { number[at].text == "0" } {
    return [listed.get(number[0].text), listed.get("1{text_of(number[1..])}")]
  }

  number.map(digit => listed.get(digit.text))
}

// A number can be read just when the table has all of its entries, and it ends as the last one
// does.
pub spec fn ending_of(number: [Glyph], listed: Map<Text, Reading>) -> Ending? {
  entries = entries_for(number, listed)
  if entries.has(none) { none } else { entries[entries.size - 1]?.ending }
}

pub spec fn syllables_in(entries: [Reading?]) -> Int {
  claim result >= 0

  entries.sum(entry => if entry is some(reading) { reading.text.char_count() } else { 0 })
}

pub fn reading_of(digits: [Glyph], listed: Map<Text, Reading>) -> Reading? {
  claim result?.ending == ending_of(digits, listed)
  claim if result is some(number) {
    number.syllables() == syllables_in(entries_for(digits, listed))
  }

  if listed.get(text_of(digits)) is some(whole) { return whole }

  first = try digits.first()
  rest = digits[1..]
  var reading = copy try listed.get(first.text)
  if first.text != "0" and rest.all(digit => digit.text == "0") {
    reading.append(try listed.get("1{text_of(rest)}"))
  } else {
    for digit in rest { reading.append(try listed.get(digit.text)) }
  }

  reading
}
