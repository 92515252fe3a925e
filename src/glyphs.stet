// Asks Python's unicodedata what each character of a text is. glyphs.py answers the port.
import ./hangul
import ./particles { Ending }

pub type Kind =
  | syllable(Ending)  // a whole Hangul syllable
  | digit
  | letter    // anything else that may be read out, such as a, 星 or ㅋ
  | gap       // a space or an underscore, which ends a word
  | ornament  // punctuation, a symbol or an emoji

// `text` is in the form that tables are searched by: composed, in lower case and in a plain font.
// Every blank is an ordinary space there, so that nothing that searches it can tell them apart.
pub data Glyph { kind: Kind, text: Text }
  // Nothing is proved about Python, so this is checked for each glyph that it returns.
  where hangul.ending_of(text) == if kind is :syllable(ending) { ending } else { none }

// Invisible characters, and marks such as underlines, have no glyph.
pub port Glyphs {
  // The symbols that open a nickname may be a frame, so the @ of @J-Hope is a decoration here.
  of_nickname(text: Str) readonly -> List<Glyph>

  // This is for any other text, such as a table's word, a reading or a template. It has no frame,
  // so @J-Hope is one word here, as it is in 민지@J-Hope.
  of_text(text: Str) readonly -> List<Glyph>
}
