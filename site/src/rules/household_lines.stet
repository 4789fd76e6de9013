// A household's "Addressed as" line, which its letter carries in place of the names.
import unicode

pub const longest_line = 60

pub type Line = Text where 1 <= unicode.grapheme_count(it) <= longest_line

// Each household's line, by its address's key.
pub type Lines = Map<Text, Line>

pub data TooLong { characters: Int }

// Returns none for a blank.
pub fn read_line(typed: Str) -> Line? {
  text = unicode.trim(typed)
  if text.is_empty() { return none }
  line = Line.of(text) else fail TooLong { characters: unicode.grapheme_count(text) }
  line
}
