// Comparing things that people type, which they seldom type the same way twice.
import text_search
import unicode

// The text on one line, with single spaces. The lines of an address are joined by commas.
pub fn tidy(text: Str) -> Text {
  text.replace("\n", ",")
    .split(',')
    .map(part => unicode.words(part).list().join(" "))
    .filter(part => not part.is_empty())
    .join(", ")
}

// Two names or addresses have the same key if they differ only in case, accents, punctuation or
// spacing. The gaps between words count, since "Flat 1, 23" isn't "Flat 12, 3".
pub fn key(text: Str) -> Text {
  var spaced = ""
  for letter in text_search.fold(text).chars {
    if letter is '\'' | '’' { continue }
    spaced.push_char(if unicode.is_word_char(letter) { letter } else { ' ' })
  }

  spaced.words().list().join(" ")
}

expect tidy("  4  Mill Lane,\n\n Ashby ") == "4 Mill Lane, Ashby"
expect key("St. Anne’s Café,  ASHBY") == "st annes cafe ashby"
expect key("Flat 1, 23 High St") != key("Flat 12, 3 High St")
