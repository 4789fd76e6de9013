// A sheet that's typed up from paper may have a quotation mark for "the same again". CSV would take
// that to open a quoted cell, which swallows all the rows up to the next one.
import unicode

pub const word = "ditto"

pub fn is_ditto_mark(cell: Str) -> Bool {
  marks = unicode.trim(cell).char_list()
  not marks.is_empty() and marks.all(mark => mark is '"' | '“' | '”' | '\'' | '‘' | '’')
}

// Puts the word in place of each " that has a cell to itself. Any of `separators` ends a cell.
// Unless it `keeps_quoted_cells`, the word takes their place too.
pub fn spell_out(pasted: Str, separators: Str, keeps_quoted_cells: Bool = true) -> Text {
  (text, ends) = (pasted.trim_prefix("\u{feff}"), "{separators}\r\n")
  var spelled = "", start = 0
  while start < text.size {
    var end = next_of(ends, text, start)
    if unicode.trim(text[start..end]) == "\"" and not opens_a_cell(text, start, ends) {
      spelled.add(word)
    } else if text[start..end].trim().starts_with("\"") {
      end = next_of(ends, text, closing_mark(text, start))
      spelled.add(if keeps_quoted_cells { text[start..end] } else { word })
    } else {
      spelled.add(text[start..end])
    }

    spelled.add(text[end..].first_bytes(1))
    start = end + 1
  }

  spelled
}

// A quoted cell that begins with a separator or a line break looks like a ditto mark at first. It's
// told by its closing mark, which ends some text. So does an inch mark in a later row, but the rows
// between would bring their email addresses with them.
fn opens_a_cell(text: Str, start: Int, ends: Str) -> Bool {
  close = closing_mark(text, start)
  if close == text.size { return false }
  last_line_end = next_of("\r\n", text, close)
  first_line = text.bytes[..start].find_last_where(byte => byte is '\r' | '\n') else 0
  (inside, after) = (text[start..close], text[close + 1..next_of(ends, text, close)])
  last_part = unicode.split_suffix_where(inside, letter => not ends.contains("{letter}")).1
  not unicode.trim(last_part).is_empty()
    and after.is_blank()
    and not inside.has('@')
    and text[first_line..last_line_end].lines().count(line => line.has('@')) <= 1
}

// Where the first quotation mark from `start` on is closed. A doubled one doesn't close it.
fn closing_mark(text: Str, start: Int) -> Int {
  var at = next_of("\"", text, next_of("\"", text, start) + 1)
  while text[at..].starts_with("\"\"") { at = next_of("\"", text, at + 2) }
  at
}

// Gives the text's size if none of the marks is left.
fn next_of(marks: Str, text: Str, from: Int) -> Int {
  found = text.bytes[from..].find_where(byte => marks.has(byte)) else return text.size
  from + found
}
