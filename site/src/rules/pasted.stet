// Splitting a pasted list or report into lines of cells.
//
// A sheet that's typed up from paper may have a quotation mark for "the same again". CSV would take
// that to open a quoted cell, which swallows all the rows up to the next one. So the text is first
// cut into pieces, which tell such a lone mark from a cell that's really quoted.
import csv
import unicode

pub fn separator_in(text: Str) -> csv.Separator {
  if text.has('\t') { return '\t' }

  // Lone marks would mislead the guess, and so would the commas in quoted cells.
  var outline = ""
  for piece in pieces_of(text, ",;|") {
    outline.add(if piece.quoting == :unquoted { piece.cell } else { "quote" })
    outline.add(piece.ending)
  }

  csv.guess_separator(outline)
}

// Gives the cells of each line that isn't blank, with the word "ditto" in place of any ditto mark.
pub fn lines_of(text: Str, separator: csv.Separator) -> List<List<Text>> fails csv.ParseError {
  var escaped = ""
  for piece in pieces_of(text, "{Char(separator)}") {
    escaped.add(if piece.quoting == :lone_mark { mark_in_csv } else { piece.cell })
    escaped.add(piece.ending)
  }

  leniency = csv.Leniency { quotes: :allow_bare, trim_around_quotes: true }
  csv.rows(csv.repair(escaped, separator, leniency), separator)
    .filter(cells => cells.any(cell => not cell.is_blank()))
    .map(cells => cells.map(cell => if is_ditto_mark(cell) { "ditto" } else { cell }))
}

// How CSV writes a cell that holds one quotation mark.
const mark_in_csv = `""""`

fn is_ditto_mark(cell: Str) -> Bool {
  marks = unicode.trim(cell).char_list()
  not marks.is_empty() and marks.all(mark => mark is '"' | '“' | '”' | '\'' | '‘' | '’')
}

type Quoting = unquoted | quoted | lone_mark

// A cell as it was pasted, and the separator or line break after it.
data Piece { cell: Str, ending: Str, quoting: Quoting }

// Any of `separators` ends a cell.
fn pieces_of(pasted: Str, separators: Str) -> List<Piece> {
  (text, ends) = (pasted.trim_prefix("\u{feff}"), "{separators}\r\n")
  var pieces = List<Piece>(), start = 0
  while start < text.size {
    var end = next_of(ends, text, start), quoting = Quoting.unquoted
    if unicode.trim(text[start..end]) == "\"" and not opens_a_cell(text, start, ends) {
      quoting = :lone_mark
    } else if text[start..end].trim().starts_with("\"") {
      (end, quoting) = (next_of(ends, text, closing_mark(text, start)), :quoted)
    }

    pieces.push(Piece { cell: text[start..end], ending: text[end..].first_bytes(1), quoting })
    start = end + 1
  }

  pieces
}

// A quoted cell that begins with a separator or a line break looks like a ditto mark at first. It's
// told by its closing mark, which ends some text. So does an inch mark in a later row, but the rows
// between would bring their email addresses with them.
fn opens_a_cell(text: Str, start: Int, ends: Str) -> Bool {
  close = closing_mark(text, start)
  if close == text.size { return false }
  last_line_end = next_of("\r\n", text, close)
  first_line = text.bytes[..start].find_last_where(byte => byte is '\r' | '\n') else 0
  (inside, after) = (text[start..close], text[close + 1..next_of(ends, text, close)])
  last_part = unicode.split_suffix_where(inside, letter => not ends.contains("{letter}")).1
  not unicode.trim(last_part).is_empty()
    and after.is_blank()
    and not inside.has('@')
    and text[first_line..last_line_end].lines().count(line => line.has('@')) <= 1
}

// Where the first quotation mark from `start` on is closed. A doubled one doesn't close it.
fn closing_mark(text: Str, start: Int) -> Int {
  var at = next_of("\"", text, next_of("\"", text, start) + 1)
  while text[at..].starts_with("\"\"") { at = next_of("\"", text, at + 2) }
  at
}

// Gives the text's size if none of the marks is left.
fn next_of(marks: Str, text: Str, from: Int) -> Int {
  found = text.bytes[from..].find_where(byte => marks.has(byte)) else return text.size
  from + found
}
