// Splitting a pasted list or report into lines of cells.
import csv
import ./dittos

// Ditto marks would mislead the guess, and so would the commas in quoted cells.
pub fn separator_in(text: Str) -> csv.Separator {
  if text.has('\t') { return '\t' }
  csv.guess_separator(dittos.spell_out(text, ",;|", keeps_quoted_cells: false))
}

// Gives the cells of each line that isn't blank, with the word in place of any ditto mark.
pub fn lines_of(text: Str, separator: csv.Separator) -> List<List<Text>> fails csv.ParseError {
  leniency = csv.Leniency { quotes: :allow_bare, trim_around_quotes: true }
  repaired = csv.repair(dittos.spell_out(text, "{Char(separator)}"), separator, leniency)
  csv.rows(repaired, separator)
    .filter(cells => cells.any(cell => not cell.is_blank()))
    .map(cells => cells.map(cell => if dittos.is_ditto_mark(cell) { dittos.word } else { cell }))
}
