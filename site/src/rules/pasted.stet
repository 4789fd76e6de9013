// Splitting a pasted list into rows, and working out what each column holds.
import csv
import ./address
import ./dates
import ./dittos
import ./person
import ./spelling

pub type Column =
  | name
  | full_name
  | first_name
  | surname
  | email
  | phone
  | mobile
  | address
  | locality
  | date
  | wishes
  | consent
  | opt_out

fn Column.is_for_name(self) -> Bool { self is :name | :full_name | :first_name | :surname }

// A column's cells are joined, as when there's one for the street and one for the town. The cell
// for `:name` has the whole name, whichever columns it came from. A `:locality` is part of
// `:address`, which is blank if there's no street, since a whole town would otherwise be one
// household. The cell for `:phone` has the number to keep, and any others are in `other_phones`.
// The marks under `:opt_out` aren't joined, since each of several columns has its own answer.
// A row `needs_headings` if it's under none, and any such row has a cell that belongs to no column.
// Its own blank there may be a box that wasn't ticked.
pub data Row {
  number: Int,
  cells: Map<Column, Text>,
  has_extra_cells: Bool,
  needs_headings: Bool = false,
  other_phones: List<Text> = [],
  opt_out_marks: List<Text> = [],
}

pub fn Row.cell(self, column: Column) -> Str { @cells.get(column) else "" }

pub data Pasted { rows: List<Row>, ignored_columns: List<Text> }

table column_headed(heading: Str) -> Column? {
  "name"                                       => :name
  "full name"                                  => :full_name
  "first name" or "forename"                   => :first_name
  "last name" or "surname"                     => :surname
  "email" or "e mail" or "email address"       => :email
  "phone" or "phone number" or "telephone" or "tel" => :phone
  "mobile"                                     => :mobile
  "address" or "address 1" or "address 2" or "street" => :address
  "address line 1" or "address line 2"         => :address
  "town" or "city" or "county" or "postcode" or "post code" or "zip" => :locality
  "date" or "signed" or "signed on" or "signed up" or "timestamp" => :date
  "date signed" or "sign up date" or "signup date" or "consent date" => :date
  "wishes" or "preferences" or "permissions"   => :wishes
  "consent" or "opt in" or "agreed"            => :consent
  "opt out" or "opted out" or "do not contact" => :opt_out
  "unsubscribe" or "unsubscribed"              => :opt_out
  else                                         => none
}

// Ditto marks would mislead the guess, and so would the commas in quoted cells.
pub fn separator_in(text: Str) -> csv.Separator {
  if text.has('\t') { return '\t' }
  csv.guess_separator(dittos.spell_out(text, ",;|", keeps_quoted_cells: false))
}

// Gives the cells of each line that isn't blank, with the word in place of any ditto mark.
pub fn lines_of(text: Str, separator: csv.Separator) -> List<List<Text>> fails csv.ParseError {
  leniency = csv.Leniency { quotes: :allow_bare, trim_around_quotes: true }
  repaired = csv.repair(dittos.spell_out(text, "{Char(separator)}"), separator, leniency)
  csv.rows(repaired, separator)
    .filter(cells => cells.any(cell => not cell.is_blank()))
    .map(cells => cells.map(cell => if dittos.is_ditto_mark(cell) { dittos.word } else { cell }))
}

// Takes cells that are separated by tabs, commas or semicolons, with or without a row of headings.
pub fn read(text: Str) -> Pasted fails csv.ParseError {
  var lines = lines_of(text, separator_in(text))
  headings_at = find_headings(lines)
  headings: List<Text> = if headings_at is some(at) { lines.remove(at) } else { [] }
  headed = headings.map(heading => column_headed(spelling.key(heading)))

  var found = Pasted { rows: [], ignored_columns: [] }
  for at, cells in lines {
    row = if headings_at is some(from) and at >= from {
      row_of(at + 1, cells, headed, true)
    } else {
      row_of(at + 1, cells, guess_columns(cells), false)
    }

    found.rows.push(row)
  }

  unheaded = headings_at else lines.size
  if found.rows[..unheaded].any(row => row.has_extra_cells) {
    for at in 0..unheaded { found.rows[at].needs_headings = true }
  }

  for at, heading in headings {
    if headed[at] is none { found.ignored_columns.push(spelling.tidy(heading)) }
  }

  found
}

// There may be a title above the headings. A column for consent is enough to tell them by, since
// its blanks would otherwise be taken for yeses.
fn find_headings(lines: [List<Text>]) -> Int? {
  for at, cells in lines {
    if cells.any(cell => may_be_a_detail(cell.trim())) { continue }
    columns = cells.filter_map(cell => column_headed(spelling.key(cell)))
    if columns.any(column => column.is_for_name() or column == :consent) { return at }

    // By itself, "unsubscribe" is more likely to be what someone said.
    if columns.has(:opt_out) and columns.any(column => column != :opt_out) { return at }
  }

  none
}

fn may_be_a_detail(cell: Str) -> Bool {
  cell.has('@') or (person.is_phone_number(cell) and not is_date(cell))
}

// Without headings, the name comes first, and the other cells are known by their look. Any other
// number may be a date, so it belongs to no column.
fn guess_columns(cells: [Text]) -> List<Column?> {
  List.filled_by(cells.size, at => {
    cell = cells[at].trim()
    if cell.has('@') { return some(Column.email) }
    if is_date(cell) { return :date }
    if is_surely_a_phone_number(cell) { return :phone }
    if at == 0 and not is_number(cell) { :name } else { none }
  })
}

fn is_date(cell: Str) -> Bool {
  dates.read(cell, :day_first) is not none or dates.read(cell, :month_first) is not none
}

fn is_surely_a_phone_number(cell: Str) -> Bool {
  person.is_phone_number(cell)
    and cell.bytes.count(byte => byte.is_digit()) >= 10
    and cell.bytes.first_where(byte => byte is not '(' | ')' | ' ') is some('0' | '+')
}

fn is_number(cell: Str) -> Bool {
  key = spelling.key(cell)
  not key.is_empty() and key.bytes.all(byte => byte.is_digit() or byte == ' ')
}

fn row_of(number: Int, cells: [Text], columns: [Column?], has_headings: Bool) -> Row {
  var row = Row { number, cells: Map(), has_extra_cells: false }
  for column in columns.filter_map(column => column) { row.cells[column] = "" }
  var has_street = false
  for at, cell in cells {
    if cell.is_blank() { continue }
    if at < columns.size and columns[at] == :opt_out {
      row.opt_out_marks.push(cell.trim())
    } else if at < columns.size and columns[at] is some(column) {
      if column == :address and address.may_be_a_street(cell) { has_street = true }
      edit joined = row.cells.get_or_insert(if column == :locality { :address } else { column }, "")
      if not joined.is_empty() {
        if column.is_for_name() and spelling.key(cell) == spelling.key(joined) { continue }
        joined.add(if column.is_for_name() { " " } else { ", " })
      }

      joined.add(cell.trim())
    } else if at >= columns.size or not has_headings {
      row.has_extra_cells = true
    }
  }

  if not has_street { row.cells[:address] = "" }
  row.cells[:name] = whole_name(row)
  choose_phone(edit row)
  row
}

// The mobile is kept, unless only the other is a phone number. Whatever else has digits in it may
// still be a supporter's number.
fn choose_phone(edit row: Row) {
  (phone, mobile) = (spelling.tidy(row.cell(:phone)), spelling.tidy(row.cell(:mobile)))
  keeps_mobile = phone.is_empty() or person.is_phone_number(mobile)
  (kept, other) = if keeps_mobile { (mobile, phone) } else { (phone, mobile) }
  row.cells[:phone] = kept
  for number in other.split_text(", ") {
    key = person.phone_key(number)
    if not key.is_empty() and key != person.phone_key(kept) { row.other_phones.push(number) }
  }
}

// "Name" is the whole name beside a column for the first name, and otherwise stands in for that.
fn whole_name(row: Row) -> Text {
  if is_filled_in(row.cell(:full_name)) { return row.cell(:full_name) }
  has_first_names = row.cells.has(:first_name)
  if has_first_names and is_filled_in(row.cell(:name)) { return row.cell(:name) }
  first = row.cell(if has_first_names { :first_name } else { :name })
  "{first} {row.cell(:surname)}".trim()
}

// A dash is as good as a blank.
fn is_filled_in(name: Str) -> Bool { not spelling.key(name).is_empty() }
