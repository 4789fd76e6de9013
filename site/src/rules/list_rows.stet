// A sign-up list's rows: which column is which, and what each row says.
import csv
import ./address
import ./dates
import ./pasted
import ./person
import ./spelling

// What has been worked out from one row's cells. Whatever it doesn't give is blank.
pub data Row {
  number: Int,
  name: Text,
  email: Text,
  phone: Text,
  other_phones: List<Text>,
  address: Text,
  date: Text,
  wishes: Text,
  consent: Text?,  // It's none if the list has no such column.
  opt_out_marks: List<Text>,
  has_extra_cells: Bool,
  needs_headings: Bool = false,
}

pub data PastedList { rows: List<Row>, ignored_columns: List<Text> }

type Column =
  | name
  | full_name
  | first_name
  | surname
  | email
  | phone
  | mobile
  | address
  | locality
  | date
  | wishes
  | consent
  | opt_out

fn Column.is_for_name(self) -> Bool { self is :name | :full_name | :first_name | :surname }

table column_headed(heading: Str) -> Column? {
  "name"                                       => :name
  "full name"                                  => :full_name
  "first name" or "forename"                   => :first_name
  "last name" or "surname"                     => :surname
  "email" or "e mail" or "email address"       => :email
  "phone" or "phone number" or "telephone" or "tel" => :phone
  "mobile"                                     => :mobile
  "address" or "address 1" or "address 2" or "street" => :address
  "address line 1" or "address line 2"         => :address
  "town" or "city" or "county" or "postcode" or "post code" or "zip" => :locality
  "date" or "signed" or "signed on" or "signed up" or "timestamp" => :date
  "date signed" or "sign up date" or "signup date" or "consent date" => :date
  "wishes" or "preferences" or "permissions"   => :wishes
  "consent" or "opt in" or "agreed"            => :consent
  "opt out" or "opted out" or "do not contact" => :opt_out
  "unsubscribe" or "unsubscribed"              => :opt_out
  else                                         => none
}

// Takes cells that are separated by tabs, commas or semicolons, with or without a row of headings.
pub fn read(text: Str) -> PastedList fails csv.ParseError {
  var lines = pasted.lines_of(text, pasted.separator_in(text))
  headings_at = find_headings(lines)
  headings: List<Text> = if headings_at is some(at) { lines.remove(at) } else { [] }
  headed = headings.map(heading => column_headed(spelling.key(heading)))

  var found = PastedList { rows: [], ignored_columns: [] }
  for at, cells in lines {
    row = if headings_at is some(from) and at >= from {
      row_of(at + 1, cells, headed, true)
    } else {
      row_of(at + 1, cells, guess_columns(cells), false)
    }

    found.rows.push(row)
  }

  // A blank beside another row's stray cell may be a box that wasn't ticked.
  unheaded = headings_at else lines.size
  if found.rows[..unheaded].any(row => row.has_extra_cells) {
    for at in 0..unheaded { found.rows[at].needs_headings = true }
  }

  for at, heading in headings {
    if headed[at] is none { found.ignored_columns.push(spelling.tidy(heading)) }
  }

  found
}

// There may be a title above the headings. A column for consent is enough to tell them by, since
// its blanks would otherwise be taken for yeses.
fn find_headings(lines: [List<Text>]) -> Int? {
  for at, cells in lines {
    if cells.any(cell => may_be_a_detail(cell.trim())) { continue }
    columns = cells.filter_map(cell => column_headed(spelling.key(cell)))
    if columns.any(column => column.is_for_name() or column == :consent) { return at }

    // By itself, "unsubscribe" is more likely to be what someone said.
    if columns.has(:opt_out) and columns.any(column => column != :opt_out) { return at }
  }

  none
}

fn may_be_a_detail(cell: Str) -> Bool {
  cell.has('@') or (person.is_phone_number(cell) and not is_date(cell))
}

// Without headings, the name comes first, and the other cells are known by their look. Any other
// number may be a date, so it belongs to no column.
fn guess_columns(cells: [Text]) -> List<Column?> {
  List.filled_by(cells.size, at => {
    cell = cells[at].trim()
    if cell.has('@') { return some(Column.email) }
    if is_date(cell) { return :date }
    if is_surely_a_phone_number(cell) { return :phone }
    if at == 0 and not is_digits_and_punctuation(cell) { :name } else { none }
  })
}

fn is_date(cell: Str) -> Bool {
  dates.read(cell, :day_first) is not none or dates.read(cell, :month_first) is not none
}

fn is_surely_a_phone_number(cell: Str) -> Bool {
  person.is_full_phone_number(cell)
    and cell.bytes.first_where(byte => byte is not '(' | ')' | ' ') is some('0' | '+')
}

fn is_digits_and_punctuation(cell: Str) -> Bool {
  key = spelling.key(cell)
  not key.is_empty() and key.bytes.all(byte => byte.is_digit() or byte == ' ')
}

// A row's cells as they were pasted, with those for one column joined. A `:locality` is part of
// `:address`. The marks under `:opt_out` stay apart, since each such column has its own answer.
data Cells {
  joined: Map<Column, Text> = Map(),
  opt_out_marks: List<Text> = [],
  has_street: Bool = false,
}

fn Cells.under(self, column: Column) -> Str { @joined.get(column) else "" }

fn Cells.add(edit self, column: Column, cell: Str) {
  if column == :opt_out { return @opt_out_marks.push(cell.trim()) }
  if column == :address and address.may_be_a_street(cell) { @has_street = true }
  edit text = @joined.get_or_insert(if column == :locality { :address } else { column }, "")
  if not text.is_empty() {
    if column.is_for_name() and spelling.key(cell) == spelling.key(text) { return }
    text.add(if column.is_for_name() { " " } else { ", " })
  }

  text.add(cell.trim())
}

fn row_of(number: Int, line: [Text], columns: [Column?], has_headings: Bool) -> Row {
  var cells = Cells {}, has_extra_cells = false
  for at, cell in line {
    if cell.is_blank() { continue }
    if at < columns.size and columns[at] is some(column) {
      cells.add(column, cell)
    } else if at >= columns.size or not has_headings {
      has_extra_cells = true
    }
  }

  (phone, other_phones) = choose_phone(cells)
  Row {
    number,
    name: whole_name(cells, asks_first_name: columns.has(:first_name)),
    email: cells.under(:email),
    phone,
    other_phones,
    // Without a street, a whole town would be one household.
    address: if cells.has_street { cells.under(:address) } else { "" },
    date: cells.under(:date),
    wishes: cells.under(:wishes),
    consent: if columns.has(:consent) { Text(cells.under(:consent)) } else { none },
    opt_out_marks: take cells.opt_out_marks,
    has_extra_cells,
  }
}

// The mobile is kept, unless only the other is a phone number. Whatever else has digits in it may
// still be a supporter's number, so those are given too.
fn choose_phone(cells: Cells) -> (Text, List<Text>) {
  (phone, mobile) = (spelling.tidy(cells.under(:phone)), spelling.tidy(cells.under(:mobile)))
  keeps_mobile = phone.is_empty() or person.is_phone_number(mobile)
  (kept, other) = if keeps_mobile { (mobile, phone) } else { (phone, mobile) }
  var others = List<Text>()
  for number in other.split_text(", ") {
    key = person.phone_key(number)
    if not key.is_empty() and key != person.phone_key(kept) { others.push(number) }
  }

  (kept, others)
}

// "Name" is the whole name beside a column for the first name, and otherwise stands in for that.
fn whole_name(cells: Cells, asks_first_name: Bool) -> Text {
  if is_filled_in(cells.under(:full_name)) { return cells.under(:full_name) }
  if asks_first_name and is_filled_in(cells.under(:name)) { return cells.under(:name) }
  first = cells.under(if asks_first_name { :first_name } else { :name })
  "{first} {cells.under(:surname)}".trim()
}

// A dash is as good as a blank.
fn is_filled_in(name: Str) -> Bool { not spelling.key(name).is_empty() }
