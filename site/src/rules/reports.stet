// Reading the mailer's report, whose rows have an address and may have dates, in any columns.
import csv
import time { Date }
import unicode
import ./dates { DateOrder }
import ./inbox { Inbox }
import ./notices { Kind, Notice }
import ./pasted
import ./permission { Channel }

// What the officer says about the report as a whole. `dated` is for rows that have no date.
pub data Terms { kind: Kind, channel: Channel, dated: Date?, date_order: DateOrder = :day_first }

pub data Report { headings: List<Text>, rows: List<List<Text>> }

pub type Fault =
  | no_address
  | several_addresses
  | second_email
  | no_date
  | bad_date(Text)
  | future_date(Date)

const other_separators: List<csv.Separator> = [',', ';']

pub fn read(text: Str, channel: Channel) -> Report fails csv.ParseError {
  var rows = pasted.lines_of(text, pasted.separator_in(text))

  // With no headings to go by, the punctuation in a bounce's message can pass for the separator.
  for separator in other_separators {
    other = pasted.lines_of(text, separator) catch _ { continue }
    if count_addressed(other, channel) > count_addressed(rows, channel) { rows = other }
  }

  has_headings = rows.first() is some(cells)
    and inboxes_in(cells, channel).is_empty()
    and not cells.any(cell => cell.has('@'))
  headings: List<Text> = if has_headings { rows.remove(0) } else { [] }
  Report { headings, rows }
}

fn count_addressed(rows: [List<Text>], channel: Channel) -> Int {
  rows.count(cells => cells.any(cell => Inbox.read(channel, cell) is not none))
}

pub fn inboxes_in(cells: [Text], channel: Channel) -> List<Inbox> {
  cells.filter_map(cell => Inbox.read(channel, cell))
}

pub fn read_row(cells: [Text], terms: Terms, today: Date) -> Notice fails Fault {
  claim if succeeds {
    result.kind == terms.kind and result.on <= today and not result.is_cleared
  }

  found = inboxes_in(cells, terms.channel)
  inbox = found.first() else fail Fault.no_address
  if found.any(other => other.key != inbox.key) { fail Fault.several_addresses }

  // A bounce's message often names the server's own address, but a second opt-out would be lost.
  if terms.kind == :opt_out and Set.of(cells.flat_map(emails_in)).size > 1 {
    fail Fault.second_email
  }

  on = date_in(cells, terms) else terms.dated else fail Fault.no_date
  if on > today { fail Fault.future_date(on) }
  Notice { kind: terms.kind, inbox, on }
}

// All that looks like an email address, in lower case, whatever is round it.
fn emails_in(cell: Text) -> List<Text> {
  if Inbox.read(:email, cell) is some(whole) { return [whole.line] }
  parts = cell.split('@').list()
  var found = List<Text>()
  for at in 1..parts.size {
    name = unicode.split_suffix_where(parts[at - 1], is_in_address).1.trim_chars(punctuation)
    domain = unicode.split_prefix_where(parts[at], is_in_address).0.trim_chars(punctuation)
    if not name.is_empty() and domain.has('.') { found.push("{name}@{domain}".lower_ascii()) }
  }

  found
}

const punctuation = ascii_set(".-'")

fn is_in_address(letter: Char) -> Bool {
  unicode.is_word_char(letter) or letter is '.' | '-' | '\'' | '_' | '+'
}

// A mailer may also give the day on which they signed up. A number such as 0412 001 012 isn't a
// date, though it could be read as one. A date that can't be read may be the latest, so it isn't
// passed over.
fn date_in(cells: [Text], terms: Terms) -> Date? {
  var days = List<Date>()
  for cell in cells.map(cell => unicode.trim(cell)) {
    if Inbox.read(terms.channel, cell) is not none { continue }
    if dates.read(cell, terms.date_order) is some(day) and not dates.may_be_a_code(cell) {
      days.push(day)
    } else if dates.begins_with_slashes(cell) {
      fail Fault.bad_date(cell)
    }
  }

  days.max()
}
