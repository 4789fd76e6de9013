// Turning a pasted row into a person and a dated statement. A row that's in any doubt is held back.
import time { Date }
import ./dates { DateOrder }
import ./list_rows { Row }
import ./permission { Channel, Permission, Topic, pairings }
import ./person { Details, DetailsProblem }
import ./plain_words { Reading }
import ./spelling
import ./statement { Statement, Wishes }

// What the officer says about the list as a whole. `signed_on` is for rows that have no date. It's
// never assumed to be today, which would make an old yes look newer than a refusal.
pub data Terms {
  title: Text,
  signed_on: Date?,
  topics: List<Topic>,
  channels: List<Channel>,
  date_order: DateOrder = :day_first,
}

// `doubtful` has any clauses that are left for the officer to record by hand. `other_phones` aren't
// kept, but may show whom it's from.
pub data Signup {
  details: Details,
  statement: Statement,
  doubtful: List<Text> = [],
  other_phones: List<Text> = [],
}

// It's left with nothing to record if all that it said was a yes, and that has been withheld.
pub fn Signup.is_empty(self) -> Bool { @statement.wishes == Wishes {} }

pub type Fault =
  | extra_cells
  | no_headings
  | bad_details(DetailsProblem)
  | no_date
  | bad_date(Text)
  | future_date(Date)
  | no_consent
  | unclear_opt_out
  | unclear_wishes(Text)
  | nothing_to_record

const ticks: List<Text> = ["yes", "y", "true", "1", "✓", "✔"]

pub fn is_tick(mark: Str) -> Bool { ticks.has(mark.lower_ascii()) }

const crosses: List<Text> = ["no", "n", "false", "0"]

pub fn is_cross(mark: Str) -> Bool { crosses.has(mark.lower_ascii()) }

pub fn says_no(row: Row) -> Bool {
  is_cross(row.consent else "") or row.opt_out_marks.any(mark => is_tick(mark))
}

pub fn may_opt_out(row: Row) -> Bool { row.opt_out_marks.any(mark => not is_cross(mark)) }

// No ticked topic means every topic, and likewise for channels.
spec fn asks_about(terms: Terms, permission: Permission) -> Bool {
  (terms.topics.is_empty() or terms.topics.has(permission.topic))
    and (terms.channels.is_empty() or terms.channels.has(permission.channel))
}

pub fn read(row: Row, terms: Terms, today: Date) -> Signup fails Fault {
  // A sign-up has its row's date, or else the list's. It's never today's by default, nor in the
  // future.
  claim if succeeds {
    written = row.date
    result.statement.on <= today
      and result.statement.on
        == if written.is_empty() { terms.signed_on } else { dates.read(written, terms.date_order) }
  }

  claim if succeeds { not result.statement.is_struck_out }

  // A row that has any doubtful words gives no yes at all.
  claim if succeeds {
    result.doubtful.is_empty() or result.statement.wishes.granted.is_empty()
  }

  // Nor does one with anything but a no under Opt out.
  claim if succeeds and any mark in row.opt_out_marks { not is_cross(mark) } {
    result.statement.wishes.granted.is_empty()
  }

  // Nor does one that needs headings.
  claim if succeeds and row.needs_headings { result.statement.wishes.granted.is_empty() }

  // A no under Consent, or a yes under Opt out, refuses all that the list asked about, and grants
  // nothing. Only its cells, its details or its date can keep it from being read.
  claim if is_cross(row.consent else "") or any mark in row.opt_out_marks { is_tick(mark) } {
    if succeeds {
      every permission: Permission {
        not result.statement.grants(permission)
          and if asks_about(terms, permission) { result.statement.refuses(permission) }
      }
    } else {
      fails :extra_cells | :bad_details(_) | :no_date | :bad_date(_) | :future_date(_)
    }
  }

  if row.has_extra_cells { fail Fault.extra_cells }
  details = Details.read(row.name, row.email, row.phone, row.address) catch problem {
    fail Fault.bad_details(problem)
  }

  if not says_no(row) {
    if row.needs_headings { fail Fault.no_headings }
    if row.consent is some(mark) and not is_tick(mark) { fail Fault.no_consent }
    if may_opt_out(row) { fail Fault.unclear_opt_out }
  }

  on = date_of(row, terms) else {
    if row.date.is_empty() { fail Fault.no_date }
    fail Fault.bad_date(row.date)
  }

  if on > today { fail Fault.future_date(on) }
  reading = read_words(row, terms, on)
  wishes = if says_no(row) {
    refusal_of(terms, reading.wishes)
  } else {
    wishes_of(reading, terms, details)
  }

  if wishes == Wishes {} { fail Fault.nothing_to_record }
  reference = spelling.tidy(terms.title)
  Signup {
    details,
    statement: Statement { on, source: :sign_up_list, reference, words: row.wishes, wishes },
    doubtful: reading.doubtful + reading.unclear,
    other_phones: row.other_phones,
  }
}

pub fn date_of(row: Row, terms: Terms) -> Date? {
  written = row.date
  if written.is_empty() { terms.signed_on } else { dates.read(written, terms.date_order) }
}

pub fn read_words(row: Row, terms: Terms, on: Date) -> Reading {
  plain_words.read(row.wishes, on, order: terms.date_order, is_from_list: true)
}

// A row with a doubtful yes has agreed to nothing, and one that says yes in its own words to just
// what its noes leave of that. Any other has agreed to the list's terms, by the channels that it
// gives details for, and apart from what it refuses.
fn wishes_of(reading: Reading, terms: Terms, details: Details) -> Wishes {
  if reading.unclear.first() is some(clause) { fail Fault.unclear_wishes(clause) }
  if not reading.doubtful.is_empty() { return refusals_and_limits(reading.wishes) }
  if reading.says_yes { return reading.wishes }

  channels = terms.channels.filter(channel => details.destination(channel) is not none)
  granted = pairings(terms.topics, channels).filter(offer => not reading.wishes.refused.has(offer))
  Wishes { ..reading.wishes, granted }
}

// A no covers each ticked channel, even one that the row gives no details for.
fn refusal_of(terms: Terms, said: Wishes) -> Wishes {
  claim result.granted.is_empty() and every permission: Permission {
    result.refused.has(permission)
      == (asks_about(terms, permission) or said.refused.has(permission))
  }

  topics: [Topic] = if terms.topics.is_empty() { Topic.all } else { terms.topics }
  channels: [Channel] = if terms.channels.is_empty() { Channel.all } else { terms.channels }
  ticked = pairings(topics, channels).filter(asked => not said.refused.has(asked))
  Wishes { ..refusals_and_limits(said), refused: said.refused + ticked }
}

// "As often as usual" and "a joint letter" go with the yeses, since they only ever lift a limit.
fn refusals_and_limits(said: Wishes) -> Wishes {
  Wishes {
    refused: said.refused,
    quiet_until: said.quiet_until,
    pace: if said.pace == :usual { none } else { said.pace },
    envelope: if said.envelope == :shared { none } else { said.envelope },
  }
}
