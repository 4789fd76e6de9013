// A row that isn't imported, or whose words are doubtful, may hold a refusal that isn't recorded.
// An older yes in the same list mustn't get round it.
import email { Email }
import time { Date }
import ./matching { Keys }
import ./names { Name }
import ./pasted { Row }
import ./person { is_phone_number, phone_key }
import ./signups { Terms }
import ./statement { Statement, Wishes }

// All that can be made out of such a row.
pub type Objection {
  pub readonly number: Int,
  name: Name,
  email: Email?,
  phones: List<List<u8>>,
  on: Date?,
}

// Gives none if the row plainly asks for nothing but a yes. A blank consent is only silence.
pub fn objection_in(row: Row, terms: Terms, today: Date) -> Objection? {
  // With a cell too many, its date and its words may be in any column.
  on = if row.has_extra_cells { none } else { signups.date_of(row, terms) }
  reading = signups.read_words(row, terms, on else today)
  mark = row.cell(:consent)
  may_object = row.has_extra_cells
    or not (mark.is_empty() or signups.is_tick(mark))
    or signups.may_opt_out(row)
    or not reading.unclear.is_empty()
    or not reading.doubtful.is_empty()
    or Wishes { ..reading.wishes, granted: [] } != Wishes {}
  if not may_object { return none }

  phones = ([Text(row.cell(:phone))] + row.other_phones).filter(phone => is_phone_number(phone))
  Objection {
    number: row.number,
    name: Name(row.cell(:name)),
    email: Email.read(row.cell(:email)),
    phones: phones.map(phone => phone_key(phone)),
    on,
  }
}

// An address isn't enough, since one of a couple often says yes and the other no.
pub fn Objection.may_be_from(self, keys: Keys) -> Bool {
  @name.is_like(keys.name)
    or (@email is not none and @email == keys.email)
    or @phones.any(phone => keys.has_phone(phone))
}

pub fn Objection.may_outrank(self, said: Statement) -> Bool {
  not said.wishes.granted.is_empty() and said.on <= (@on else said.on)
}
