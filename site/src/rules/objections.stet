// A row that isn't imported may still hold a refusal, which an older yes in the same list mustn't
// get round.
import email { Email }
import time { Date }
import ./matching { Keys }
import ./names { Name }
import ./pasted { Row }
import ./person { is_phone_number, phone_key }
import ./plain_words
import ./signups { Terms }
import ./statement { Statement, Wishes }

// All that can be made out of such a row.
pub type Objection {
  pub readonly number: Int,
  name: Name,
  email: Email?,
  phone: List<u8>?,
  on: Date?,
}

// Gives none if the row plainly asks for nothing but a yes. A blank consent is only silence.
pub fn objection_in(row: Row, terms: Terms, today: Date) -> Objection? {
  // With a cell too many, its date and its words may be in any column.
  on = if row.has_extra_cells { none } else { signups.date_of(row, terms) }
  reading = plain_words.read(row.cell(:wishes), on else today, order: terms.date_order)
  mark = row.cell(:consent)
  may_object = row.has_extra_cells
    or not (mark.is_empty() or signups.is_tick(mark))
    or not reading.unclear.is_empty()
    or Wishes { ..reading.wishes, granted: [] } != Wishes {}
  if not may_object { return none }

  phone = row.cell(:phone)
  Objection {
    number: row.number,
    name: Name(row.cell(:name)),
    email: Email.read(row.cell(:email)),
    phone: if is_phone_number(phone) { phone_key(phone) } else { none },
    on,
  }
}

// An address isn't enough, since one of a couple often says yes and the other no.
pub fn Objection.may_be_from(self, keys: Keys) -> Bool {
  @name.is_like(keys.name)
    or (@email is not none and @email == keys.email)
    or (@phone is not none and @phone == keys.phone)
}

pub fn Objection.may_outrank(self, said: Statement) -> Bool {
  not said.wishes.granted.is_empty() and said.on <= (@on else said.on)
}
