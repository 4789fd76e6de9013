// A row that isn't imported, or whose words are doubtful, may hold a refusal that isn't recorded.
// An older yes in the same list mustn't get round it.
import email { Email }
import time { Date }
import ./importing { Step }
import ./list_rows { Row }
import ./matching { Doubt, Keys }
import ./names { Name }
import ./person { PersonId, is_phone_number, phone_key }
import ./signups { Signup, Terms }
import ./statement { Statement, Wishes }

// All that can be made out of such a row.
pub type Objection { number: Int, name: Name, email: Email?, phones: List<List<u8>>, on: Date? }

// Gives none if the row plainly asks for nothing but a yes. A blank consent is only silence.
pub fn objection_in(row: Row, terms: Terms, today: Date) -> Objection? {
  // With a cell too many, its date and its words may be in any column.
  on = if row.has_extra_cells { none } else { signups.date_of(row, terms) }
  reading = signups.read_words(row, terms, on else today)
  mark = row.consent else ""
  may_object = row.has_extra_cells
    or not (mark.is_empty() or signups.is_tick(mark))
    or signups.may_opt_out(row)
    or not reading.unclear.is_empty()
    or not reading.doubtful.is_empty()
    or Wishes { ..reading.wishes, granted: [] } != Wishes {}
  if not may_object { return none }

  phones = ([row.phone] + row.other_phones).filter(phone => is_phone_number(phone))
  Objection {
    number: row.number,
    name: Name(row.name),
    email: Email.read(row.email),
    phones: phones.map(phone => phone_key(phone)),
    on,
  }
}

// An address isn't enough, since one of a couple often says yes and the other no.
fn Objection.may_be_from(self, keys: Keys) -> Bool {
  @name.is_like(keys.name)
    or (@email is not none and @email == keys.email)
    or @phones.any(phone => keys.has_phone(phone))
}

fn Objection.may_outrank(self, said: Statement) -> Bool {
  not said.wishes.granted.is_empty() and said.on <= (@on else said.on)
}

// A row that could be read. It has an `objection` of its own if its words are doubtful.
pub data ReadRow {
  row: Row,
  signup: Signup,
  objection: Objection?,
  outranked_by: Int? = none,  // The number of the row whose objection took its yes away.
}

// It keeps its own refusals and limits.
fn ReadRow.withhold_yes(edit self, objection: Objection) {
  @outranked_by = objection.number
  @signup.statement.wishes.granted.clear()
}

// A row loses its yes to an objection that has a like name, or its email address or phone number.
pub fn withhold_by_details(edit rows: List<ReadRow>, objections: [Objection]) {
  for edit found in rows {
    keys = matching.keys_of_row(found.signup)
    objection = objections.first_where(
      other => other.may_outrank(found.signup.statement) and other.may_be_from(keys)
    ) else continue

    found.withhold_yes(objection)
  }
}

// It also loses it to doubtful words that the import gave to the same person. Returns whether any
// row did.
pub fn withhold_by_person(edit rows: List<ReadRow>, steps: [Step]) -> Bool {
  var objections = Map<PersonId, List<Objection>>(), has_withheld = false
  for position, step in steps {
    if step.effect.person() is some(id) and rows[position].objection is some(objection) {
      objections.get_or_insert(id, []).push(objection)
    }
  }

  for position, step in steps {
    theirs = objections.get(step.effect.person() else continue) else continue
    edit found = rows[position]
    objection = theirs.first_where(other => other.may_outrank(found.signup.statement)) else continue
    found.withhold_yes(objection)
    has_withheld = true
  }

  has_withheld
}

// The numbers of the held-back rows that may withdraw a yes that would be imported without them.
pub fn undecided(rows: [ReadRow], steps: [Step], terms: Terms, today: Date) -> List<Int> {
  var held = List<(Objection, Doubt)>()
  for position, step in steps {
    if step.effect != :held_back { continue }
    objection = objection_in(rows[position].row, terms, today) else continue
    held.push((objection, step.doubt else panic("only a doubtful row is held back")))
  }

  var numbers = Set<Int>()
  for position, step in steps {
    (:added(id) | :recorded(id)) = step.effect else continue
    signup = rows[position].signup
    keys = matching.keys_of_row(signup)
    for (objection, doubt) in held {
      may_be_theirs = doubt.candidates.has(id) or objection.may_be_from(keys)
      if may_be_theirs and objection.may_outrank(signup.statement) { numbers.add(objection.number) }
    }
  }

  numbers.keys().sorted()
}
