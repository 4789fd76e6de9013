// What importing a list would do, row by row. Nothing here changes the saved book.
import locale
import time { Date }
import ./rules/book { Book }
import ./rules/importing { Choice, Effect, Step }
import ./rules/inbox { key_for }
import ./rules/matching { Doubt }
import ./rules/objections { Objection, objection_in }
import ./rules/pasted
import ./rules/permission { Channel, Permission }
import ./rules/person { Details, Person, PersonId, phone_key }
import ./rules/signups { Fault, Signup, Terms }
import ./rules/standing
import ./wording

pub table Verdict  | label: Str {
  added            | "New supporter"
  recorded         | "Already a supporter"
  refusal_stands   | "Refusal stands"
  already_recorded | "Already imported"
  undecided        | "Needs your decision"
  unreadable       | "Can’t be imported"
}

pub fn Verdict.changes_book(self) -> Bool { self is :added | :recorded | :refusal_stands }

// `position` is the row's place among those that could be read, by which a choice is keyed.
pub data Line {
  number: Int,
  name: Text,
  details: Text,
  verdict: Verdict,
  notes: List<Text>,
  position: Int? = none,
  doubt: Doubt? = none,
}

// `added_by` has the position of the row that adds each new person. Nothing may be imported while
// `must_decide` has a row's number in it.
pub data Preview {
  lines: List<Line>,
  signups: List<Signup>,
  after: Book,
  added_by: Map<PersonId, Int>,
  must_decide: List<Int>,
}

// It has an `objection` if its words are doubtful.
data Readable { row: pasted.Row, signup: Signup, notes: List<Text>, objection: Objection? }

pub fn preview(
  book: Book,
  rows: [pasted.Row],
  terms: Terms,
  choices: Map<Int, Choice>,
  today: Date,
) -> Preview {
  (read, set_aside) = read_rows(rows, terms, today)
  var readable = read, lines = set_aside
  (after, steps) = try_import(book, edit readable, choices, today)
  list = readable.map(found => found.signup)
  var added_by = Map<PersonId, Int>()
  for position, step in steps {
    if step.effect is :added(id) { added_by[id] = position }
    signup = list[position]
    (verdict, notes) = explain(step.effect, signup, book, after)
    (name, details) = (signup.details.name, wording.contact_details(signup.details))
    lines.push(Line {
      number: readable[position].row.number,
      name,
      details,
      verdict,
      notes: notes + phone_notes(signup, step.effect, after) + readable[position].notes,
      position,
      doubt: step.doubt,
    })
  }

  lines.sort_by(line => line.number)
  must_decide = undecided_objections(readable, steps, terms, today)
  Preview { lines, signups: list, after, added_by, must_decide }
}

// Only the import can tell whom the officer's answers make a row from. If that gives doubtful words
// and an older yes to one person, it's tried again without the yes.
fn try_import(
  book: Book,
  edit readable: List<Readable>,
  choices: Map<Int, Choice>,
  today: Date,
) -> (Book, List<Step>) {
  loop {
    var after = copy book
    steps = importing.run(edit after, readable.map(found => found.signup), choices, today) catch _ {
      panic("the book refused a row that had been checked")
    }

    if not withhold_by_person(edit readable, steps) { return (after, steps) }
  }
}

// Returns whether any row lost its yes.
fn withhold_by_person(edit readable: List<Readable>, steps: [Step]) -> Bool {
  var objections = Map<PersonId, List<Objection>>(), has_withheld = false
  for position, step in steps {
    if step.effect.person() is some(id) and readable[position].objection is some(objection) {
      objections.get_or_insert(id, []).push(objection)
    }
  }

  for position, step in steps {
    theirs = objections.get(step.effect.person() else continue) else continue
    edit found = readable[position]
    objection = theirs.first_where(other => other.may_outrank(found.signup.statement)) else continue
    found.withhold_yes(objection)
    has_withheld = true
  }

  has_withheld
}

// Gives the rows that can be imported, and a line for each that can't. A row loses its yes if one
// of those may withdraw it, or if another row's doubtful words may, but keeps its own refusals.
fn read_rows(rows: [pasted.Row], terms: Terms, today: Date) -> (List<Readable>, List<Line>) {
  var all = List<Readable>(), lines = List<Line>(), unread = List<Objection>()
  for row in rows {
    signup = signups.read(row, terms, today) catch fault {
      lines.push(set_aside_line(row, [fault_note(fault, terms)]))
      if objection_in(row, terms, today) is some(objection) { unread.push(objection) }
      continue
    }

    objection = if signup.doubtful.is_empty() { none } else { objection_in(row, terms, today) }
    if objection is some(doubted) { unread.push(doubted) }
    all.push(Readable { row, signup, notes: signup.doubtful.map(doubtful_note), objection })
  }

  for edit found in all {
    keys = matching.keys_of_row(found.signup)
    objection = unread.first_where(
      other => other.may_outrank(found.signup.statement) and other.may_be_from(keys)
    ) else continue

    found.withhold_yes(objection)
    if found.signup.is_empty() { lines.push(set_aside_line(found.row, found.notes)) }
  }

  all.retain(found => not found.signup.is_empty())
  (all, lines)
}

fn Readable.withhold_yes(edit self, objection: Objection) {
  @notes.push("Its yes is left out, since row {objection.number} may be a newer refusal from them.")
  @signup.statement.wishes.granted.clear()
}

// The rows that are held back, and may withdraw a yes that would be imported without them.
fn undecided_objections(
  readable: [Readable],
  steps: [Step],
  terms: Terms,
  today: Date,
) -> List<Int> {
  var held = List<(Objection, Doubt)>()
  for position, step in steps {
    if step.effect != :held_back { continue }
    objection = objection_in(readable[position].row, terms, today) else continue
    held.push((objection, step.doubt else panic("only a doubtful row is held back")))
  }

  var numbers = Set<Int>()
  for position, step in steps {
    (:added(id) | :recorded(id)) = step.effect else continue
    signup = readable[position].signup
    keys = matching.keys_of_row(signup)
    for (objection, doubt) in held {
      may_be_theirs = doubt.candidates.has(id) or objection.may_be_from(keys)
      if may_be_theirs and objection.may_outrank(signup.statement) { numbers.add(objection.number) }
    }
  }

  numbers.keys().sorted()
}

fn explain(effect: Effect, signup: Signup, before: Book, after: Book) -> (Verdict, List<Text>) {
  said = signup.statement
  var notes: List<Text> = ["{locale.date(said.on)}: {wording.wishes(said).join(". ")}"]
  match effect {
    :held_back if signup.is_empty() => (:unreadable, [])
    :held_back => (:undecided, notes)
    :already_recorded(id) => {
      repeated = after.people[id].statements.filter(held => importing.is_repeat(held, said))
      if repeated.all(held => held.is_struck_out) {
        notes.push(
          "This statement is struck out, so it counts for nothing. It can be reinstated in their history."
        )
      }

      (:already_recorded, notes)
    }
    :added(id) | :recorded(id) => {
      person = after.people[id]
      refusals = standing_refusals(signup, person)
      notes.extend(refusals)
      if before.people.get(id) is some(was) {
        notes.extend(detail_notes(signup.details, was, person))
      }

      notes.extend(
        opt_out_notes(signup.details, before.people.get(id)?.statements.size else 0, person)
      )

      if not refusals.is_empty() { return (:refusal_stands, notes) }
      (if effect is :added(_) { :added } else { :recorded }, notes)
    }
  }
}

// A note for each refusal that outranks a yes in the sign-up.
fn standing_refusals(signup: Signup, person: Person) -> List<Text> {
  var refused = Map<standing.Evidence, List<Permission>>()
  for permission in signup.statement.wishes.granted {
    if standing.standing(person.statements, permission) is :refused(evidence) {
      refused.get_or_insert(evidence, []).push(permission)
    }
  }

  refused.map((evidence, permissions) => {
    "Said no on {wording.evidence(evidence)}, which stands for {wording.permissions(permissions)}"
  })
}

fn detail_notes(pasted: Details, was: Person, now: Person) -> List<Text> {
  var notes = List<Text>()
  (given, held) = (matching.keys_of(pasted), matching.keys_of(now.details))
  for (channel, differs) in [
    (Channel.email, given.email != held.email),
    (Channel.phone, given.phone != held.phone),
    (Channel.post, given.address != held.address),
  ] {
    if pasted.destination(channel) is none { continue }
    if differs {
      notes.push("This row’s {channel.detail} differs from the book’s, and won’t be used")
    } else if was.details.destination(channel) is none {
      notes.push("Adds their {channel.detail}")
    }
  }

  if now.closure is not none { notes.push("Their record stays closed") }
  notes
}

// The opt-outs that come with an address in this row. They had `held` statements before the import.
fn opt_out_notes(pasted: Details, held: Int, now: Person) -> List<Text> {
  now.statements[held..]
    .filter(
      said => said.source == :mailers_report and said.wishes.refused.any(refused => {
        key_for(pasted, refused.channel) == key_for(now.details, refused.channel)
      })
    )
    .map(said => {
      "Gets the opt-out of {locale.date(said.on)} for {said.reference}, a no to {wording.permissions(said.wishes.refused)}"
    })
}

fn phone_notes(signup: Signup, effect: Effect, after: Book) -> List<Text> {
  held = if effect.person() is some(id) { after.people[id].details.phone } else { none }
  signup.other_phones
    .filter(number => not (held is some(phone) and phone_key(phone) == phone_key(number)))
    .map(number => "The other number, {number}, isn’t kept")
}

fn doubtful_note(clause: Text) -> Text {
  "“{clause}” is doubtful, so this row gives no yes. Record what they meant by hand."
}

fn fault_note(fault: Fault, terms: Terms) -> Text {
  match fault {
    :extra_cells => "It has a cell that belongs to no column. Add headings, or put quotes round text that has commas."
    :no_headings => "Another row has a cell that belongs to no column. Add headings."
    :bad_details(problem) => "{problem}"
    :no_date => "It has no date. Go back and give the day on which the list was signed."
    :bad_date(text) => "“{text}” can’t be read as a date."
    :future_date(day) => "{locale.date(day)} is in the future."
    :no_consent =>
      "Its consent column doesn’t say yes or no. If they meant no, record that by hand."
    :unclear_opt_out =>
      "Its opt-out column doesn’t say yes or no. If they meant to opt out, record that by hand."
    :unclear_wishes(clause) => "“{clause}” wasn’t understood. Record this one by hand."
    :nothing_to_record if terms.topics.is_empty() or terms.channels.is_empty() =>
      "A yes needs a topic and a channel. Go back and tick those that people signed up for."
    :nothing_to_record => "It has no details for the channels that were ticked."
  }
}

fn set_aside_line(row: pasted.Row, notes: [Text]) -> Line {
  Line {
    number: row.number,
    name: row.cell(:name),
    details: row.cell(:email),
    verdict: :unreadable,
    notes,
  }
}
