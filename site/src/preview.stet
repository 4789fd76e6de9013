// What importing a list would do, row by row. Nothing here changes the saved book.
import locale
import time { Date }
import ./rules/book { Book }
import ./rules/importing { Choice, Effect }
import ./rules/matching { Doubt }
import ./rules/pasted
import ./rules/permission { Channel, Permission }
import ./rules/person { Details, Person, PersonId }
import ./rules/signups { Fault, Signup, Terms }
import ./rules/standing
import ./wording

pub table Verdict  | label: Str {
  added            | "New supporter"
  recorded         | "Already a supporter"
  refusal_stands   | "Refusal stands"
  already_recorded | "Already imported"
  undecided        | "Needs your decision"
  unreadable       | "Can’t be imported"
}

pub fn Verdict.changes_book(self) -> Bool { self is :added | :recorded | :refusal_stands }

// `position` is the row's place among those that could be read, by which a choice is keyed.
pub data Line {
  number: Int,
  name: Text,
  details: Text,
  verdict: Verdict,
  notes: List<Text>,
  position: Int? = none,
  doubt: Doubt? = none,
}

// `added_by` has the position of the row that adds each new person.
pub data Preview {
  lines: List<Line>,
  signups: List<Signup>,
  after: Book,
  added_by: Map<PersonId, Int>,
}

pub fn preview(
  book: Book,
  rows: [pasted.Row],
  terms: Terms,
  choices: Map<Int, Choice>,
  today: Date,
) -> Preview {
  var lines = List<Line>(), readable = List<Signup>(), numbers = List<Int>()
  for row in rows {
    signup = signups.read(row, terms, today) catch fault {
      lines.push(faulty_line(row, fault))
      continue
    }

    readable.push(signup)
    numbers.push(row.number)
  }

  var after = copy book
  steps = importing.run(edit after, readable, choices, today) catch _ {
    panic("the book refused a row that had been checked")
  }

  var added_by = Map<PersonId, Int>()
  for position, step in steps {
    if step.effect is :added(id) { added_by[id] = position }
    signup = readable[position]
    (verdict, notes) = explain(step.effect, signup, book, after)
    (name, details) = (signup.details.name, wording.contact_details(signup.details))
    lines.push(Line {
      number: numbers[position],
      name,
      details,
      verdict,
      notes,
      position,
      doubt: step.doubt,
    })
  }

  Preview { lines: lines.sorted_by(line => line.number), signups: readable, after, added_by }
}

fn explain(effect: Effect, signup: Signup, before: Book, after: Book) -> (Verdict, List<Text>) {
  said = signup.statement
  var notes: List<Text> = ["{locale.date(said.on)}: {wording.wishes(said).join(". ")}"]
  match effect {
    :held_back => (:undecided, notes)
    :already_recorded(_) => (:already_recorded, notes)
    :added(id) | :recorded(id) => {
      person = after.people[id]
      refusals = standing_refusals(signup, person)
      notes.extend(refusals)
      if before.people.get(id) is some(was) {
        notes.extend(detail_notes(signup.details, was, person))
      }

      if not refusals.is_empty() { return (:refusal_stands, notes) }
      (if effect is :added(_) { :added } else { :recorded }, notes)
    }
  }
}

// A note for each refusal that outranks a yes in the sign-up.
fn standing_refusals(signup: Signup, person: Person) -> List<Text> {
  var refused = Map<standing.Evidence, List<Permission>>()
  for permission in signup.statement.wishes.granted {
    if standing.standing(person.statements, permission) is :refused(evidence) {
      refused.get_or_insert(evidence, []).push(permission)
    }
  }

  refused.map((evidence, permissions) => {
    "Said no on {wording.evidence(evidence)}, which stands for {wording.permissions(permissions)}"
  })
}

fn detail_notes(pasted: Details, was: Person, now: Person) -> List<Text> {
  var notes = List<Text>()
  (given, held) = (matching.keys_of(pasted), matching.keys_of(now.details))
  for (channel, differs) in [
    (Channel.email, given.email != held.email),
    (Channel.phone, given.phone != held.phone),
    (Channel.post, given.address != held.address),
  ] {
    if pasted.destination(channel) is none { continue }
    if differs {
      notes.push("This row’s {channel.detail} differs from the book’s, and won’t be used")
    } else if was.details.destination(channel) is none {
      notes.push("Adds their {channel.detail}")
    }
  }

  if now.closure is not none { notes.push("Their record stays closed") }
  notes
}

fn faulty_line(row: pasted.Row, fault: Fault) -> Line {
  note: Text = match fault {
    :extra_cells => "It has a cell that belongs to no column. Add headings, or put quotes round text that has commas."
    :bad_details(problem) => "{problem}"
    :no_date => "It has no date. Go back and give the day on which the list was signed."
    :bad_date(text) => "“{text}” can’t be read as a date."
    :future_date(day) => "{locale.date(day)} is in the future."
    :no_consent => "Its consent column doesn’t say yes."
    :unclear_wishes(clause) => "“{clause}” wasn’t understood. Record this one by hand."
    :nothing_to_record => "It has no details for the channels that were ticked."
  }

  Line {
    number: row.number,
    name: row.cell(:name),
    details: row.cell(:email),
    verdict: :unreadable,
    notes: [note],
  }
}
