// Puts into words what importing a list would do, row by row. rules/import_plan.stet decides that.
import locale
import time { Date }
import ./rules/book { Book }
import ./rules/import_plan
import ./rules/importing { Choice, Effect }
import ./rules/inbox { key_for }
import ./rules/list_rows
import ./rules/matching { Doubt }
import ./rules/objections { ReadRow }
import ./rules/permission { Channel }
import ./rules/person { Details, Person, PersonId, phone_key }
import ./rules/signups { Fault, Signup, Terms }
import ./rules/standing
import ./wording

pub table Verdict  | label: Str {
  added            | "New supporter"
  recorded         | "Already a supporter"
  refusal_stands   | "Refusal stands"
  already_recorded | "Already imported"
  undecided        | "Needs your decision"
  unreadable       | "Can’t be imported"
}

pub fn Verdict.changes_book(self) -> Bool { self is :added | :recorded | :refusal_stands }

// `position` is the row's place among those that could be read, by which a choice is keyed.
pub data RowPreview {
  number: Int,
  name: Text,
  details: Text,
  verdict: Verdict,
  notes: List<Text>,
  position: Int? = none,
  doubt: Doubt? = none,
}

// `added_by` has the position of the row that adds each new person. Nothing may be imported while
// `must_decide` has a row's number in it.
pub data Preview {
  rows: List<RowPreview>,
  signups: List<Signup>,
  after: Book,
  added_by: Map<PersonId, Int>,
  must_decide: List<Int>,
}

pub fn Preview.count(self, verdict: Verdict) -> Int { @rows.count(row => row.verdict == verdict) }

pub fn preview(
  book: Book,
  rows: [list_rows.Row],
  terms: Terms,
  choices: Map<Int, Choice>,
  today: Date,
) -> Preview {
  plan = import_plan.plan(book, rows, terms, choices, today)
  var previews =
    plan.unreadable.map(((row, fault)) => set_aside_row(row, [fault_note(fault, terms)]))
  for found in plan.emptied {
    previews.push(set_aside_row(found.row, missing_yes_notes(found)))
  }

  var added_by = Map<PersonId, Int>()
  for position, step in plan.steps {
    if step.effect is :added(id) { added_by[id] = position }
    found = plan.tried[position]
    signup = found.signup
    (verdict, notes) = explain(step.effect, signup, book, plan.after)
    previews.push(RowPreview {
      number: found.row.number,
      name: signup.details.name,
      details: wording.contact_details(signup.details),
      verdict,
      notes: notes + phone_notes(signup, step.effect, plan.after) + missing_yes_notes(found),
      position,
      doubt: step.doubt,
    })
  }

  previews.sort_by(row => row.number)
  Preview {
    rows: previews,
    signups: plan.signups(),
    added_by,
    must_decide: plan.must_decide,
    after: take plan.after,
  }
}

fn explain(effect: Effect, signup: Signup, before: Book, after: Book) -> (Verdict, List<Text>) {
  said = signup.statement
  var notes: List<Text> = ["{locale.date(said.on)}: {wording.wishes(said).join(". ")}"]
  match effect {
    :held_back if signup.is_empty() => (:unreadable, [])
    :held_back => (:undecided, notes)
    :already_recorded(id) => {
      repeated = after.people[id].statements.filter(held => importing.is_repeat(held, said))
      if repeated.all(held => held.is_struck_out) {
        notes.push(
          "This statement is struck out, so it counts for nothing. It can be reinstated in their history."
        )
      }

      (:already_recorded, notes)
    }
    :added(id) | :recorded(id) => {
      person = after.people[id]
      refusals = standing.standing_against(person.statements, said.wishes.granted, is_yes: true)
      for evidence, permissions in refusals {
        notes.push("Said no on {wording.what_stands(evidence, permissions)}")
      }

      if before.people.get(id) is some(was) {
        notes.extend(detail_notes(signup.details, was, person))
      }

      notes.extend(
        opt_out_notes(signup.details, before.people.get(id)?.statements.size else 0, person)
      )

      if not refusals.is_empty() { return (:refusal_stands, notes) }
      (if effect is :added(_) { :added } else { :recorded }, notes)
    }
  }
}

fn detail_notes(pasted: Details, was: Person, now: Person) -> List<Text> {
  var notes = List<Text>()
  (given, held) = (matching.keys_of(pasted), matching.keys_of(now.details))
  for (channel, differs) in [
    (Channel.email, given.email != held.email),
    (Channel.phone, given.phone != held.phone),
    (Channel.post, given.address != held.address),
  ] {
    if pasted.destination(channel) is none { continue }
    if differs {
      notes.push("This row’s {channel.detail} differs from the book’s, and won’t be used")
    } else if was.details.destination(channel) is none {
      notes.push("Adds their {channel.detail}")
    }
  }

  if now.closure is not none { notes.push("Their record stays closed") }
  notes
}

// The opt-outs that come with an address in this row. They had `held` statements before the import.
fn opt_out_notes(pasted: Details, held: Int, now: Person) -> List<Text> {
  now.statements[held..]
    .filter(
      said => said.source == :mailers_report and said.wishes.refused.any(refused => {
        key_for(pasted, refused.channel) == key_for(now.details, refused.channel)
      })
    )
    .map(said => {
      "Gets the opt-out of {locale.date(said.on)} for {said.reference}, a no to {wording.permissions(said.wishes.refused)}"
    })
}

fn phone_notes(signup: Signup, effect: Effect, after: Book) -> List<Text> {
  held = if effect.person() is some(id) { after.people[id].details.phone } else { none }
  signup.other_phones
    .filter(number => not (held is some(phone) and phone_key(phone) == phone_key(number)))
    .map(number => "The other number, {number}, isn’t kept")
}

fn missing_yes_notes(found: ReadRow) -> List<Text> {
  var notes = found.signup.doubtful.map(clause => {
    "“{clause}” is doubtful, so this row gives no yes. Record what they meant by hand."
  })

  if found.outranked_by is some(number) {
    notes.push("Its yes is left out, since row {number} may be a newer refusal from them.")
  }

  notes
}

fn fault_note(fault: Fault, terms: Terms) -> Text {
  match fault {
    :extra_cells => "It has a cell that belongs to no column. Add headings, or put quotes round text that has commas."
    :no_headings => "Another row has a cell that belongs to no column. Add headings."
    :bad_details(problem) => "{problem}"
    :no_date => "It has no date. Go back and give the day on which the list was signed."
    :bad_date(text) => "“{text}” can’t be read as a date."
    :future_date(day) => "{locale.date(day)} is in the future."
    :no_consent =>
      "Its consent column doesn’t say yes or no. If they meant no, record that by hand."
    :unclear_opt_out =>
      "Its opt-out column doesn’t say yes or no. If they meant to opt out, record that by hand."
    :unclear_wishes(clause) => "“{clause}” wasn’t understood. Record this one by hand."
    :nothing_to_record if terms.topics.is_empty() or terms.channels.is_empty() =>
      "A yes needs a topic and a channel. Go back and tick those that people signed up for."
    :nothing_to_record => "It has no details for the channels that were ticked."
  }
}

fn set_aside_row(row: list_rows.Row, notes: [Text]) -> RowPreview {
  RowPreview { number: row.number, name: row.name, details: row.email, verdict: :unreadable, notes }
}
