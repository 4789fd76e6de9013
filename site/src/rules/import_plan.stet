// Deciding what importing a pasted list would do, by trying it on a copy of the book.
import time { Date }
import ./book { Book }
import ./importing { Choice, Step }
import ./list_rows { Row }
import ./objections { Objection, ReadRow, objection_in }
import ./signups { Fault, Signup, Terms }

// Each row is in just one of the first three lists.
pub data Plan {
  unreadable: List<(Row, Fault)>,
  emptied: List<ReadRow>,  // Each has lost its yes, and said nothing else.
  tried: List<ReadRow>,    // `steps` and the officer's choices go by position in this.
  steps: List<Step>,
  after: Book,
  must_decide: List<Int>,  // Nothing may be imported while this has a row's number in it.
}

// What to give to `importing.run`.
pub fn Plan.signups(self) -> List<Signup> { signups_of(@tried) }

pub fn plan(book: Book, rows: [Row], terms: Terms, choices: Map<Int, Choice>, today: Date) -> Plan {
  var tried = List<ReadRow>(), unreadable = List<(Row, Fault)>(), unrecorded = List<Objection>()
  for row in rows {
    signup = signups.read(row, terms, today) catch fault {
      unreadable.push((row, fault))
      if objection_in(row, terms, today) is some(objection) { unrecorded.push(objection) }
      continue
    }

    objection = if signup.doubtful.is_empty() { none } else { objection_in(row, terms, today) }
    if objection is some(doubted) { unrecorded.push(doubted) }
    tried.push(ReadRow { row, signup, objection })
  }

  objections.withhold_by_details(edit tried, unrecorded)
  emptied = tried.filter(found => found.signup.is_empty())
  tried.retain(found => not found.signup.is_empty())
  (after, steps) = try_import(book, edit tried, choices, today)
  must_decide = objections.undecided(tried, steps, terms, today)
  Plan { unreadable, emptied, tried, steps, after, must_decide }
}

// Only the import can tell whom the officer's answers make a row from. If that gives doubtful words
// and an older yes to one person, it's tried again without the yes.
fn try_import(
  book: Book,
  edit rows: List<ReadRow>,
  choices: Map<Int, Choice>,
  today: Date,
) -> (Book, List<Step>) {
  loop {
    var after = copy book
    steps = importing.run(edit after, signups_of(rows), choices, today) catch _ {
      panic("the book refused a row that had been checked")
    }

    if not objections.withhold_by_person(edit rows, steps) { return (after, steps) }
  }
}

fn signups_of(rows: [ReadRow]) -> List<Signup> { rows.map(found => found.signup) }
