// Adding a list of sign-ups to the book. A preview is the same work, done on a copy.
import time { Date }
import ./book { Book, Problem, has_unique_emails, is_email_free }
import ./import_promises {
  has_each_row, heeds_the_book, heeds_the_list, keeps_details, only_gains, only_gains_own_opt_outs,
  only_gains_own_rows, says_the_same,
}
import ./match_promises { is_index_of, matches_safely, only_gains_own_details }
import ./matching { Doubt, Keys, keys_of }
import ./opt_outs { honours_opt_outs, inboxes_of, owed }
import ./past
import ./person { Details, Person, PersonId }
import ./signups { Signup }
import ./statement { Statement }

// The officer's answer to a doubtful match.
pub type Choice = someone_new | same_as(PersonId)

pub type Effect = added(PersonId) | recorded(PersonId) | already_recorded(PersonId) | held_back

pub fn Effect.person(self) -> PersonId? {
  match self {
    :added(id) | :recorded(id) | :already_recorded(id) => id
    :held_back => none
  }
}

pub data Step { effect: Effect, doubt: Doubt? }

// It adds people and statements, and fills in blanks. All that was there stays as it was.
spec fn only_adds(was: Book, now: Book) -> Bool {
  identical(now.sent, was.sent)
    and identical(now.drafts, was.drafts)
    and identical(now.notices, was.notices)
    and identical(now.lines, was.lines)
    and now.rest_days == was.rest_days
    and past.keeps_statements(was.people, now.people)
    and past.keeps_strike_outs(was.people, now.people)
    and past.keeps_closures(was.people, now.people)
    and keeps_details(was.people, now.people)
}

// Whoever it gives an address gets that address's opt-outs.
spec fn keeps_honouring(was: Book, now: Book) -> Bool {
  if honours_opt_outs(was.people, was.notices) { honours_opt_outs(now.people, now.notices) }
}

// Gives a step for each sign-up. `choices` is keyed by a sign-up's position.
pub fn run(
  edit book: Book,
  signups: [Signup],
  choices: Map<Int, Choice>,
  today: Date,
) -> List<Step> {
  // The book refuses no row that signups.read lets through, and no email address gets a second
  // owner.
  claim if has_unique_emails(old book.people)
      and every signup in signups { signup.statement.on <= today } {
    succeeds and has_unique_emails(book.people)
  }

  claim if succeeds { result.size == signups.size }

  // What was in the book survives, even if the import fails partway.
  claim only_adds(old book, book) and only_gains(old book.people, book.people, signups)
  claim heeds_the_book(old book.people, book.people, signups) by {
    import_promises.gains_heed_the_book(old book.people, book.people, signups)
  }

  claim keeps_honouring(old book, book)
  claim if succeeds {
    only_gains_own_opt_outs(old book.people, book.people, signups, book.notices)
  }

  // These are about everyone, including those whom this list adds.
  claim if succeeds {
    only_gains_own_rows(old book.people, book.people, result, signups)
      and has_each_row(book.people, result, signups)
  }

  claim if succeeds {
    heeds_the_list(old book.people, book.people, result, signups)
  } by {
    import_promises.own_rows_heed_the_list(old book.people, book.people, result, signups)
  }

  claim if succeeds {
    only_gains_own_details(old book.people, book.people, result, signups)
      and matches_safely(old book.people, book.people, result, signups, choices)
  }

  first_new = book.people.size
  var known = book.people.map(person => keys_of(person.details)), steps = List<Step>()
  for at, signup in signups {
    invariant only_gains(old book.people, book.people, signups)
    invariant steps.size == at and is_index_of(known, book.people)
    invariant only_adds(old book, book) and keeps_honouring(old book, book)
    invariant if has_unique_emails(old book.people) { has_unique_emails(book.people) }
    invariant only_gains_own_rows(old book.people, book.people, steps, signups)
    invariant only_gains_own_opt_outs(old book.people, book.people, signups, book.notices)
    invariant has_each_row(book.people, steps, signups)
    invariant only_gains_own_details(old book.people, book.people, steps, signups)
    invariant matches_safely(old book.people, book.people, steps, signups, choices)

    spec before = book.people
    spec earlier = steps
    wanted = matching.keys_of_row(signup)
    found = matching.find(wanted, known, first_new)
    proof match_promises.keys_tell_the_truth(wanted, known, old book.people, before, steps, signups)

    // Only such a row can be held back. Saying so here spares the prover a long search.
    prove found is :stranger or match_promises.resembles_someone(signup, before)
    effect = match settle(found, choices.get(at)) {
      some(:someone_new) => add(edit book, signup, today)
      some(:same_as(id)) if not signup.is_empty() => update(edit book, id, signup, today)
      else => Effect.held_back
    }

    // So does saying that a row only joins a record by the officer's choice or a sure match.
    prove if effect is :recorded(id) | :already_recorded(id) {
      choices.get(at) == :same_as(id)
        or match_promises.is_surely_from(signup, id, old book.people, before, earlier, signups)
    }

    if effect is :added(id) { known.push(keys_of(book.people[id].details)) }
    if effect is :recorded(id) { known[id] = keys_of(book.people[id].details) }
    steps.push(Step { effect, doubt: if found is :doubtful(doubt) { doubt } else { none } })
    proof match_promises.next_row_matches_safely(
      old book.people,
      before,
      book.people,
      earlier,
      steps,
      signups,
      choices,
    )
  }

  steps
}

// A choice that no longer fits its doubt is ignored.
fn settle(found: matching.Match, choice: Choice?) -> Choice? {
  match (found, choice) {
    (:stranger, _) => :someone_new
    (:certain(id), _) => :same_as(id)
    (:doubtful(doubt), some(:someone_new)) if doubt.may_be_new => choice
    (:doubtful(doubt), some(:same_as(id))) if doubt.candidates.has(id) => choice
    else => none
  }
}

fn add(edit book: Book, signup: Signup, today: Date) -> Effect {
  claim succeeds
    == (is_email_free(signup.details, old book.people.size, old book.people)
      and signup.statement.on <= today)
  claim if has_unique_emails(old book.people) { has_unique_emails(book.people) }
  claim only_gains(old book.people, book.people, [signup])
  claim only_adds(old book, book) and keeps_honouring(old book, book)
  claim every id, person in old book.people { identical(book.people[id], person) }
  claim if succeeds {
    id = old book.people.size
    result == :added(id)
      and book.people.size == id + 1
      and book.people[id].details == signup.details
      and book.people[id].statements
        == owed([], inboxes_of(signup.details), book.notices) + [signup.statement]
  }

  id = book.add(signup.details)
  book.record(id, signup.statement, today)
  :added(id)
}

fn update(edit book: Book, id: PersonId, signup: Signup, today: Date) -> Effect {
  claim if has_unique_emails(old book.people) {
    has_unique_emails(book.people) and (succeeds or signup.statement.on > today)
  }

  claim only_gains(old book.people, book.people, [signup])
  claim only_adds(old book, book) and book.people.size == old book.people.size
  claim keeps_honouring(old book, book)
  claim every other, person in old book.people {
    other == id or identical(book.people[other], person)
  }

  claim if succeeds {
    was = old book.people[id].statements
    if any said in was { says_the_same(said, signup.statement) } {
      result == :already_recorded(id) and identical(book, old book)
    } else {
      gained = owed(was, inboxes_of(book.people[id].details), book.notices)
      result == :recorded(id) and book.people[id].statements == was + gained + [signup.statement]
    }
  }

  claim if succeeds {
    (was, now) = (old book.people[id].details, book.people[id].details)
    (now.email == was.email or now.email == signup.details.email)
      and (now.phone == was.phone or now.phone == signup.details.phone)
      and (now.address == was.address or now.address == signup.details.address)
  }

  if book.people[id].statements.any(said => is_repeat(said, signup.statement)) {
    return :already_recorded(id)
  }

  book.update(id, fill_blanks(book.people[id].details, signup.details, book.people))
  book.record(id, signup.statement, today)
  :recorded(id)
}

// One that has been struck out counts too, so that pasting a list again doesn't bring it back.
pub fn is_repeat(said: Statement, pasted: Statement) -> Bool {
  claim result == says_the_same(said, pasted)

  said.on == pasted.on and said.source == pasted.source and said.wishes.is_same_as(pasted.wishes)
}

// A list may be years old, so it never replaces a detail that the book has.
fn fill_blanks(take held: Details, pasted: Details, people: [Person]) -> Details {
  if held.email is none and not people.any(other => other.details.email == pasted.email) {
    held.email = pasted.email
  }

  if held.phone is none { held.phone = pasted.phone }
  if held.address is none { held.address = pasted.address }
  held
}
