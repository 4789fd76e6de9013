// Adding a list of sign-ups to the book. A preview is the same work, done on a copy.
import time { Date }
import ./book { Book, Problem }
import ./import_promises {
  has_each_row, has_row_for, keeps_details, only_gains_own_rows, only_newer_loosens, says_the_same,
}
import ./match_promises { is_index_of, matches_safely, only_gains_own_details }
import ./matching { Doubt, Keys, keys_of }
import ./past
import ./permission { Permission }
import ./person { Details, Person, PersonId }
import ./signups { Signup }
import ./standing { has_agreed }
import ./statement { Statement }

// The officer's answer to a doubtful match.
pub type Choice = someone_new | same_as(PersonId)

pub type Effect = added(PersonId) | recorded(PersonId) | already_recorded(PersonId) | held_back

pub spec fn Effect.person(self) -> PersonId? {
  match self {
    :added(id) | :recorded(id) | :already_recorded(id) => id
    :held_back => none
  }
}

pub data Step { effect: Effect, doubt: Doubt? }

// Everyone has all the statements that they had, and any others are from the sign-ups.
spec fn only_gains(was: [Person], now: [Person], signups: [Signup]) -> Bool {
  now.size >= was.size and every id, person in was {
    (every said in person.statements { now[id].statements.has(said) })
      and every said in now[id].statements {
        person.statements.has(said) or any signup in signups { signup.statement == said }
      }
  }
}

// It adds people and statements, and fills in blanks. All that was there stays as it was.
spec fn only_adds(was: Book, now: Book) -> Bool {
  identical(now.sent, was.sent)
    and identical(now.drafts, was.drafts)
    and now.rest_days == was.rest_days
    and past.keeps_statements(was.people, now.people)
    and past.keeps_strike_outs(was.people, now.people)
    and past.keeps_closures(was.people, now.people)
    and keeps_details(was.people, now.people)
}

// Gives a step for each sign-up. `choices` is keyed by a sign-up's position.
pub fn run(
  edit book: Book,
  signups: [Signup],
  choices: Map<Int, Choice>,
  today: Date,
) -> List<Step> {
  claim if succeeds { result.size == signups.size }
  claim only_gains(old book.people, book.people, signups)
  claim only_adds(old book, book)
  claim every id, person in old book.people {
    only_newer_loosens(person.statements, book.people[id].statements)
  } by {
    import_promises.adding_only_loosens_by_newer(person.statements, book.people[id].statements)
  }

  // An import only gives a permission by a yes that's newer than each of that person's refusals.
  claim every id, person in old book.people {
    every permission: Permission {
      if has_agreed(book.people[id].statements, permission)
          and not has_agreed(person.statements, permission) {
        any signup in signups {
          signup.statement.grants(permission) and every no in person.statements {
            if no.refuses(permission) { no.on < signup.statement.on }
          }
        }
      }
    }
  }

  // The rest are about everyone, including those whom this list adds.
  claim if succeeds {
    only_gains_own_rows(old book.people, book.people, result, signups)
  }

  claim if succeeds { has_each_row(book.people, result, signups) }

  // Whoever has a permission that they didn't have gave it in a row of their own, after each of
  // their refusals.
  claim if succeeds {
    every id, person in book.people {
      every permission: Permission {
        if has_agreed(person.statements, permission)
            and not (id < old book.people.size
              and has_agreed(old book.people[id].statements, permission)) {
          has_row_for(
            id,
            result,
            signups,
            row => row.statement.grants(permission)
              and person.statements.all(
                no => not no.refuses(permission) or no.on < row.statement.on
              ),
          )
        }
      }
    }
  }

  // What a row refuses or limits isn't undone by an older row, whichever comes first in the list.
  // It only goes unheeded if it repeats a statement that the officer has struck out.
  claim if succeeds {
    every at, step in result {
      if step.effect.person() is some(id) {
        any said in book.people[id].statements {
          says_the_same(said, signups[at].statement)
            and only_newer_loosens([said], book.people[id].statements)
        }
      }
    }
  }

  claim if succeeds {
    only_gains_own_details(old book.people, book.people, result, signups)
  }

  claim if succeeds {
    matches_safely(old book.people, book.people, result, signups, choices)
  }

  first_new = book.people.size
  var known = book.people.map(person => keys_of(person.details)), steps = List<Step>()
  for at, signup in signups {
    invariant only_gains(old book.people, book.people, signups)
    invariant steps.size == at and is_index_of(known, book.people)
    invariant only_adds(old book, book)
    invariant only_gains_own_rows(old book.people, book.people, steps, signups)
    invariant has_each_row(book.people, steps, signups)
    invariant only_gains_own_details(old book.people, book.people, steps, signups)
    invariant matches_safely(old book.people, book.people, steps, signups, choices)

    spec before = book.people
    wanted = keys_of(signup.details)
    found = matching.find(wanted, known, first_new)
    proof match_promises.keys_tell_the_truth(wanted, known, old book.people, before, steps, signups)
    effect = match settle(found, choices.get(at)) {
      some(:someone_new) => add(edit book, signup, today)
      some(:same_as(id)) => update(edit book, id, signup, today)
      none => Effect.held_back
    }

    if effect is :added(id) { known.push(keys_of(book.people[id].details)) }
    if effect is :recorded(id) { known[id] = keys_of(book.people[id].details) }
    step = Step { effect, doubt: if found is :doubtful(doubt) { doubt } else { none } }
    proof match_promises.next_row_matches_safely(
      old book.people,
      before,
      book.people,
      steps,
      step,
      signups,
      choices,
    )
    steps.push(step)
  }

  steps
}

// A choice that no longer fits its doubt is ignored.
fn settle(found: matching.Match, choice: Choice?) -> Choice? {
  match (found, choice) {
    (:stranger, _) => :someone_new
    (:certain(id), _) => :same_as(id)
    (:doubtful(doubt), some(:someone_new)) if doubt.may_be_new => choice
    (:doubtful(doubt), some(:same_as(id))) if doubt.candidates.has(id) => choice
    else => none
  }
}

fn add(edit book: Book, signup: Signup, today: Date) -> Effect {
  claim only_gains(old book.people, book.people, [signup])
  claim only_adds(old book, book)
  claim every id, person in old book.people { identical(book.people[id], person) }
  claim if succeeds {
    id = old book.people.size
    result == :added(id)
      and book.people.size == id + 1
      and book.people[id].details == signup.details
      and book.people[id].statements == [signup.statement]
  }

  id = book.add(signup.details)
  book.record(id, signup.statement, today)
  :added(id)
}

fn update(edit book: Book, id: PersonId, signup: Signup, today: Date) -> Effect {
  claim only_gains(old book.people, book.people, [signup])
  claim only_adds(old book, book) and book.people.size == old book.people.size
  claim every other, person in old book.people {
    other == id or identical(book.people[other], person)
  }

  claim if succeeds {
    was = old book.people[id].statements
    if any said in was { says_the_same(said, signup.statement) } {
      result == :already_recorded(id) and identical(book, old book)
    } else {
      result == :recorded(id) and book.people[id].statements == was + [signup.statement]
    }
  }

  claim if succeeds {
    (was, now) = (old book.people[id].details, book.people[id].details)
    (now.email == was.email or now.email == signup.details.email)
      and (now.phone == was.phone or now.phone == signup.details.phone)
      and (now.address == was.address or now.address == signup.details.address)
  }

  if book.people[id].statements.any(said => is_repeat(said, signup.statement)) {
    return :already_recorded(id)
  }

  book.update(id, fill_blanks(book.people[id].details, signup.details, book.people))
  book.record(id, signup.statement, today)
  :recorded(id)
}

// One that has been struck out counts too, so that pasting a list again doesn't bring it back.
fn is_repeat(said: Statement, pasted: Statement) -> Bool {
  said.on == pasted.on and said.source == pasted.source and said.wishes == pasted.wishes
}

// A list may be years old, so it never replaces a detail that the book has.
fn fill_blanks(take held: Details, pasted: Details, people: [Person]) -> Details {
  if held.email is none and not people.any(other => other.details.email == pasted.email) {
    held.email = pasted.email
  }

  if held.phone is none { held.phone = pasted.phone }
  if held.address is none { held.address = pasted.address }
  held
}
