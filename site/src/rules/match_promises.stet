// The terms in which importing.stet says whom a row is taken to be from. They're only used by
// proofs. `was` has the people from before the import, and `now` has them after the `steps` so far.
import ./import_promises { has_row_for, keeps_details }
import ./importing { Choice, Effect, Step }
import ./matching { Keys, are_keys_of, are_keys_of_row }
import ./names { Name }
import ./person { Details, Person, PersonId, phone_key }
import ./signups { Signup }

// Unless the officer chose it, no row became a second record for someone who may be in the book,
// and none was taken for a supporter on the strength of a name or a detail alone. And none was held
// back without cause.
pub spec fn matches_safely(
  was: [Person],
  now: [Person],
  steps: [Step],
  signups: [Signup],
  choices: Map<Int, Choice>,
) -> Bool {
  opaque

  every at, step in steps {
    is_safe(step.effect, signups[at], choices.get(at), was, now, steps[..at], signups)
  }
}

spec fn is_safe(
  effect: Effect,
  pasted: Signup,
  choice: Choice?,
  was: [Person],
  now: [Person],
  earlier: [Step],
  signups: [Signup],
) -> Bool {
  match effect {
    :added(id) => choice == :someone_new or is_no_second_record(pasted, id, was, now)
    :recorded(id) | :already_recorded(id) =>
      choice == :same_as(id) or is_surely_from(pasted, id, was, now, earlier, signups)
    :held_back => resembles_someone(pasted, now)
  }
}

// Its name is like nobody's before it, and it has no detail of anyone who was in the book.
spec fn is_no_second_record(pasted: Signup, added: PersonId, was: [Person], now: [Person]) -> Bool {
  0 <= added <= now.size
    and (every id in 0..added {
      not Name(now[id].details.name).is_like(Name(pasted.details.name))
    })
    and every person in was { not has_a_like_detail(pasted, person.details) }
}

// It has their name, and a detail that they had in the book or gave in one of the earlier rows.
pub spec fn is_surely_from(
  pasted: Signup,
  id: PersonId,
  was: [Person],
  now: [Person],
  earlier: [Step],
  signups: [Signup],
) -> Bool {
  0 <= id < now.size
    and Name(now[id].details.name).key == Name(pasted.details.name).key
    and ((id < was.size and shares_a_detail(pasted, was[id].details))
      or has_row_for(id, earlier, signups, row => shares_a_detail(pasted, row.details)))
}

pub spec fn resembles_someone(pasted: Signup, people: [Person]) -> Bool {
  any person in people {
    Name(person.details.name).is_like(Name(pasted.details.name))
      or has_a_like_detail(pasted, person.details)
  }
}

// A phone number counts whether or not it's the one that the row keeps.
spec fn shares_a_detail(pasted: Signup, other: Details) -> Bool {
  one = pasted.details
  (one.email is not none and one.email == other.email)
    or (one.phone is some(number)
      and other.phone is some(held)
      and phone_key(number) == phone_key(held))
    or (other.phone is some(held) and is_among(held, pasted.other_phones))
    or (one.address is some(address) and other.address?.key == address.key)
}

spec fn is_among(held: Text, numbers: [Text]) -> Bool {
  opaque

  any number in numbers { phone_key(number) == phone_key(held) }
}

// This takes in an address that has its parts in another order.
spec fn has_a_like_detail(pasted: Signup, other: Details) -> Bool {
  shares_a_detail(pasted, other)
    or (pasted.details.address is some(address)
      and other.address is some(held)
      and address.parts_key() == held.parts_key())
}

// Each of someone's details is one that they had, or comes from a row that was taken for them.
pub spec fn only_gains_own_details(
  was: [Person],
  now: [Person],
  steps: [Step],
  signups: [Signup],
) -> Bool {
  opaque

  every id, person in now {
    held = person.details
    (held.email is none
        or (id < was.size and was[id].details.email == held.email)
        or has_row_for(id, steps, signups, row => row.details.email == held.email))
      and (held.phone is none
        or (id < was.size and was[id].details.phone == held.phone)
        or has_row_for(id, steps, signups, row => row.details.phone == held.phone))
      and (held.address is none
        or (id < was.size and was[id].details.address == held.address)
        or has_row_for(id, steps, signups, row => row.details.address == held.address))
  }
}

pub spec fn is_index_of(known: [Keys], people: [Person]) -> Bool {
  known.size == people.size
    and every id, person in people { are_keys_of(known[id], person.details) }
}

// What matching.find says about keys is true of the details that they came from.
pub proof fn keys_tell_the_truth(
  wanted: Keys,
  known: [Keys],
  was: [Person],
  now: [Person],
  steps: [Step],
  signups: [Signup],
) {
  require steps.size < signups.size
    and are_keys_of_row(wanted, signups[steps.size])
    and is_index_of(known, now)
  require keeps_details(was, now) and only_gains_own_details(was, now, steps, signups)

  spec pasted = signups[steps.size]
  claim if every id, keys in known { not matching.resembles(wanted, keys, id < was.size) } {
    is_no_second_record(pasted, now.size, was, now)
  }

  claim if any id, keys in known { matching.resembles(wanted, keys, id < was.size) } {
    resembles_someone(pasted, now)
  }

  claim every id in 0..known.size {
    if matching.is_surely(id, wanted, known) {
      is_surely_from(pasted, id, was, now, steps, signups) and resembles_someone(pasted, now)
    }
  }
}

pub proof fn next_row_matches_safely(
  was: [Person],
  before: [Person],
  now: [Person],
  earlier: [Step],
  steps: [Step],
  signups: [Signup],
  choices: Map<Int, Choice>,
) {
  require earlier.size < signups.size
    and steps.size == earlier.size + 1
    and every at, step in earlier { steps[at].effect == step.effect }
  require keeps_details(before, now) and matches_safely(was, before, earlier, signups, choices)
  require is_safe(
    steps[earlier.size].effect,
    signups[earlier.size],
    choices.get(earlier.size),
    was,
    before,
    earlier,
    signups,
  )

  claim matches_safely(was, now, steps, signups, choices)

  prove every at in 0..=earlier.size {
    is_safe(steps[at].effect, signups[at], choices.get(at), was, before, steps[..at], signups)
  }
}
