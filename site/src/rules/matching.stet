// Finding the supporter that a sign-up is from. A mistaken new record would get round the old
// one's refusals, so any likeness at all is put to the officer.
import email { Email }
import ./names { Name }
import ./person { Details, PersonId, phone_key }
import ./signups { Signup }

// The parts of someone's details that are compared. Only a row has `other_phones`.
pub data Keys {
  name: Name,
  email: Email?,
  phone: List<u8>?,
  address: Text?,
  address_parts: Text?,
  other_phones: List<List<u8>> = [],
}

pub fn Keys.has_phone(self, key: List<u8>) -> Bool { @phone == key or @other_phones.has(key) }

pub spec fn are_keys_of(keys: Keys, details: Details) -> Bool {
  keys.name == Name(details.name)
    and keys.email == details.email
    and (if details.phone is some(number) {
      keys.phone == phone_key(number)
    } else {
      keys.phone is none
    })
    and keys.address == details.address?.key
    and keys.address_parts == details.address?.parts_key()
}

pub fn keys_of(details: Details) -> Keys {
  claim are_keys_of(result, details)

  Keys {
    name: Name(details.name),
    email: details.email,
    phone: details.phone.map(phone => phone_key(phone)),
    address: details.address?.key,
    address_parts: details.address?.parts_key(),
  }
}

pub spec fn are_keys_of_row(keys: Keys, row: Signup) -> Bool {
  opaque

  are_keys_of(keys, row.details)
    and keys.other_phones == row.other_phones.map(number => phone_key(number))
}

pub fn keys_of_row(row: Signup) -> Keys {
  claim are_keys_of_row(result, row)

  Keys { ..keys_of(row.details), other_phones: row.other_phones.map(phone => phone_key(phone)) }
}

// `may_be_new` is false if one of the candidates has the row's email address.
pub data Doubt { candidates: List<PersonId>, may_be_new: Bool }

pub type Match = stranger | certain(PersonId) | doubtful(Doubt)

// `known` has each person's keys, by id. Those from `first_new` on came from the same list, where
// two unlike names at one address or number are a household and not a likely misspelling.
pub fn find(wanted: Keys, known: [Keys], first_new: PersonId) -> Match {
  // Neither a name nor a detail makes a match sure by itself, and being alike never does.
  claim if result is :certain(id) { 0 <= id < known.size and is_surely(id, wanted, known) }
  claim (result is :certain(_)) == any id in 0..known.size { is_surely(id, wanted, known) }

  // A row is only new if it resembles nobody. Unless it's surely someone, all those whom it
  // resembles are offered, and nobody else is.
  claim (result is :stranger)
    == every id, keys in known { not resembles(wanted, keys, id < first_new) }
  claim if result is :doubtful(doubt) {
    not doubt.candidates.is_empty()
      and (every id in doubt.candidates { 0 <= id < known.size })
      and (every id, keys in known {
        doubt.candidates.has(id) == resembles(wanted, keys, id < first_new)
      })
      and doubt.may_be_new == every keys in known { not shares_email(wanted, keys) }
  }

  var doubt = Doubt { candidates: [], may_be_new: true }, certain = List<PersonId>()
  for id, keys in known {
    invariant doubt.may_be_new == every other in 0..id { not shares_email(wanted, known[other]) }
    invariant every other in 0..id {
      not (shares_name(wanted, known[other]) and shares_email(wanted, known[other]))
    }

    invariant every other: PersonId {
      doubt.candidates.has(other)
        == (0 <= other < id and resembles(wanted, known[other], other < first_new))
    }

    invariant every other: PersonId {
      certain.has(other)
        == (0 <= other < id
          and shares_name(wanted, known[other])
          and shares_home(wanted, known[other]))
    }

    invariant if certain.size >= 2 { certain[0] < certain[1] }

    same_name = keys.name.key == wanted.name.key
    same_email = wanted.email is not none and keys.email == wanted.email
    same_home = (keys.phone is some(number) and wanted.has_phone(number))
      or (wanted.address is not none and keys.address == wanted.address)
    if same_name and same_email { return :certain(id) }
    if same_name and same_home { certain.push(id) }
    like_name = keys.name.is_like(wanted.name)

    // A list may have its columns in another order, such as the postcode before the street.
    like_home =
      same_home or (wanted.address_parts is not none and keys.address_parts == wanted.address_parts)
    if like_name or same_email or (like_home and id < first_new) { doubt.candidates.push(id) }
    if same_email { doubt.may_be_new = false }
  }

  if certain is [id] and doubt.may_be_new { return :certain(id) }
  if doubt.candidates.is_empty() { :stranger } else { :doubtful(doubt) }
}

spec fn shares_name(wanted: Keys, keys: Keys) -> Bool { keys.name.key == wanted.name.key }

spec fn shares_email(wanted: Keys, keys: Keys) -> Bool {
  wanted.email is not none and keys.email == wanted.email
}

spec fn shares_home(wanted: Keys, keys: Keys) -> Bool {
  (keys.phone is some(number) and (wanted.phone == number or wanted.other_phones.has(number)))
    or (wanted.address is not none and keys.address == wanted.address)
}

// The row has their name and their email address. Or it has their name and their number or address,
// and nothing that points to someone else: a namesake's number or address, or anyone's email.
pub spec fn is_surely(id: PersonId, wanted: Keys, known: [Keys]) -> Bool {
  shares_name(wanted, known[id])
    and (shares_email(wanted, known[id])
      or (shares_home(wanted, known[id]) and every other, keys in known {
        not shares_email(wanted, keys)
          and (other == id or not (shares_name(wanted, keys) and shares_home(wanted, keys)))
      }))
}

pub spec fn resembles(wanted: Keys, keys: Keys, was_in_book: Bool) -> Bool {
  keys.name.is_like(wanted.name)
    or shares_email(wanted, keys)
    or (was_in_book and shares_home(wanted, keys))
    or (was_in_book
      and wanted.address_parts is not none
      and keys.address_parts == wanted.address_parts)
}
