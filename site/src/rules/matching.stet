// Finding the supporter that a sign-up is from. A mistaken new record would get round the old
// one's refusals, so any likeness at all is put to the officer.
import email { Email }
import ./names { Name }
import ./person { Details, PersonId, phone_key }

// The parts of someone's details that are compared.
pub data Keys { name: Name, email: Email?, phone: List<u8>?, address: Text?, address_parts: Text? }

pub fn keys_of(details: Details) -> Keys {
  Keys {
    name: Name(details.name),
    email: details.email,
    phone: details.phone.map(phone => phone_key(phone)),
    address: details.address?.key,
    address_parts: details.address?.parts_key(),
  }
}

// `may_be_new` is false if one of the candidates has the row's email address.
pub data Doubt { candidates: List<PersonId>, may_be_new: Bool }

pub type Match = stranger | certain(PersonId) | doubtful(Doubt)

// `known` has each person's keys, by id. Those from `first_new` on came from the same list, where
// two unlike names at one address or number are a household and not a likely misspelling.
pub fn find(wanted: Keys, known: [Keys], first_new: PersonId) -> Match {
  // A row isn't taken to be new if its name is like anyone's, or it's at a supporter's address.
  // Unless it's surely someone, each of those people is offered.
  claim every id, keys in known {
    if keys.name.is_like(wanted.name)
        or (id < first_new and wanted.address is not none and keys.address == wanted.address) {
      result is :certain(_) or (result is :doubtful(doubt) and doubt.candidates.has(id))
    }
  }

  // Nobody from the same list is offered just for sharing an address or a number.
  claim if result is :doubtful(doubt) {
    not doubt.candidates.is_empty()
      and every id in doubt.candidates { may_offer(id, wanted, known, first_new) }
  }

  // Being alike never makes a match sure.
  claim if result is :certain(id) {
    0 <= id < known.size and known[id].name.key == wanted.name.key
  }

  var doubt = Doubt { candidates: [], may_be_new: true }, certain = List<PersonId>()
  for id, keys in known {
    same_name = keys.name.key == wanted.name.key
    same_email = wanted.email is not none and keys.email == wanted.email
    same_home = (wanted.phone is not none and keys.phone == wanted.phone)
      or (wanted.address is not none and keys.address == wanted.address)
    if same_name and same_email { return :certain(id) }
    if same_name and same_home { certain.push(id) }
    like_name = keys.name.is_like(wanted.name)

    // A list may have its columns in another order, such as the postcode before the street.
    like_home =
      same_home or (wanted.address_parts is not none and keys.address_parts == wanted.address_parts)
    if like_name or same_email or (like_home and id < first_new) { doubt.candidates.push(id) }
    if same_email { doubt.may_be_new = false }
  }

  if certain is [id] and doubt.may_be_new { return :certain(id) }
  if doubt.candidates.is_empty() { :stranger } else { :doubtful(doubt) }
}

spec fn may_offer(id: PersonId, wanted: Keys, known: [Keys], first_new: PersonId) -> Bool {
  known.get(id) is some(keys)
    and (id < first_new
      or keys.name.is_like(wanted.name)
      or (wanted.email is not none and keys.email == wanted.email))
}
