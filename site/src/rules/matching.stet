// Finding the supporter that a sign-up is from. A mistaken new record would get round the old
// one's refusals, so any likeness at all is put to the officer.
import email { Email }
import ./person { Details, PersonId, phone_key }
import ./spelling

// The parts of someone's details that are compared.
pub data Keys { name: Text, email: Email?, phone: List<u8>?, address: Text? }

pub fn keys_of(details: Details) -> Keys {
  Keys {
    name: spelling.key(details.name),
    email: details.email,
    phone: details.phone.map(phone => phone_key(phone)),
    address: details.address?.key,
  }
}

// `may_be_new` is false if one of the candidates has the row's email address.
pub data Doubt { candidates: List<PersonId>, may_be_new: Bool }

pub type Match = stranger | certain(PersonId) | doubtful(Doubt)

// `known` has each person's keys, by id. Those from `first_new` on came from the same list, where
// two names at one address or number are a household and not a likely misspelling.
pub fn find(wanted: Keys, known: [Keys], first_new: PersonId) -> Match {
  var doubt = Doubt { candidates: [], may_be_new: true }, certain = List<PersonId>()
  for id, keys in known {
    same_name = keys.name == wanted.name
    same_email = wanted.email is not none and keys.email == wanted.email
    same_home = (wanted.phone is not none and keys.phone == wanted.phone)
      or (wanted.address is not none and keys.address == wanted.address)
    if same_name and same_email { return :certain(id) }
    if same_name and same_home { certain.push(id) }
    if same_name or same_email or (same_home and id < first_new) { doubt.candidates.push(id) }
    if same_email { doubt.may_be_new = false }
  }

  if certain is [id] and doubt.may_be_new { return :certain(id) }
  if doubt.candidates.is_empty() { :stranger } else { :doubtful(doubt) }
}
