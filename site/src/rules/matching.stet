// Finding the supporter that a sign-up is from. A mistaken new record would get round the old
// one's refusals, so any likeness at all is put to the officer.
import email { Email }
import ./person { Details, PersonId, phone_key }
import ./spelling

// The parts of someone's details that are compared.
pub data Keys {
  name: Text,
  name_words: List<Text>,
  email: Email?,
  phone: List<u8>?,
  address: Text?,
}

pub fn keys_of(details: Details) -> Keys {
  name = spelling.key(details.name)
  Keys {
    name,
    name_words: name.words().map(word => Text(word)),
    email: details.email,
    phone: details.phone.map(phone => phone_key(phone)),
    address: details.address?.key,
  }
}

// One name has every word of the other, in any order, and the shorter has at least two words.
pub fn are_alike(one: [Text], other: [Text]) -> Bool {
  min(one.size, other.size) >= 2
    and (one.all(word => other.has(word)) or other.all(word => one.has(word)))
}

// `may_be_new` is false if one of the candidates has the row's email address.
pub data Doubt { candidates: List<PersonId>, may_be_new: Bool }

pub type Match = stranger | certain(PersonId) | doubtful(Doubt)

// `known` has each person's keys, by id. Those from `first_new` on came from the same list, where
// two names at one address or number are a household and not a likely misspelling.
pub fn find(wanted: Keys, known: [Keys], first_new: PersonId) -> Match {
  // A row isn't taken to be new if its name is like anyone's, or it's at a supporter's address.
  // Unless it's surely someone, each of those people is offered.
  claim every id, keys in known {
    if keys.name == wanted.name
        or are_alike(keys.name_words, wanted.name_words)
        or (id < first_new and wanted.address is not none and keys.address == wanted.address) {
      result is :certain(_) or (result is :doubtful(doubt) and doubt.candidates.has(id))
    }
  }

  // Being alike never makes a match sure.
  claim if result is :certain(id) { 0 <= id < known.size and known[id].name == wanted.name }

  var doubt = Doubt { candidates: [], may_be_new: true }, certain = List<PersonId>()
  for id, keys in known {
    same_name = keys.name == wanted.name
    same_email = wanted.email is not none and keys.email == wanted.email
    same_home = (wanted.phone is not none and keys.phone == wanted.phone)
      or (wanted.address is not none and keys.address == wanted.address)
    if same_name and same_email { return :certain(id) }
    if same_name and same_home { certain.push(id) }
    if same_name or same_email or (same_home and id < first_new) { doubt.candidates.push(id) }
    if same_email { doubt.may_be_new = false }
  }

  if certain is [id] and doubt.may_be_new { return :certain(id) }
  if doubt.candidates.is_empty() { :stranger } else { :doubtful(doubt) }
}
