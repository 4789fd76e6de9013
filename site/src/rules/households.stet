// The households and groups in a book, which are worked out from its people.
import ./address { Address }
import ./person { Person }
import ./spelling

pub data Household { address: Address, members: List<Person> }

pub fn households(people: [Person]) -> List<Household> {
  var found = Map<Text, Household>()
  for person in people {
    address = person.details.address else continue
    found.get_or_insert(address.key, Household { address, members: [] }).members.push(person)
  }

  found.values()
}

pub fn group_names(people: [Person]) -> List<Text> {
  Set.of(people.flat_map(person => person.details.groups)).keys().sorted()
}

// Gives each typed name the spelling that the book already uses, so that "donors" doesn't become a
// second group beside "Donors". Blanks and repeats are dropped.
pub fn respell_groups(typed: [Text], known: [Text]) -> List<Text> {
  var names = Map<Text, Text>()
  for name in typed {
    key = spelling.key(name)
    if key.is_empty() or names.has(key) { continue }
    names[key] = known.first_where(other => spelling.key(other) == key) else spelling.tidy(name)
  }

  names.values()
}

expect respell_groups(["donors", " Trustees", "DONORS", "-"], ["Donors"]) == ["Donors", "Trustees"]
