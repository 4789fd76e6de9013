// The households in a book, which are worked out from its people.
import ./address { Address }
import ./person { Person }

pub data Household { address: Address, members: List<Person> }

pub fn households(people: [Person]) -> List<Household> {
  var found = Map<Text, Household>()
  for person in people {
    address = person.details.address else continue
    found.get_or_insert(address.key, Household { address, members: [] }).members.push(person)
  }

  found.values()
}
