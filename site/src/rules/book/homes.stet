// Moving a household, and setting its "Addressed as" line.
part of book

pub fn Book.move_household(edit self, from: Address, to: Address) {
  // Everyone at the old address moves, and nobody else does.
  claim @people.size == old @people.size and every id, was in old @people {
    address = if was.details.address?.key == from.key { some(to) } else { was.details.address }
    identical(@people[id].details, Details { ..was.details, address })
  }

  // Their line goes with them. If they join another household, neither line is kept.
  spec is_a_move = from.key != to.key and has_resident(from.key, old @people)
  claim every key: Text {
    @lines.get(key)
      == if not is_a_move or (key != from.key and key != to.key) {
        (old @lines).get(key)
      } else if key == to.key and not has_resident(to.key, old @people) {
        (old @lines).get(from.key)
      } else {
        none
      }
  }

  if from.key != to.key and is_lived_at(from, @people) {
    if @lines.swap_remove(from.key) is some(line) and not is_lived_at(to, @people) {
      @lines[to.key] = line
    } else {
      @lines.swap_remove(to.key)
    }
  }

  for edit person in @people {
    if person.details.lives_at(from) { person.details.address = to }
  }
}

// With none, it removes the household's line.
pub fn Book.set_line(edit self, address: Address, take line: Line?) {
  claim succeeds == has_resident(address.key, old @people)
  claim identical(self, Book { ..old self, lines: @lines })
  claim every key: Text {
    @lines.get(key) == if succeeds and key == address.key { line } else { (old @lines).get(key) }
  }

  if not is_lived_at(address, @people) { fail Problem.no_such_household }
  if line is some(text) { @lines[address.key] = text } else { @lines.swap_remove(address.key) }
}

pub fn is_lived_at(address: Address, people: [Person]) -> Bool {
  people.any(person => person.details.lives_at(address))
}
