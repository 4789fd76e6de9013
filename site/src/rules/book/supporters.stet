// Adding and changing supporters, and recording what they say.
part of book

// This person is as given, and everything else in the book is as it was.
spec fn only_changes(was: Book, now: Book, person: Person) -> Bool {
  identical(now, Book { ..was, people: now.people })
    and now.people.size == was.people.size
    and every id, other in was.people {
      identical(now.people[id], if id == person.id { person } else { other })
    }
}

pub fn Book.add(edit self, take details: Details) -> PersonId {
  claim succeeds == is_email_free(details, old @people.size, old @people)
  claim if fails {
    identical(self, old self)
  } else {
    statements = owed([], inboxes_of(details), @notices)
    result == old @people.size
      and identical(@people, old @people + [Person { id: result, details, statements }])
  }

  id = @people.size
  @check_email_is_free(details, id)
  statements = owed([], inboxes_of(details), @notices)
  @people.push(Person { id, details, statements })
  id
}

pub fn Book.update(edit self, id: PersonId, take details: Details) {
  claim succeeds == (0 <= id < old @people.size and is_email_free(details, id, old @people))
  claim if fails {
    identical(self, old self)
  } else {
    was = old @people[id]
    @people[id].statements == was.statements + owed(was.statements, inboxes_of(details), @notices)
      and only_changes(Book { ..old self, lines: @lines }, self, Person {
        ..was,
        details,
        statements: @people[id].statements,
      })
  }

  // The only line that changes is that of a home that they leave, which goes.
  claim if succeeds {
    every key: Text {
      is_left = old @people[id].details.address?.key == key and details.address?.key != key
      @lines.get(key) == if is_left { none } else { (old @lines).get(key) }
    }
  }

  @check_has(id)
  @check_email_is_free(details, id)
  gained = owed(@people[id].statements, inboxes_of(details), @notices)
  @people[id].statements.append(gained)
  if @people[id].details.home_left_for(details.address) is some(left) {
    @lines.swap_remove(left.key)
  }

  @people[id].details = details
}

pub fn Book.set_closure(edit self, id: PersonId, closure: Closure?) {
  claim succeeds == (0 <= id < old @people.size)
  claim if fails {
    identical(self, old self)
  } else {
    only_changes(old self, self, Person { ..old @people[id], closure })
  }

  @check_has(id)
  @people[id].closure = closure
}

// A date in the future is refused, since a yes with that date would outrank every no until then.
pub fn Book.record(edit self, id: PersonId, take statement: Statement, today: Date) {
  claim succeeds == (0 <= id < old @people.size and statement.on <= today)
  claim if fails {
    identical(self, old self)
  } else {
    @people[id].statements == old @people[id].statements + [statement]
      and only_changes(old self, self, Person {
        ..old @people[id],
        statements: @people[id].statements,
      })
  }

  @check_has(id)
  if statement.on > today { fail Problem.dated_in_future }
  @people[id].statements.push(statement)
}

pub fn Book.set_struck_out(edit self, id: PersonId, position: Int, is_struck_out: Bool) {
  claim succeeds == (0 <= id < old @people.size)
  claim every who, person in old @people {
    identical(@people[who].details, person.details) and every at, said in person.statements {
      @people[who].statements[at].is_struck_out
        == if who == id and at == position { is_struck_out } else { said.is_struck_out }
    }
  }

  @check_has(id)
  if edit @people[id].statements.get(position) is some(said) { said.is_struck_out = is_struck_out }
}

fn Book.check_has(self, id: PersonId) {
  if not 0 <= id < @people.size { fail Problem.no_such_person }
}

// A second record with the same email address would be a way round the first one's refusals.
fn Book.check_email_is_free(self, details: Details, id: PersonId) {
  if details.email is none { return }
  if @people.first_where(other => other.id != id and other.details.email == details.email)
      is some(owner) {
    fail Problem.email_taken(owner.details.name)
  }
}

// Only a backup that was edited by hand can have one.
pub fn Book.shared_email(self) -> Email? {
  claim if result is none { has_unique_emails(@people) }

  var owners = Map<Email, PersonId>()
  for id, person in @people {
    invariant every earlier in 0..id {
      if @people[earlier].details.email is some(held) { owners.get(held) == earlier }
    }

    address = person.details.email else continue
    if owners.has(address) { return address }
    owners[address] = id
  }

  none
}
