// Whether a supporter could be contacted about anything at all.
import time { Date }
import ./book { Book }
import ./decision { Timing, reason_to_wait }
import ./permission { Permission, all_permissions }
import ./person { Person }
import ./recipients { last_contacts }
import ./standing

pub table Status | label: Str {
  reachable      | "Reachable"
  resting        | "Resting"
  paused         | "Paused"
  unreachable    | "No way to reach"
  closed         | "Closed"
}

pub fn status(person: Person, timing: Timing) -> Status {
  if person.closure is not none { return :closed }
  if not all_permissions.any(permission => is_usable(person, permission)) { return :unreachable }
  match reason_to_wait(person, timing) {
    some(:paused(_)) => :paused
    some(_) => :resting
    none => :reachable
  }
}

// They have agreed to it, and the book has the details that it needs.
pub fn is_usable(person: Person, permission: Permission) -> Bool {
  standing.standing(person.statements, permission) is :granted(_)
    and person.details.destination(permission.channel) is not none
}

// How many people could be contacted on a day, for each topic and channel that anyone could.
pub fn reach(book: Book, day: Date) -> Map<Permission, Int> {
  contacts = last_contacts(book.sent)
  var counts = Map<Permission, Int>()
  for person in book.people {
    timing = Timing { day, last_contact: contacts.get(person.id), rest_days: book.rest_days }
    if status(person, timing) != :reachable { continue }
    for permission in all_permissions {
      if is_usable(person, permission) { counts.get_or_insert(permission, 0) += 1 }
    }
  }

  counts
}
