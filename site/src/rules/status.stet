// Whether a supporter could be contacted about anything at all.
import time { Date }
import ./book { Book }
import ./bounces { Bounces, bounced_on }
import ./decision { Timing, reason_to_wait }
import ./permission { Permission, all_permissions }
import ./person { Person }
import ./recipients { last_contacts }
import ./standing

pub table Status | label: Str {
  reachable      | "Reachable"
  resting        | "Resting"
  paused         | "Paused"
  unreachable    | "No way to reach"
  closed         | "Closed"
}

pub fn status(person: Person, timing: Timing, bounces: Bounces) -> Status {
  if person.closure is not none { return :closed }
  if not all_permissions.any(permission => is_usable(person, permission, bounces)) {
    return :unreachable
  }

  match reason_to_wait(person, timing) {
    some(:paused(_)) => :paused
    some(_) => :resting
    none => :reachable
  }
}

// They have agreed to it, and the book has details for it that haven't bounced.
pub fn is_usable(person: Person, permission: Permission, bounces: Bounces) -> Bool {
  standing.standing(person.statements, permission) is :granted(_)
    and person.details.destination(permission.channel) is not none
    and bounced_on(bounces, person.details, permission.channel) is none
}

// How many people could be contacted on a day, for each topic and channel that anyone could.
pub fn reach(book: Book, day: Date) -> Map<Permission, Int> {
  (contacts, bounces) = (last_contacts(book.sent), book.bounces())
  var counts = Map<Permission, Int>()
  for person in book.people {
    timing = Timing { day, last_contact: contacts.get(person.id), rest_days: book.rest_days }
    if status(person, timing, bounces) != :reachable { continue }
    for permission in all_permissions {
      if is_usable(person, permission, bounces) { counts.get_or_insert(permission, 0) += 1 }
    }
  }

  counts
}
