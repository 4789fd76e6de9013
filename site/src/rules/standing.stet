// What a supporter's statements add up to. The date on a statement decides which one stands, and
// the order in which they were entered never does. On a tie, the more cautious one stands.
import json { Json }
import time { Date }
import ./permission { Permission, all_permissions }
import ./statement { Envelope, Pace, Source, Statement }

// When and how something was said.
pub data Evidence is Json { on: Date, source: Source }

pub type Standing = unasked | granted(Evidence) | refused(Evidence)

// They said yes, and haven't said no on that day or since.
pub spec fn has_agreed(statements: [Statement], permission: Permission) -> Bool {
  any yes in statements {
    yes.grants(permission) and every no in statements {
      if no.refuses(permission) { no.on < yes.on }
    }
  }
}

pub fn standing(statements: [Statement], permission: Permission) -> Standing {
  claim (result is :granted(_)) == has_agreed(statements, permission)
  claim (result is :unasked)
    == every said in statements { not said.grants(permission) and not said.refuses(permission) }

  // The evidence for a yes is a statement that really gave it.
  claim if result is :granted(evidence) {
    any said in statements {
      said.grants(permission) and said.on == evidence.on and said.source == evidence.source
    }
  }

  yes = latest(statements, said => said.grants(permission))
  no = latest(statements, said => said.refuses(permission))
  match (yes, no) {
    (some(grant), some(refusal)) if refusal.on < grant.on => :granted(grant)
    (_, some(refusal)) => :refused(refusal)
    (some(grant), none) => :granted(grant)
    (none, none) => :unasked
  }
}

fn latest(statements: [Statement], is_relevant: fn(Statement) -> Bool) -> Evidence? {
  relevant = statements.filter(is_relevant)
  said = try relevant.max_by(said => said.on)
  Evidence { on: said.on, source: said.source }
}

// The first day after their pause, if they have ever asked for one.
pub fn quiet_until(statements: [Statement]) -> Date? {
  claim if result is some(day) {
    any said in statements {
      not said.is_struck_out and said.wishes.quiet_until == day and every other in statements {
        if not other.is_struck_out and other.wishes.quiet_until is not none { other.on <= said.on }
      }
    }
  }

  // A pause is only ever cut short by a newer statement about pausing.
  claim every said in statements {
    if not said.is_struck_out and said.wishes.quiet_until is some(asked) {
      (result is some(day) and day >= asked) or any newer in statements {
        not newer.is_struck_out and newer.on > said.on and newer.wishes.quiet_until is not none
      }
    }
  }

  statements
    .filter(said => not said.is_struck_out and said.wishes.quiet_until is not none)
    .max_by(said => (said.on, said.wishes.quiet_until else said.on))?.wishes.quiet_until
}

pub fn pace(statements: [Statement]) -> Pace {
  claim result == :usual or any said in statements {
    not said.is_struck_out and said.wishes.pace == result and every other in statements {
      if not other.is_struck_out and other.wishes.pace is not none { other.on <= said.on }
    }
  }

  // A limit is only ever loosened by a newer statement about how often.
  claim every said in statements {
    if not said.is_struck_out and said.wishes.pace is some(asked) {
      result.days >= asked.days or any newer in statements {
        not newer.is_struck_out and newer.on > said.on and newer.wishes.pace is not none
      }
    }
  }

  statements
      .filter(said => not said.is_struck_out and said.wishes.pace is not none)
      .max_by(said => (said.on, said.wishes.pace?.days else 0))?.wishes.pace
    else :usual
}

pub fn envelope(statements: [Statement]) -> Envelope {
  // Whoever asked for their own letter gets one, until they say otherwise on a later day.
  claim (result == :separate) == any said in statements {
    said.asks_for(:separate) and every other in statements {
      if other.asks_for(:shared) { other.on <= said.on }
    }
  }

  statements
      .filter(said => not said.is_struck_out and said.wishes.envelope is not none)
      .max_by(said => (said.on, said.asks_for(:separate)))?.wishes.envelope
    else :shared
}

// The answers in a statement that don't stand, because another statement outranks them.
pub fn overruled(said: Statement, statements: [Statement]) -> List<Permission> {
  all_permissions.filter(permission => match standing(statements, permission) {
    :granted(_) => said.refuses(permission)
    :refused(_) => said.grants(permission)
    :unasked => false
  })
}

// Those of these permissions on which the other answer stands, by the evidence for that.
pub fn standing_against(
  statements: [Statement],
  permissions: [Permission],
  is_yes: Bool,
) -> Map<Evidence, List<Permission>> {
  var found = Map<Evidence, List<Permission>>()
  for permission in permissions {
    (:refused(evidence), true) | (:granted(evidence), false) =
      (standing(statements, permission), is_yes) else continue
    found.get_or_insert(evidence, []).push(permission)
  }

  found
}
