// The terms in which importing.stet says what an import does. They're only used by proofs. `was` is
// from before the import, and `now` is from after the `steps` so far.
import ./importing { Step }
import ./notices { Notice }
import ./opt_outs { has_inbox, is_opt_out, is_remembered, statement_of }
import ./permission { Permission }
import ./person { Details, Person, PersonId }
import ./signups { Signup }
import ./standing { has_agreed, pace, quiet_until, envelope }
import ./statement { Statement }

// An import only gives a supporter a permission by a yes that's newer than each of their refusals,
// and only loosens their limits by a statement that's newer than those.
pub spec fn heeds_the_book(was: [Person], now: [Person], signups: [Signup]) -> Bool {
  opaque

  now.size >= was.size and every id, person in was {
    only_newer_loosens(person.statements, now[id].statements) and every permission: Permission {
      if has_agreed(now[id].statements, permission)
          and not has_agreed(person.statements, permission) {
        any signup in signups {
          is_newest_yes(signup.statement, permission, person.statements)
        }
      }
    }
  }
}

pub spec fn heeds_the_list(was: [Person], now: [Person], steps: [Step], signups: [Signup]) -> Bool {
  opaque

  gives_only_by_own_rows(was, now, steps, signups) and heeds_each_row(now, steps, signups)
}

// Whoever has a permission that they didn't have gave it in a row of their own, after each of their
// refusals, whether that was in the book or is in the list.
spec fn gives_only_by_own_rows(
  was: [Person],
  now: [Person],
  steps: [Step],
  signups: [Signup],
) -> Bool {
  every id, person in now {
    every permission: Permission {
      if has_agreed(person.statements, permission)
          and not (id < was.size and has_agreed(was[id].statements, permission)) {
        has_row_for(
          id,
          steps,
          signups,
          row => is_newest_yes(row.statement, permission, person.statements),
        )
      }
    }
  }
}

// What a row refuses or limits isn't undone by an older row, whichever comes first in the list.
// It only goes unheeded if it repeats a statement that the officer has struck out.
spec fn heeds_each_row(now: [Person], steps: [Step], signups: [Signup]) -> Bool {
  every at, step in steps {
    if step.effect.person() is some(id) {
      0 <= id < now.size and any said in now[id].statements {
        says_the_same(said, signups[at].statement)
          and only_newer_loosens([said], now[id].statements)
      }
    }
  }
}

spec fn is_newest_yes(yes: Statement, permission: Permission, statements: [Statement]) -> Bool {
  yes.grants(permission) and every no in statements {
    if no.refuses(permission) { no.on < yes.on }
  }
}

// Everyone has all the statements that they had, and any others are sign-ups or opt-outs.
pub spec fn only_gains(was: [Person], now: [Person], signups: [Signup]) -> Bool {
  now.size >= was.size and every id, person in was {
    (every said in person.statements { now[id].statements.has(said) })
      and every said in now[id].statements {
        person.statements.has(said)
          or is_opt_out(said)
          or any signup in signups { signup.statement == said }
      }
  }
}

// An opt-out that someone gains is one that the book remembers for an address of theirs.
pub spec fn only_gains_own_opt_outs(
  was: [Person],
  now: [Person],
  signups: [Signup],
  notices: [Notice],
) -> Bool {
  opaque

  every id, person in now {
    every said in person.statements {
      (id < was.size and was[id].statements.has(said))
        or (any signup in signups { signup.statement == said })
        or any notice in notices {
          said == statement_of(notice)
            and is_remembered(notice)
            and has_inbox(person.details, notice.inbox.key)
        }
    }
  }
}

// Everyone has the name and groups that they had, and each detail that the book held.
pub spec fn keeps_details(was: [Person], now: [Person]) -> Bool {
  now.size >= was.size and every id, person in was {
    (held, details) = (person.details, now[id].details)
    details.name == held.name
      and details.groups == held.groups
      and (held.email is none or details.email == held.email)
      and (held.phone is none or details.phone == held.phone)
      and (held.address is none or details.address == held.address)
  }
}

// What `was` asks for still holds in `now`: its refusals, pause, pace and wish for their own
// letter. The exception is one that a statement loosens, and is dated after all of those in `was`
// about it.
spec fn only_newer_loosens(was: [Statement], now: [Statement]) -> Bool {
  keeps_refusals(was, now)
    and keeps_pause(was, now)
    and keeps_pace(was, now)
    and keeps_own_letter(was, now)
}

spec fn keeps_refusals(was: [Statement], now: [Statement]) -> Bool {
  every permission: Permission {
    not has_agreed(now, permission) or any newer in now {
      newer.grants(permission) and every said in was {
        if said.refuses(permission) { said.on < newer.on }
      }
    }
  }
}

spec fn keeps_pause(was: [Statement], now: [Statement]) -> Bool {
  if quiet_until(was) is some(until) {
    (quiet_until(now) is some(day) and day >= until) or any newer in now {
      is_about_pausing(newer) and every said in was {
        if is_about_pausing(said) { said.on < newer.on }
      }
    }
  }
}

spec fn keeps_pace(was: [Statement], now: [Statement]) -> Bool {
  pace(now).days >= pace(was).days or any newer in now {
    is_about_pace(newer) and every said in was {
      if is_about_pace(said) { said.on < newer.on }
    }
  }
}

spec fn keeps_own_letter(was: [Statement], now: [Statement]) -> Bool {
  envelope(was) == :shared or envelope(now) == :separate or any newer in now {
    newer.asks_for(:shared) and every said in was {
      if said.asks_for(:separate) { said.on < newer.on }
    }
  }
}

spec fn is_about_pausing(said: Statement) -> Bool {
  not said.is_struck_out and said.wishes.quiet_until is not none
}

spec fn is_about_pace(said: Statement) -> Bool {
  not said.is_struck_out and said.wishes.pace is not none
}

// One of the rows that have been dealt with was taken to be from this person, and passes the test.
pub spec fn has_row_for(
  id: PersonId,
  steps: [Step],
  signups: [Signup],
  is_wanted: fn(Signup) -> Bool,
) -> Bool {
  any at in 0..steps.size { steps[at].effect.person() == id and is_wanted(signups[at]) }
}

// Each of someone's statements is one that they had or an opt-out, or comes from a row that was
// taken for them.
pub spec fn only_gains_own_rows(
  was: [Person],
  now: [Person],
  steps: [Step],
  signups: [Signup],
) -> Bool {
  every id, person in now {
    every said in person.statements {
      (id < was.size and was[id].statements.has(said))
        or is_opt_out(said)
        or has_row_for(id, steps, signups, row => row.statement == said)
    }
  }
}

// A row that wasn't held back is among its person's statements.
pub spec fn has_each_row(people: [Person], steps: [Step], signups: [Signup]) -> Bool {
  every at, step in steps {
    if step.effect.person() is some(id) {
      0 <= id < people.size
        and any said in people[id].statements { says_the_same(said, signups[at].statement) }
    }
  }
}

// The order in which their permissions are listed means nothing.
pub spec fn says_the_same(one: Statement, other: Statement) -> Bool {
  opaque

  (asked, also) = (one.wishes, other.wishes)
  one.on == other.on
    and one.source == other.source
    and (asked.quiet_until, asked.pace, asked.envelope)
      == (also.quiet_until, also.pace, also.envelope)
    and every permission: Permission {
      asked.granted.has(permission) == also.granted.has(permission)
        and asked.refused.has(permission) == also.refused.has(permission)
    }
}

// Adding statements, by import or by hand, never lifts a refusal or a limit that's as new as they
// are, or newer.
pub proof fn adding_only_loosens_by_newer(was: [Statement], now: [Statement]) {
  require every said in was { now.has(said) }

  claim only_newer_loosens(was, now)

  prove keeps_refusals(was, now)
  prove keeps_pause(was, now)
  prove keeps_pace(was, now)
  prove keeps_own_letter(was, now)
}

pub proof fn gains_heed_the_book(was: [Person], now: [Person], signups: [Signup]) {
  require only_gains(was, now, signups)
  claim heeds_the_book(was, now, signups)

  prove every id, person in was { only_newer_loosens(person.statements, now[id].statements) } by {
    adding_only_loosens_by_newer(person.statements, now[id].statements)
  }
}

pub proof fn own_rows_heed_the_list(
  was: [Person],
  now: [Person],
  steps: [Step],
  signups: [Signup],
) {
  require steps.size == signups.size and only_gains(was, now, signups)
  require only_gains_own_rows(was, now, steps, signups) and has_each_row(now, steps, signups)
  claim heeds_the_list(was, now, steps, signups)

  prove gives_only_by_own_rows(was, now, steps, signups)
  prove every person in now {
    every said in person.statements { only_newer_loosens([said], person.statements) }
  }
}
