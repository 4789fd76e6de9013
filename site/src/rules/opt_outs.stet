// Who gets the statement that an opt-out makes.
import ./campaign { Entry, Mailing }
import ./inbox { InboxKey, key_for, key_of, mailer_channels }
import ./notices { Notice }
import ./permission { Permission, Topic, pairings }
import ./person { Details, Person, PersonId }
import ./statement { Statement, Wishes }

pub spec fn has_inbox(details: Details, key: InboxKey) -> Bool {
  key_for(details, :email) == key or key_for(details, :text) == key
}

pub spec fn was_reached_at(id: PersonId, key: InboxKey, sent: [Mailing]) -> Bool {
  any mailing in sent { reached_at(id, key, mailing.entries) }
}

spec fn reached_at(id: PersonId, key: InboxKey, entries: [Entry]) -> Bool {
  any entry in entries {
    entry.person == id
      and entry.outcome is :included(delivery)
      and key_of(delivery.channel, delivery.to) == key
  }
}

pub spec fn is_remembered(notice: Notice) -> Bool {
  notice.kind == :opt_out and not notice.is_cleared
}

// Everyone has the statement of each opt-out that's remembered for an address of theirs.
pub spec fn honours_opt_outs(people: [Person], notices: [Notice]) -> Bool {
  opaque

  every person in people {
    every notice in notices {
      if is_remembered(notice) and has_inbox(person.details, notice.inbox.key) {
        has_statement(person.statements, notice)
      }
    }
  }
}

// It's from the mailer, and does nothing but refuse.
pub spec fn is_opt_out(said: Statement) -> Bool {
  said.source == :mailers_report and said.wishes == Wishes { refused: said.wishes.refused }
}

// It names the address, so that striking out one address's doesn't stop another's from that day.
pub fn statement_of(notice: Notice) -> Statement {
  claim is_opt_out(result) and result.on == notice.on and not result.is_struck_out
  claim every permission: Permission {
    result.refuses(permission) == (permission.channel == notice.inbox.channel())
  }

  Statement {
    on: notice.on,
    source: :mailers_report,
    reference: notice.inbox.line,
    wishes: Wishes { refused: pairings(Topic.all, [notice.inbox.channel()]) },
  }
}

// One that's struck out counts too, so that it doesn't come back.
pub fn has_statement(statements: [Statement], notice: Notice) -> Bool {
  wanted = statement_of(notice)
  statements.any(said => Statement { ..said, is_struck_out: false } == wanted)
}

// The opt-outs at these inboxes that aren't cleared, and that someone doesn't have yet.
pub fn owed(statements: [Statement], inboxes: [InboxKey], notices: [Notice]) -> List<Statement> {
  claim every notice in notices {
    if is_remembered(notice) and inboxes.has(notice.inbox.key) {
      has_statement(statements, notice) or result.has(statement_of(notice))
    }
  }

  claim every said in result {
    is_opt_out(said) and any notice in notices {
      said == statement_of(notice)
        and is_remembered(notice)
        and inboxes.has(notice.inbox.key)
        and not has_statement(statements, notice)
    }
  }

  notices
    .filter(notice => {
      notice.kind == :opt_out
        and not notice.is_cleared
        and inboxes.has(notice.inbox.key)
        and not has_statement(statements, notice)
    })
    .map(notice => statement_of(notice))
}

pub fn inboxes_of(details: Details) -> List<InboxKey> {
  claim every key: InboxKey { result.has(key) == has_inbox(details, key) }

  mailer_channels.filter_map(channel => key_for(details, channel))
}

// For each person, the inboxes that they have, and those at which a mailing has reached them.
pub fn inboxes_ever_used(people: [Person], sent: [Mailing]) -> List<List<InboxKey>> {
  claim result.size == people.size and every id, person in people {
    every key: InboxKey {
      result[id].has(key) == (has_inbox(person.details, key) or was_reached_at(id, key, sent))
    }
  }

  var found = people.map(person => inboxes_of(person.details))
  for at, mailing in sent {
    invariant found.size == people.size and every id, person in people {
      every key: InboxKey {
        found[id].has(key)
          == (has_inbox(person.details, key) or was_reached_at(id, key, sent[..at]))
      }
    }

    note_inboxes(edit found, mailing.entries)
  }

  found
}

fn note_inboxes(edit found: List<List<InboxKey>>, entries: [Entry]) {
  claim found.size == old found.size and every id, was in old found {
    every key: InboxKey {
      found[id].has(key) == (was.has(key) or reached_at(id, key, entries))
    }
  }

  for entry in entries {
    :included(delivery) = entry.outcome else continue
    key = key_of(delivery.channel, delivery.to) else continue
    if edit found.get(entry.person) is some(keys) and not keys.has(key) { keys.push(key) }
  }
}

// Who has each inbox, or was reached there by one of these mailings.
pub fn owners(people: [Person], sent: [Mailing]) -> Map<InboxKey, List<PersonId>> {
  var found = Map<InboxKey, List<PersonId>>()
  for id, keys in inboxes_ever_used(people, sent) {
    for key in keys { found.get_or_insert(key, []).push(id) }
  }

  found
}
