// Who gets the statement that an opt-out makes.
import ./campaign { Entry, Mailing }
import ./inbox { InboxKey, key_for, key_of, mailer_channels }
import ./notices { Notice }
import ./permission { Permission, Topic, pairings }
import ./person { Details, Person, PersonId }
import ./statement { Statement, Wishes }

// It names the address, so that striking out one address's doesn't stop another's from that day.
pub fn statement_of(notice: Notice) -> Statement {
  claim result.on == notice.on and result.source == :mailers_report
  claim result.wishes == Wishes { refused: result.wishes.refused }
  claim every permission: Permission {
    result.refuses(permission) == (permission.channel == notice.inbox.channel())
  }

  Statement {
    on: notice.on,
    source: :mailers_report,
    reference: notice.inbox.line,
    wishes: Wishes { refused: pairings(Topic.all, [notice.inbox.channel()]) },
  }
}

// One that's struck out counts too, so that it doesn't come back.
pub fn has_statement(statements: [Statement], notice: Notice) -> Bool {
  wanted = statement_of(notice)
  statements.any(said => Statement { ..said, is_struck_out: false } == wanted)
}

// The opt-outs at these inboxes that aren't cleared, and that someone doesn't have yet.
pub fn owed(statements: [Statement], inboxes: [InboxKey], notices: [Notice]) -> List<Statement> {
  notices
    .filter(notice => {
      notice.kind == :opt_out
        and not notice.is_cleared
        and inboxes.has(notice.inbox.key)
        and not has_statement(statements, notice)
    })
    .map(notice => statement_of(notice))
}

pub fn inboxes_of(details: Details) -> List<InboxKey> {
  mailer_channels.filter_map(channel => key_for(details, channel))
}

// For each person, the inboxes that they have, and those at which a mailing has reached them.
pub fn inboxes_ever_used(people: [Person], sent: [Mailing]) -> List<List<InboxKey>> {
  var found = people.map(person => inboxes_of(person.details))
  for mailing in sent {
    for entry in mailing.entries {
      key = inbox_reached(entry) else continue
      if edit found.get(entry.person) is some(keys) and not keys.has(key) { keys.push(key) }
    }
  }

  found
}

// The same, the other way round.
pub fn owners(people: [Person], sent: [Mailing]) -> Map<InboxKey, List<PersonId>> {
  var found = Map<InboxKey, List<PersonId>>()
  for id, keys in inboxes_ever_used(people, sent) {
    for key in keys { found.get_or_insert(key, []).push(id) }
  }

  found
}

fn inbox_reached(entry: Entry) -> InboxKey? {
  :included(delivery) = entry.outcome else return none
  key_of(delivery.channel, delivery.to)
}
