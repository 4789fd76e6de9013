// Remembering and clearing what the mailer has reported.
part of book

spec fn is_for(row: Notice, person: Person, sent: [Mailing]) -> Bool {
  is_remembered(row)
    and (has_inbox(person.details, row.inbox.key) or was_reached_at(person.id, row.inbox.key, sent))
}

// Remembers each row that isn't a repeat, and gives the opt-outs among them to their people.
pub fn Book.take_report(edit self, report: [Notice], today: Date) {
  claim succeeds == every row in report { row.on <= today }
  claim if fails { identical(self, old self) }
  claim identical(self, Book { ..old self, people: @people, notices: @notices })
  claim if succeeds {
    @notices == old @notices + notices.unrepeated(report, old @notices)
  }

  // It adds nobody, and changes nobody's details.
  claim @people.size == old @people.size and every id, was in old @people {
    identical(@people[id], Person { ..was, statements: @people[id].statements })
  }

  // Each new opt-out goes to those who have its address or were reached there, unless they
  // have it already. Nothing else goes to anyone.
  claim if succeeds {
    every person in @people {
      every row in notices.unrepeated(report, old @notices) {
        if is_for(row, person, @sent) { has_statement(person.statements, row) }
      }
    }
  }

  claim every id, was in old @people {
    every at in was.statements.size..@people[id].statements.size {
      any row in notices.unrepeated(report, old @notices) {
        @people[id].statements[at] == statement_of(row)
          and is_for(row, was, @sent)
          and not has_statement(was.statements, row)
      }
    }
  }

  if report.any(notice => notice.on > today) { fail Problem.dated_in_future }
  fresh = notices.unrepeated(report, @notices)
  inboxes = opt_outs.inboxes_ever_used(@people, @sent)
  for id, edit person in @people {
    gained = owed(person.statements, inboxes[id], fresh)
    person.statements.append(gained)
  }

  @notices.append(fresh)
}

pub fn Book.clear_notices(edit self, kind: Kind, key: InboxKey) {
  claim identical(self, Book { ..old self, notices: @notices })
  claim every at, was in old @notices {
    @notices[at].is_cleared == (was.is_cleared or (was.kind == kind and was.inbox.key == key))
  }

  for edit notice in @notices {
    if notice.is_about(kind, key) { notice.is_cleared = true }
  }
}
