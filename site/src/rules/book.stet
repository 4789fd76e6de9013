// The whole register. Its fields can only be changed by its methods, which are in the parts in
// book/, so the claims below the type hold whatever the page does.
import email { Email }
import json { Json }
import time { Date }
import ./address { Address }
import ./bounces { Bounces, latest_bounces }
import ./campaign { Campaign, CampaignId, Entry, Mailing }
import ./decision { RestDays, Timing, decide }
import ./household_lines { Line, Lines }
import ./inbox { InboxKey }
import ./letters { EnvelopeKey }
import ./notices { Kind, Notice }
import ./opt_outs {
  has_inbox, has_statement, honours_opt_outs, inboxes_of, is_remembered, owed, statement_of,
  was_reached_at,
}
import ./past
import ./permission { Permission }
import ./person { Closure, Details, Person, PersonId }
import ./recipients { build_list }
import ./standing { has_agreed }
import ./statement { Statement }

part book/supporters, book/homes, book/mailer_reports, book/mailings, book/list_promises

pub type Book {
  pub charity: Text,
  pub rest_days: RestDays,
  pub readonly people: List<Person>,
  pub readonly drafts: List<Campaign>,
  pub readonly sent: List<Mailing>,
  pub readonly notices: List<Notice> = [],
  pub readonly lines: Lines = Map(),
  next_campaign: CampaignId,
}
  claim every at, person in @people { person.id == at }
  // A sent mailing is never changed or removed.
  claim every method { past.keeps_mailings(old @sent, @sent) }
  // Nobody is removed, and nothing that they said is lost or reworded.
  claim every method { past.keeps_statements(old @people, @people) }
  // Only one method can strike out a refusal, and only one can reopen a record.
  claim every method except [set_struck_out] { past.keeps_strike_outs(old @people, @people) }
  claim every method except [set_closure] { past.keeps_closures(old @people, @people) }
  // No other method can put words in someone's mouth, or a mailing in the past. Three of these add
  // only the opt-outs that are theirs, as their own claims say.
  claim every method except [record, add, update, take_report] {
    every id, person in @people {
      person.statements.size == ((old @people).get(id)?.statements.size else 0)
    }
  }
  claim every method except [send] { @sent.size == old @sent.size }
  // What the mailer reported is never forgotten. Only one method adds to it, and only one clears
  // it.
  claim every method { past.keeps_notices(old @notices, @notices) }
  claim every method except [take_report] { @notices.size == old @notices.size }
  claim every method except [clear_notices] { past.keeps_clearances(old @notices, @notices) }
  // Whoever has an address has its opt-outs, whichever of them reached the book first.
  claim every method {
    if honours_opt_outs(old @people, old @notices) { honours_opt_outs(@people, @notices) }
  }
  // Only these three touch a household's line, and none leaves one at an address where nobody
  // lives.
  claim every method except [set_line, update, move_household] { identical(@lines, old @lines) }
  claim every method {
    if has_no_stray_lines(old @lines, old @people) { has_no_stray_lines(@lines, @people) }
  }
  // A line may name anyone who lived there, so it goes when any of them leaves.
  claim every method { has_no_lines_left_behind(old @people, @people, @lines) }
  // An email address is never given to a second supporter. As a claim on the value, this would be
  // tested for every pair of people each time that a book was loaded.
  claim every method {
    if has_unique_emails(old @people) { has_unique_emails(@people) }
  }

pub Book is Json { is_saved = true }

pub spec fn has_unique_emails(people: [Person]) -> Bool {
  opaque

  every id, person in people { is_email_free(person.details, id, people) }
}

// Nobody has the email address in these details, unless it's the person with this id.
pub spec fn is_email_free(details: Details, id: PersonId, people: [Person]) -> Bool {
  details.email is none
    or every other, person in people { other == id or person.details.email != details.email }
}

spec fn has_resident(key: Text, people: [Person]) -> Bool {
  any person in people { person.details.address?.key == key }
}

pub spec fn has_no_stray_lines(lines: Lines, people: [Person]) -> Bool {
  opaque

  every key, _ in lines { has_resident(key, people) }
}

pub spec fn has_no_lines_left_behind(was: [Person], now: [Person], lines: Lines) -> Bool {
  every id, person in was {
    if person.details.address is some(home) and now.get(id)?.details.address?.key != home.key {
      not lines.has(home.key)
    }
  }
}

pub type Problem =
  | email_taken(by: Text)
  | dated_in_future
  | no_such_person
  | no_such_household
  | no_such_draft
  | not_due
  | list_changed
  | nobody_included
  | book_unread
  | book_replaced

pub fn Book.new(charity: Str) -> Book {
  Book { charity, rest_days: 14, people: [], drafts: [], sent: [], next_campaign: 1 }
}
