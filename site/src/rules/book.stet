// The whole register. Its fields can only be changed by the methods here, so the claims below the
// type hold whatever the page does.
import email { Email }
import json { Json }
import time { Date }
import ./address { Address }
import ./bounces { Bounces, latest_bounces }
import ./campaign { Campaign, CampaignId, Entry, Mailing }
import ./decision { RestDays, Timing, decide }
import ./household_lines { Line, Lines }
import ./inbox { InboxKey }
import ./letters { EnvelopeKey }
import ./notices { Kind, Notice }
import ./opt_outs {
  has_inbox, has_statement, honours_opt_outs, inboxes_of, is_remembered, owed, statement_of,
  was_reached_at,
}
import ./past
import ./permission { Permission }
import ./person { Closure, Details, Person, PersonId }
import ./recipients { build_list }
import ./standing { has_agreed }
import ./statement { Statement }

pub type Book {
  pub charity: Text,
  pub rest_days: RestDays,
  pub readonly people: List<Person>,
  pub readonly drafts: List<Campaign>,
  pub readonly sent: List<Mailing>,
  pub readonly notices: List<Notice> = [],
  pub readonly lines: Lines = Map(),
  next_campaign: CampaignId,
}
  claim every at, person in @people { person.id == at }
  // A sent mailing is never changed or removed.
  claim every method { past.keeps_mailings(old @sent, @sent) }
  // Nobody is removed, and nothing that they said is lost or reworded.
  claim every method { past.keeps_statements(old @people, @people) }
  // Only one method can strike out a refusal, and only one can reopen a record.
  claim every method except [set_struck_out] { past.keeps_strike_outs(old @people, @people) }
  claim every method except [set_closure] { past.keeps_closures(old @people, @people) }
  // No other method can put words in someone's mouth, or a mailing in the past. Three of these add
  // only the opt-outs that are theirs, as their own claims say.
  claim every method except [record, add, update, take_report] {
    every id, person in @people {
      person.statements.size == ((old @people).get(id)?.statements.size else 0)
    }
  }
  claim every method except [send] { @sent.size == old @sent.size }
  // What the mailer reported is never forgotten. Only one method adds to it, and only one clears
  // it.
  claim every method { past.keeps_notices(old @notices, @notices) }
  claim every method except [take_report] { @notices.size == old @notices.size }
  claim every method except [clear_notices] { past.keeps_clearances(old @notices, @notices) }
  // Whoever has an address has its opt-outs, whichever of them reached the book first.
  claim every method {
    if honours_opt_outs(old @people, old @notices) { honours_opt_outs(@people, @notices) }
  }
  // Only these three touch a household's line, and none leaves one at an address where nobody
  // lives.
  claim every method except [set_line, update, move_household] { identical(@lines, old @lines) }
  claim every method {
    if has_no_stray_lines(old @lines, old @people) { has_no_stray_lines(@lines, @people) }
  }
  // A line may name anyone who lived there, so it goes when any of them leaves.
  claim every method { has_no_lines_left_behind(old @people, @people, @lines) }
  // An email address is never given to a second supporter. As a claim on the value, this would be
  // tested for every pair of people each time that a book was loaded.
  claim every method {
    if has_unique_emails(old @people) { has_unique_emails(@people) }
  }

pub Book is Json { is_saved = true }

pub spec fn has_unique_emails(people: [Person]) -> Bool {
  opaque

  every id, person in people { is_email_free(person.details, id, people) }
}

// Nobody has the email address in these details, unless it's the person with this id.
pub spec fn is_email_free(details: Details, id: PersonId, people: [Person]) -> Bool {
  details.email is none
    or every other, person in people { other == id or person.details.email != details.email }
}

spec fn has_resident(key: Text, people: [Person]) -> Bool {
  any person in people { person.details.address?.key == key }
}

spec fn has_no_stray_lines(lines: Lines, people: [Person]) -> Bool {
  opaque

  every key, _ in lines { has_resident(key, people) }
}

spec fn has_no_lines_left_behind(was: [Person], now: [Person], lines: Lines) -> Bool {
  every id, person in was {
    if person.details.address is some(home) and now.get(id)?.details.address?.key != home.key {
      not lines.has(home.key)
    }
  }
}

// This person is as given, and everything else in the book is as it was.
spec fn only_changes(was: Book, now: Book, person: Person) -> Bool {
  identical(now, Book { ..was, people: now.people })
    and now.people.size == was.people.size
    and every id, other in was.people {
      identical(now.people[id], if id == person.id { person } else { other })
    }
}

pub type Problem =
  | email_taken(by: Text)
  | dated_in_future
  | no_such_person
  | no_such_household
  | no_such_draft
  | not_due
  | list_changed
  | nobody_included
  | book_unread
  | book_replaced

pub fn Book.new(charity: Str) -> Book {
  Book { charity, rest_days: 14, people: [], drafts: [], sent: [], next_campaign: 1 }
}

pub fn Book.add(edit self, take details: Details) -> PersonId {
  claim succeeds == is_email_free(details, old @people.size, old @people)
  claim if fails {
    identical(self, old self)
  } else {
    statements = owed([], inboxes_of(details), @notices)
    result == old @people.size
      and identical(@people, old @people + [Person { id: result, details, statements }])
  }

  id = @people.size
  @check_email_is_free(details, id)
  statements = owed([], inboxes_of(details), @notices)
  @people.push(Person { id, details, statements })
  id
}

pub fn Book.update(edit self, id: PersonId, take details: Details) {
  claim succeeds == (0 <= id < old @people.size and is_email_free(details, id, old @people))
  claim if fails {
    identical(self, old self)
  } else {
    was = old @people[id]
    @people[id].statements == was.statements + owed(was.statements, inboxes_of(details), @notices)
      and only_changes(Book { ..old self, lines: @lines }, self, Person {
        ..was,
        details,
        statements: @people[id].statements,
      })
  }

  // The only line that changes is that of a home that they leave, which goes.
  claim if succeeds {
    every key: Text {
      is_left = old @people[id].details.address?.key == key and details.address?.key != key
      @lines.get(key) == if is_left { none } else { (old @lines).get(key) }
    }
  }

  @check_has(id)
  @check_email_is_free(details, id)
  gained = owed(@people[id].statements, inboxes_of(details), @notices)
  @people[id].statements.append(gained)
  if @people[id].details.home_left_for(details.address) is some(left) {
    @lines.swap_remove(left.key)
  }

  @people[id].details = details
}

pub fn Book.set_closure(edit self, id: PersonId, closure: Closure?) {
  claim succeeds == (0 <= id < old @people.size)
  claim if fails {
    identical(self, old self)
  } else {
    only_changes(old self, self, Person { ..old @people[id], closure })
  }

  @check_has(id)
  @people[id].closure = closure
}

pub fn Book.move_household(edit self, from: Address, to: Address) {
  // Everyone at the old address moves, and nobody else does.
  claim @people.size == old @people.size and every id, was in old @people {
    address = if was.details.address?.key == from.key { some(to) } else { was.details.address }
    identical(@people[id].details, Details { ..was.details, address })
  }

  // Their line goes with them. If they join another household, neither line is kept.
  spec is_a_move = from.key != to.key and has_resident(from.key, old @people)
  claim every key: Text {
    @lines.get(key)
      == if not is_a_move or (key != from.key and key != to.key) {
        (old @lines).get(key)
      } else if key == to.key and not has_resident(to.key, old @people) {
        (old @lines).get(from.key)
      } else {
        none
      }
  }

  if from.key != to.key and is_lived_at(from, @people) {
    if @lines.swap_remove(from.key) is some(line) and not is_lived_at(to, @people) {
      @lines[to.key] = line
    } else {
      @lines.swap_remove(to.key)
    }
  }

  for edit person in @people {
    if person.details.lives_at(from) { person.details.address = to }
  }
}

// With none, it removes the household's line.
pub fn Book.set_line(edit self, address: Address, take line: Line?) {
  claim succeeds == has_resident(address.key, old @people)
  claim identical(self, Book { ..old self, lines: @lines })
  claim every key: Text {
    @lines.get(key) == if succeeds and key == address.key { line } else { (old @lines).get(key) }
  }

  if not is_lived_at(address, @people) { fail Problem.no_such_household }
  if line is some(text) { @lines[address.key] = text } else { @lines.swap_remove(address.key) }
}

pub fn is_lived_at(address: Address, people: [Person]) -> Bool {
  people.any(person => person.details.lives_at(address))
}

// A date in the future is refused, since a yes with that date would outrank every no until then.
pub fn Book.record(edit self, id: PersonId, take statement: Statement, today: Date) {
  claim succeeds == (0 <= id < old @people.size and statement.on <= today)
  claim if fails {
    identical(self, old self)
  } else {
    @people[id].statements == old @people[id].statements + [statement]
      and only_changes(old self, self, Person {
        ..old @people[id],
        statements: @people[id].statements,
      })
  }

  @check_has(id)
  if statement.on > today { fail Problem.dated_in_future }
  @people[id].statements.push(statement)
}

pub fn Book.set_struck_out(edit self, id: PersonId, position: Int, is_struck_out: Bool) {
  claim succeeds == (0 <= id < old @people.size)
  claim every who, person in old @people {
    identical(@people[who].details, person.details) and every at, said in person.statements {
      @people[who].statements[at].is_struck_out
        == if who == id and at == position { is_struck_out } else { said.is_struck_out }
    }
  }

  @check_has(id)
  if edit @people[id].statements.get(position) is some(said) { said.is_struck_out = is_struck_out }
}

spec fn is_for(row: Notice, person: Person, sent: [Mailing]) -> Bool {
  is_remembered(row)
    and (has_inbox(person.details, row.inbox.key) or was_reached_at(person.id, row.inbox.key, sent))
}

// Remembers each row that isn't a repeat, and gives the opt-outs among them to their people.
pub fn Book.take_report(edit self, report: [Notice], today: Date) {
  claim succeeds == every row in report { row.on <= today }
  claim if fails { identical(self, old self) }
  claim identical(self, Book { ..old self, people: @people, notices: @notices })
  claim if succeeds {
    @notices == old @notices + notices.unrepeated(report, old @notices)
  }

  // It adds nobody, and changes nobody's details.
  claim @people.size == old @people.size and every id, was in old @people {
    identical(@people[id], Person { ..was, statements: @people[id].statements })
  }

  // Each new opt-out goes to those who have its address or were reached there, unless they
  // have it already. Nothing else goes to anyone.
  claim if succeeds {
    every person in @people {
      every row in notices.unrepeated(report, old @notices) {
        if is_for(row, person, @sent) { has_statement(person.statements, row) }
      }
    }
  }

  claim every id, was in old @people {
    every at in was.statements.size..@people[id].statements.size {
      any row in notices.unrepeated(report, old @notices) {
        @people[id].statements[at] == statement_of(row)
          and is_for(row, was, @sent)
          and not has_statement(was.statements, row)
      }
    }
  }

  if report.any(notice => notice.on > today) { fail Problem.dated_in_future }
  fresh = notices.unrepeated(report, @notices)
  inboxes = opt_outs.inboxes_ever_used(@people, @sent)
  for id, edit person in @people {
    gained = owed(person.statements, inboxes[id], fresh)
    person.statements.append(gained)
  }

  @notices.append(fresh)
}

pub fn Book.clear_notices(edit self, kind: Kind, key: InboxKey) {
  claim identical(self, Book { ..old self, notices: @notices })
  claim every at, was in old @notices {
    @notices[at].is_cleared == (was.is_cleared or (was.kind == kind and was.inbox.key == key))
  }

  for edit notice in @notices {
    if notice.is_about(kind, key) { notice.is_cleared = true }
  }
}

fn Book.check_has(self, id: PersonId) {
  if not 0 <= id < @people.size { fail Problem.no_such_person }
}

// A second record with the same email address would be a way round the first one's refusals.
fn Book.check_email_is_free(self, details: Details, id: PersonId) {
  if details.email is none { return }
  if @people.first_where(other => other.id != id and other.details.email == details.email)
      is some(owner) {
    fail Problem.email_taken(owner.details.name)
  }
}

// Only a backup that was edited by hand can have one.
pub fn Book.shared_email(self) -> Email? {
  claim if result is none { has_unique_emails(@people) }

  var owners = Map<Email, PersonId>()
  for id, person in @people {
    invariant every earlier in 0..id {
      if @people[earlier].details.email is some(held) { owners.get(held) == earlier }
    }

    address = person.details.email else continue
    if owners.has(address) { return address }
    owners[address] = id
  }

  none
}

// The book gives the campaign its id.
pub fn Book.add_draft(edit self, take campaign: Campaign) -> CampaignId {
  id = @next_campaign
  @drafts.push(Campaign { ..campaign, id })
  @next_campaign += 1
  id
}

pub fn Book.update_draft(edit self, take campaign: Campaign) {
  at = @drafts.find_where(draft => draft.id == campaign.id) else fail Problem.no_such_draft
  @drafts[at] = campaign
}

pub fn Book.discard_draft(edit self, id: CampaignId) { @drafts.retain(draft => draft.id != id) }

pub fn Book.bounces(self) -> Bounces { latest_bounces(@notices) }

pub fn Book.list_for(self, campaign: Campaign, day: Date) -> List<Entry> {
  claim every person in @people {
    result.count(entry => entry.person == person.id)
      == if campaign.considers(person) { 1 } else { 0 }
  }

  // Each decision takes account of this book's mailings, its rest between them and its bounces.
  claim every entry in result {
    last_contact = recipients.last_contacts(@sent).get(entry.person)
    timing = Timing { day, last_contact, rest_days: @rest_days }
    0 <= entry.person < @people.size
      and entry.outcome == decide(@people[entry.person], campaign, timing, @bounces())
  }

  // Nothing goes to an address that has bounced, until that's cleared.
  claim every entry in result {
    every notice in @notices {
      if entry.outcome is :included(delivery) and notice.kind == :bounce and not notice.is_cleared {
        inbox.key_of(delivery.channel, delivery.to) != notice.inbox.key
      }
    }
  }

  build_list(@people, campaign, day, @sent, @rest_days, @bounces(), @lines)
}

// Fixes a draft's list for good. `reviewed` is the list that the officer was looking at, which is
// out of date if another tab has changed the book since, or if midnight has passed.
pub fn Book.send(edit self, id: CampaignId, reviewed: [Entry], today: Date) {
  claim succeeds
    == ((old @drafts).first_where(draft => draft.id == id) is some(draft)
      and draft.planned_for <= today
      and reviewed == (old self).list_for(draft, today)
      and any entry in reviewed { entry.outcome is :included(_) })
  claim if fails { identical(self, old self) }
  claim if succeeds {
    @sent.size == old @sent.size + 1
      and @sent.last() is some(mailing)
      and mailing.campaign.id == id
      and (old @drafts).has(mailing.campaign)
      and mailing.on == today
      and mailing.entries == reviewed
      and mailing.entries == (old self).list_for(mailing.campaign, today)
      and every draft in @drafts { draft.id != id }
  }

  campaign = copy (@drafts.first_where(draft => draft.id == id) else fail Problem.no_such_draft)
  if campaign.planned_for > today { fail Problem.not_due }
  entries = @list_for(campaign, today)
  if entries != reviewed { fail Problem.list_changed }
  if not entries.any(entry => entry.is_included()) { fail Problem.nobody_included }
  @sent.push(Mailing { campaign, on: today, entries })
  @discard_draft(id)
}

// What a draft would be if it were sent on its planned day, or today if that has passed.
pub fn Book.forecast(self, campaign: Campaign, today: Date) -> Mailing {
  on = if campaign.planned_for > today { campaign.planned_for } else { today }
  Mailing { campaign, on, entries: @list_for(campaign, on) }
}

// The people on a sent list who couldn't be sent the same thing at the same place today, leaving
// aside how recently they were contacted.
pub fn Book.since_withdrawn(self, mailing: Mailing, today: Date) -> List<Entry> {
  claim every entry in result { mailing.entries.has(entry) and entry.is_included() }
  claim every entry in mailing.entries {
    if entry.outcome is :included(delivery) and @people.get(entry.person) is some(person) {
      result.has(entry)
        == (person.closure is not none
          or decision.is_paused(person, today)
          or not decision.can_use(person, mailing.campaign, delivery.channel, @bounces())
          or not person.details.is_reached_at(delivery.channel, delivery.to))
    }
  }

  timing = Timing { day: today, last_contact: none, rest_days: 0 }
  bounces = @bounces()
  mailing.entries.filter(entry => {
    :included(delivery) = entry.outcome else return false
    person = @people.get(entry.person) else return false
    same_again = Campaign { ..mailing.campaign, channels: [delivery.channel], groups: [] }
    decide(person, same_again, timing, bounces) is :excluded(_)
      or not person.details.is_reached_at(delivery.channel, delivery.to)
  })
}

// This follows a letter all the way back to what the people on it said.
pub proof fn letters_name_only_those_who_agreed(book: Book, campaign: Campaign, day: Date) {
  claim every _, letter in letters.combine(book.list_for(campaign, day)) {
    every entry in letter.named {
      person = book.people[entry.person]
      person.closure is none
        and has_agreed(person.statements, Permission { topic: campaign.topic, channel: :post })
    }
  }
}

// A line may name anyone at its address, so each of them has agreed to the letter that carries it,
// and isn't closed, paused or resting. Nobody's own letter has a line.
pub proof fn lines_name_only_those_who_agreed(book: Book, campaign: Campaign, day: Date) {
  claim every key, letter in letters.combine(book.list_for(campaign, day)) {
    if letter.line() is some(line) {
      key.owner is none and book.lines.get(key.address) == line and every person in book.people {
        if person.details.address?.key == key.address {
          last_contact = recipients.last_contacts(book.sent).get(person.id)
          person.closure is none
            and has_agreed(person.statements, Permission { topic: campaign.topic, channel: :post })
            and not decision.is_paused(person, day)
            and decision.has_rested(person, Timing { day, last_contact, rest_days: book.rest_days })
        }
      }
    }
  }
}

// A line is left off a household's letter for no other reason.
pub proof fn letters_carry_their_lines(book: Book, campaign: Campaign, day: Date) {
  spec contacts = recipients.last_contacts(book.sent)
  claim every key, letter in letters.combine(book.list_for(campaign, day)) {
    if key.owner is none
        and not recipients.has_bar(
          key.address, book.people, campaign, day, contacts, book.rest_days,
        ) {
      letter.line() == book.lines.get(key.address)
    }
  }
}

// Whatever the lines are, each person has the same name and outcome, and the same letters go out.
pub proof fn lines_change_no_list(book: Book, lines: Lines, campaign: Campaign, day: Date) {
  spec one = book.list_for(campaign, day)
  spec other = Book { ..book, lines }.list_for(campaign, day)
  claim every entry in one {
    any same in other { same == Entry { ..entry, addressed_as: same.addressed_as } }
  }

  claim every key: EnvelopeKey {
    letters.combine(one).has(key) == letters.combine(other).has(key)
  }
}

// Nothing goes to an address that has opted out, unless its owner has said yes on a later day, or
// the officer has struck the opt-out from their history.
pub proof fn no_older_yes_overrides_an_opt_out(book: Book, campaign: Campaign, day: Date) {
  require honours_opt_outs(book.people, book.notices)

  claim every entry in book.list_for(campaign, day) {
    every notice in book.notices {
      if entry.outcome is :included(delivery)
          and is_remembered(notice)
          and inbox.key_of(delivery.channel, delivery.to) == notice.inbox.key {
        any said in book.people[entry.person].statements {
          (said.grants(campaign.by(delivery.channel)) and said.on > notice.on)
            or said == Statement { ..statement_of(notice), is_struck_out: true }
        }
      }
    }
  }

  prove every person in book.people {
    every notice in book.notices {
      if is_remembered(notice) and has_inbox(person.details, notice.inbox.key) {
        person.statements.has(statement_of(notice))
          or person.statements.has(Statement { ..statement_of(notice), is_struck_out: true })
      }
    }
  }
}

// There's one letter for each key, and the key is the household in the book. So housemates share a
// letter, unless one wants their own, and nobody is named on another household's.
pub proof fn letters_follow_households(book: Book, campaign: Campaign, day: Date) {
  claim every key, letter in letters.combine(book.list_for(campaign, day)) {
    every entry in letter.named {
      person = book.people[entry.person]
      person.details.address?.key == key.address
        and (key.owner is none) == (standing.envelope(person.statements) == :shared)
    }
  }
}
