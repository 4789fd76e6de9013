// What recording a mailer's report would do, row by row. Nothing here changes the saved book.
import locale
import time { Date }
import ./rules/book { Book }
import ./rules/inbox { InboxKey, key_for }
import ./rules/notices { Kind, Notice }
import ./rules/opt_outs
import ./rules/permission { Channel }
import ./rules/person { Person, PersonId }
import ./rules/reports { Fault, Terms }
import ./rules/standing
import ./wording

pub table Verdict | label: Str {
  matched         | "Supporter found"
  unmatched       | "Nobody has it"
  repeat          | "Repeat"
  unreadable      | "Can’t be recorded"
}

pub data RowPreview { number: Int, address: Text, verdict: Verdict, notes: List<Text> }

// `fresh` has what the rows would add to the book.
pub data Preview { rows: List<RowPreview>, fresh: List<Notice> }

pub fn Preview.count(self, verdict: Verdict) -> Int { @rows.count(row => row.verdict == verdict) }

pub fn preview(book: Book, rows: [List<Text>], terms: Terms, today: Date) -> Preview {
  var previews = List<RowPreview>(), readable = List<(Int, Notice)>()
  for at, cells in rows {
    notice = reports.read_row(cells, terms, today) catch fault {
      previews.push(unreadable_row(at + 1, cells, fault, terms.channel))
      continue
    }

    readable.push((at + 1, notice))
  }

  var after = copy book
  after.take_report(readable.map(row => row.1), today) catch _ {
    panic("the book refused a row that had been checked")
  }

  owners = owners_in(book, terms.kind)
  var earlier = Map.of(book.notices, notice => (notice.identity(), repeat_note(notice)))
  for (number, notice) in readable {
    address = notice.inbox.line
    if earlier.get(notice.identity()) is some(note) {
      previews.push(RowPreview { number, address, verdict: :repeat, notes: [note] })
      continue
    }

    earlier[notice.identity()] = "It repeats row {number}, so it changes nothing."
    people = (owners.get(notice.inbox.key) else []).map(id => after.people[id])
    verdict: Verdict = if people.is_empty() { :unmatched } else { :matched }
    previews.push(RowPreview { number, address, verdict, notes: effects(notice, people) })
  }

  previews.sort_by(row => row.number)
  Preview { rows: previews, fresh: after.notices[book.notices.size..] }
}

fn repeat_note(notice: Notice) -> Text {
  since = if notice.is_cleared { " and then cleared" } else { "" }
  "This {notice.kind.one} of {locale.date(notice.on)} was recorded before{since}, so it changes nothing."
}

// A bounce stays with the address, but an opt-out also follows whoever a mailing reached there.
fn owners_in(book: Book, kind: Kind) -> Map<InboxKey, List<PersonId>> {
  opt_outs.owners(book.people, if kind == :opt_out { book.sent } else { [] })
}

// `people` are as they would be after the whole report.
fn effects(notice: Notice, people: [Person]) -> List<Text> {
  (day, channel) = (locale.date(notice.on), notice.inbox.channel())
  names = wording.series(people.map(person => person.details.name))
  whose = if people.is_empty() { "anyone who’s given this {channel.detail}" } else { names }
  if notice.kind == :bounce {
    return ["{day}: Bounced, so no {channel.name} will be sent here for {whose}"]
  }

  var notes: List<Text> = ["{day}: No to everything by {channel.name}, for {whose}"]
  for person in people {
    if key_for(person.details, channel) != notice.inbox.key {
      notes.push(
        "{person.details.name} no longer has this {channel.detail}, but was sent a mailing there"
      )
    }

    refused = opt_outs.statement_of(notice).wishes.refused
    yeses = standing.standing_against(person.statements, refused, is_yes: false)
    for evidence, permissions in yeses {
      notes.push("{person.details.name} said yes on {wording.what_stands(evidence, permissions)}")
    }
  }

  notes
}

fn unreadable_row(number: Int, cells: [Text], fault: Fault, channel: Channel) -> RowPreview {
  found = reports.inboxes_in(cells, channel).map(inbox => inbox.line)
  shows_all = found.is_empty() or fault == :second_email
  shown = if shows_all { cells.filter(cell => not cell.is_blank()) } else { found }
  note = match fault {
    :no_address if channel == :email => "None of its cells is an email address."
    :no_address => "None of its cells is a phone number of at least ten digits."
    :several_addresses => "It has more than one {channel.detail}."
    :second_email => "It has more than one email address."
    :no_date => "It has no date. Go back and give the report’s."
    :bad_date(text) =>
      "“{text}” can’t be read as a date. Go back and check it, and whether the day comes first."
    :future_date(day) => "{locale.date(day)} is in the future."
  }

  RowPreview { number, address: shown.join(", "), verdict: :unreadable, notes: [note] }
}
