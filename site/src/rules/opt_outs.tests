import json
import ./book { Book }
import ./helpers { date, details, newsletter, notice, yes }
import ./permission { Channel, all_permissions }

const today = date("2026-06-01")
const ann_opts_out = notice(:opt_out, "ANN@b.org", "2026-03-01")

// Ann and Bo share a number, and have agreed to everything.
fn small_book() -> Book {
  var book = Book("Friends of the Wren")
  for (name, email) in [("Ann", "ann@b.org"), ("Bo", "bo@b.org")] {
    id = book.add(details(name, email, "07700 900123"))
    book.record(id, yes("2026-01-01", all_permissions), today)
  }

  book
}

fn counts(book: Book) -> List<Int> {
  book.people.map(person => person.statements.count(said => said.source == :mailers_report))
}

test "an opt-out is a no to every topic by its channel, for everyone who has the address" {
  var book = small_book()
  book.take_report([notice(:opt_out, "+44 7700 900123", "2026-03-01")], today)
  for person in book.people {
    [_, said] = person.statements else { panic("they gain one") }
    expect said.on == date("2026-03-01") and said.source == :mailers_report
    expect said.wishes
      == Wishes { refused: all_permissions.filter(asked => asked.channel == :text) }
  }
}

test "it follows a mailing that reached the address, but only by its own channel" {
  channel = each(Channel.all.filter(channel => channel != :post))
  var book = small_book()
  book.set_closure(1, :left)
  book.send(
    book.add_draft(newsletter([channel])),
    book.list_for(newsletter([channel]), today),
    today,
  )
  for (id, name) in [(0, "Ann"), (1, "Bo")] { book.update(id, details(name)) }
  book.take_report([notice(:opt_out, "447700900123", "2026-03-01")], today)
  expect counts(book) == [if channel == :text { 1 } else { 0 }, 0]
}

test "whoever is given the address later gets it once, and keeps it" {
  var book = small_book()
  book.take_report([ann_opts_out], today)
  book.set_struck_out(0, 1, each(false, true))
  book.update(0, details("Ann"))
  book.update(1, details("Bo", "ann@b.org"))
  book.update(1, details("Bo"))
  book.update(0, details("Ann", "ann@b.org"))
  book.update(0, details("Ann"))
  _ = book.add(details("Cy", "ann@b.org"))
  expect counts(book) == [1, 1, 1] and book.people[2].statements[0].on == date("2026-03-01")
}

test "striking out one address's opt-out doesn't stop another's from the same day" {
  var book = small_book()
  book.take_report([ann_opts_out, notice(:opt_out, "lee@b.org", "2026-03-01")], today)
  book.set_struck_out(0, 1, true)
  book.update(0, details("Ann", "lee@b.org"))
  expect book.people[0].statements[1..].map(said => (said.reference, said.is_struck_out))
    == [("ann@b.org", true), ("lee@b.org", false)]
}

test "a cleared opt-out goes to nobody new, and isn't brought back by its report" {
  var book = small_book()
  bounce = Notice { ..ann_opts_out, kind: :bounce }
  book.take_report([ann_opts_out, ann_opts_out, bounce], today)
  book.clear_notices(:opt_out, ann_opts_out.inbox.key)
  expect book.notices == [Notice { ..ann_opts_out, is_cleared: true }, bounce]
  book.update(0, details("Ann"))
  book.update(1, details("Bo", "ann@b.org"))
  before = copy book
  book.take_report([ann_opts_out], today)
  expect book == before and counts(book) == [1, 0]
}

test "a report with a row from tomorrow changes nothing" {
  var book = small_book()
  expect book.take_report(
    [ann_opts_out, notice(:bounce, "bo@b.org", "2026-06-02")],
    today,
  ) fails :dated_in_future
  expect book == small_book()
}

test "what was reported reads back as it was saved" {
  var book = small_book()
  book.take_report([ann_opts_out, notice(:bounce, "(07700) 900-123", "2026-03-01")], today)
  book.clear_notices(:opt_out, ann_opts_out.inbox.key)
  expect json.try_decode<Book>(json.encode(book)) == book
}
