import ./book { Book }
import ./campaign { Delivery, Outcome }
import ./helpers { date, details, newsletter, notice, said, yes }
import ./permission { all_permissions }
import ./statement { Wishes }
import ./status

const today = date("2026-06-01")
const email_bounce = notice(:bounce, "ANN@b.org", "2026-03-01")
const text_bounce = notice(:bounce, "447700900123", "2026-04-01")

// Ann has every detail, and has agreed to everything since either bounce.
fn book_with(report: [Notice]) -> Book {
  var book = Book("Friends of the Wren")
  ann = book.add(details("Ann", "ann@b.org", "07700 900123", "4 Mill Lane"))
  book.record(ann, yes("2026-05-01", all_permissions), today)
  book.take_report(report, today)
  book
}

fn outcome(book: Book, channels: List<Channel>) -> Outcome {
  book.list_for(newsletter(channels), today)[0].outcome
}

test "a bounce passes someone on to the next channel, and leaves calls and post alone" {
  book = book_with([email_bounce, text_bounce])
  expect book.people[0].statements.size == 1
  expect outcome(book, [:email, :text, :phone]) is :included(Delivery { channel: :phone, .. })
  expect outcome(book, [:text, :post]) is :included(Delivery { channel: :post, .. })
  expect outcome(book, [:text, :email]) == :excluded(:bounced(:text, date("2026-04-01")))
  expect outcome(book_with([email_bounce]), [:email, :text])
    is :included(Delivery { channel: :text, .. })
}

test "the reason has the latest date that isn't cleared" {
  older = Notice { ..email_bounce, on: date("2026-02-01") }
  var book = book_with(each([email_bounce, older], [older, email_bounce]))
  expect outcome(book, [:email]) == :excluded(:bounced(:email, date("2026-03-01")))
  book.clear_notices(:bounce, email_bounce.inbox.key)
  expect outcome(book, [:email]) is :included(_)
  book.take_report([Notice { ..email_bounce, on: date("2026-01-01") }], today)
  expect outcome(book, [:email]) == :excluded(:bounced(:email, date("2026-01-01")))
}

test "a bounce isn't the reason if something else keeps them out too" {
  var book = book_with([email_bounce])
  book.record(0, said("2026-05-01", Wishes { quiet_until: date("2026-07-01") }), today)
  expect outcome(book, [:email]) is :excluded(:paused(_))
  book.record(0, said("2026-05-01", Wishes { refused: all_permissions }), today)
  expect outcome(book, [:email]) is :excluded(:refused(_))
}

test "nobody is counted as reachable where they have bounced" {
  var book = book_with([email_bounce, text_bounce])
  expect status.reach(book, today).keys()
    == all_permissions.filter(permission => permission.channel is :post | :phone)
  book.update(0, details("Ann", "ann@b.org"))
  expect status.reach(book, today).is_empty()
}

test "a sent list warns of a bounce by the channel that it used, until that's cleared" {
  channel = each(Channel.all)
  var book = book_with([])
  list = book.list_for(newsletter([channel]), today)
  book.send(book.add_draft(newsletter([channel])), list, today)
  book.take_report([text_bounce], today)
  expect book.since_withdrawn(book.sent[0], today).size == if channel == :text { 1 } else { 0 }
  expect book.sent[0].entries == list and outcome(book, [channel]) is :excluded(:too_soon(_, _))
  book.clear_notices(:bounce, text_bounce.inbox.key)
  expect book.since_withdrawn(book.sent[0], today).is_empty()
}
