import ./helpers { date, details, news_by_email, newsletter, no, yes }
import ./permission { Channel, all_permissions }

const today = date("2026-06-01")

// Ann has agreed to newsletters by email, Bo hasn't, and newsletter 1 is due today.
fn small_book() -> Book {
  var book = Book("Friends of the Wren")
  ann = book.add(details("Ann", "ann@example.org", address: "4 Mill Lane"))
  _ = book.add(details("Bo", "bo@example.org", address: "4 mill lane"))
  book.record(ann, yes("2026-01-01", [news_by_email]), today)
  _ = book.add_draft(newsletter([:email]))
  book
}

fn first_list(book: Book) -> List<Entry> { book.list_for(book.drafts[0], today) }

test "an email address belongs to one supporter" {
  var book = small_book()
  expect book.add(details("Annie", "ANN@example.org")) fails :email_taken("Ann")
  expect book.update(1, details("Bo", "ann@example.org")) fails :email_taken("Ann")
  book.update(0, details("Ann Lee", "ann@example.org"))
  expect book.add(details("Cy")) == 2 and book.add(details("Di")) == 3
}

test "a statement can't be dated tomorrow" {
  var book = small_book()
  expect book.record(1, yes("2026-06-02", [news_by_email]), today) fails :dated_in_future
  book.record(1, yes("2026-06-01", [news_by_email]), today)
}

test "a household moves together, and leaves the neighbours behind" {
  var book = small_book()
  _ = book.add(details("Cy", address: "5 Mill Lane"))
  (some(from), some(to)) =
    (Address.read("4 Mill Lane"), Address.read("The Barn")) else panic("blank")
  book.move_household(from, to)
  expect book.people.map(p => p.details.address?.line else "")
    == ["The Barn", "The Barn", "5 Mill Lane"]
}

test "a sent list stays as it was, and can't be sent again" {
  var book = small_book()
  list = first_list(book)
  book.send(1, list, today)
  book.update(0, details("Ann Lee", "lee@example.org"))
  book.record(0, no("2026-06-01", [news_by_email]), today)
  book.set_closure(1, :died)
  expect book.sent[0].entries == list
  expect book.send(1, list, today) fails :no_such_draft
}

test "a list isn't sent early, out of date or empty" {
  var book = small_book()
  list = first_list(book)
  expect book.send(1, list, date("2026-05-31")) fails :not_due
  book.record(0, no("2026-06-01", [news_by_email]), today)
  expect book.send(1, list, today) fails :list_changed
  expect book.send(1, first_list(book), today) fails :nobody_included
}

test "a book reads back as it was saved, and one with muddled ids isn't read" {
  var book = small_book()
  book.send(1, first_list(book), today)
  saved = json.encode(book)
  expect json.try_decode<Book>(saved) == book
  expect json.try_decode<Book>(saved.replace(`"id":0`, `"id":7`)) is none
}

type Mailbox = Int where 0 <= it <= 5

test "a shared email address is found, wherever it is and however it's spelled" (
  boxes: List<(Mailbox?, Bool)>,
) {
  var book = Book("Friends of the Wren")
  for at, (box, _) in boxes {
    _ = book.add(details("Ann", if box is none { "" } else { "{at}@b.org" }))
  }

  var backup = json.encode(book)
  for at, (box, is_loud) in boxes {
    number = box else continue
    backup = backup.replace("\"{at}@b.org", "\"box{number}@{if is_loud { "B" } else { "b" }}.org")
  }

  given = boxes.filter_map(pair => pair.0)
  expect (json.decode<Book>(backup).shared_email() is none) == (Set.of(given).size == given.size)
}

// Each has the detail as it was, another spelling of it, a different one and none.
const emails: List<Text> = ["ann@example.org", "ANN@Example.org", "lee@example.org", ""]
const phones: List<Text> = ["07700 900123", "+44 7700 900-123", "07700 900124", ""]
const homes: List<Text> = ["4 Mill Lane, AS1 2DW", "4 MILL LANE as12dw", "5 Mill Lane, AS1 2DW", ""]

test "a sent list is out of date exactly when the detail that it used is no longer theirs" {
  channel = each(Channel.all)
  var book = Book("Friends of the Wren")
  ann = book.add(details("Ann", emails[0], phones[0], homes[0]))
  book.record(ann, yes("2026-01-01", all_permissions), today)
  _ = book.add_draft(newsletter([channel]))
  book.send(1, first_list(book), today)

  (email, phone, home) = (each(0..4), each(0..4), each(0..4))
  book.update(ann, details("Ann Lee", emails[email], phones[phone], homes[home]))
  used = match channel {
    :email => email
    :post => home
    :text | :phone => phone
  }

  expect book.since_withdrawn(book.sent[0], today).size == if used >= 2 { 1 } else { 0 }
}
