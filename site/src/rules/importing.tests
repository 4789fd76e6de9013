import ./helpers { newsletter, date, details, news_by_email, news_by_post, no, said, yes }
import ./permission { Permission }
import ./standing
import ./statement { Wishes }

const today = date("2026-06-01")

// Ann refused newsletters by email on 1 March, and Bo lives with her.
fn small_book() -> Book {
  var book = Book("Friends of the Wren")
  ann = book.add(details("Ann Lee", "ann@example.org", address: "4 Mill Lane"))
  _ = book.add(details("Bo Lee", phone: "07700 900123", address: "4 Mill Lane"))
  book.record(ann, no("2026-03-01", [news_by_email]), today)
  book
}

fn signup(who: Details, on: Str = "2026-01-01") -> Signup {
  Signup { details: who, statement: yes(on, [news_by_email, news_by_post]) }
}

fn effects(edit book: Book, signups: [Signup], choice: Choice? = none) -> List<Effect> {
  var choices = Map<Int, Choice>()
  if choice is some(made) { choices[0] = made }
  run(edit book, signups, choices, today).map(step => step.effect)
}

fn ann_allows(book: Book, permission: Permission) -> Bool {
  standing.standing(book.people[0].statements, permission) is :granted(_)
}

test "only a yes from after the refusal lifts it" {
  on = each("2026-02-28", "2026-03-01", "2026-03-02")
  var book = small_book()
  expect effects(edit book, [signup(details("ANN LEE", "Ann@example.org"), on)]) == [:recorded(0)]
  expect ann_allows(book, news_by_email) == (on == "2026-03-02")
  expect ann_allows(book, news_by_post)
}

test "a name and one detail is a match, which fills in blanks and replaces nothing" {
  var book = small_book()
  bo = details("Bo Lee", "bo@example.org", "+44 7700 900123", "The Barn")
  expect effects(edit book, [signup(bo)]) == [:recorded(1)]
  expect book.people[1].details
    == details("Bo Lee", "bo@example.org", "07700 900123", "4 Mill Lane")
}

test "any other likeness is held back until the officer chooses" {
  for who in [
    details("Ann Lee", "other@example.org"),
    details("Annie", "ann@example.org"),
    details("A. Lee", address: "4 mill lane"),
    details("Bo Lee", "ann@example.org", "07700 900123"),
  ] {
    var book = small_book()
    expect effects(edit book, [signup(who)]) == [:held_back] and book == small_book()
    expect effects(edit book, [signup(who)], :same_as(7)) == [:held_back]
    expect effects(edit book, [signup(who)], :same_as(0)) == [:recorded(0)]
    expect not ann_allows(book, news_by_email)
  }
}

test "a row with only a supporter's phone number in common is held back too" {
  var book = small_book()
  expect effects(edit book, [signup(details("Robert", phone: "+44 7700 900123"))]) == [:held_back]
}

test "a namesake can be added, but not with someone else's email address" {
  var book = small_book()
  expect effects(edit book, [signup(details("Annie", "ann@example.org"))], :someone_new)
    == [:held_back]
  expect effects(edit book, [signup(details("Bo Lee", "ann@example.org"))], :same_as(1))
    == [:recorded(1)]
  expect book.people[1].details.email is none
  expect effects(edit book, [signup(details("Ann Lee", "al@example.org"))], :someone_new)
    == [:added(2)]
}

test "a repeated row or a repeated list adds nothing, and a couple on one list are both added" {
  var book = small_book()
  (cy, di) = (details("Cy", address: "The Barn"), details("Di", address: "The Barn"))
  list = [signup(cy), signup(di), signup(cy)]
  expect effects(edit book, list) == [:added(2), :added(3), :already_recorded(2)]
  book.set_struck_out(2, 0, true)
  before = copy book
  expect effects(edit book, list)
    == [:already_recorded(2), :already_recorded(3), :already_recorded(2)]
  expect book == before
}

test "only a row from a later day shortens a pause, quickens a pace or shares a letter" {
  on = each("2026-02-28", "2026-03-01", "2026-03-02")
  var book = small_book()
  strict = Wishes { quiet_until: date("2026-12-01"), pace: :yearly, envelope: :separate }
  loose = Wishes { quiet_until: date("2026-04-01"), pace: :usual, envelope: :shared }
  book.record(0, said("2026-03-01", strict), today)
  book.set_closure(0, :left)
  row = Signup { details: details("Ann Lee", "ann@example.org"), statement: said(on, loose) }
  expect effects(edit book, [row]) == [:recorded(0)]

  all = book.people[0].statements
  stands = Wishes {
    quiet_until: standing.quiet_until(all),
    pace: standing.pace(all),
    envelope: standing.envelope(all),
  }

  expect stands == if on == "2026-03-02" { loose } else { strict }
  expect book.people[0].closure == :left
}

test "a newcomer's refusal outranks their older yes, whichever row comes first" {
  cy = details("Cy", "cy@example.org")
  rows: List<Signup> = [
    Signup { details: cy, statement: no("2026-03-01", [news_by_email]) },
    signup(cy, "2026-03-01"),
  ]
  var book = small_book()
  expect effects(edit book, each(rows, rows.reversed())) == [:added(2), :recorded(2)]
  expect standing.standing(book.people[2].statements, news_by_email) is :refused(_)
  expect standing.standing(book.people[2].statements, news_by_post) is :granted(_)
}

type Few = Int where 0 <= it <= 2

test "no list of older sign-ups gets an email to Ann's address" (
  rows: List<(Few, Few, Few, Choice?)>,
) {
  names = ["Ann Lee", "Bo Lee", "Cy"]
  emails = ["ann@example.org", "cy@example.org", ""]
  addresses = ["4 Mill Lane", "The Barn", ""]
  var book = small_book(), choices = Map<Int, Choice>()
  for at, row in rows {
    if row.3 is some(choice) { choices[at] = choice }
  }

  list = rows.map(row => signup(details(names[row.0], emails[row.1], address: addresses[row.2])))
  _ = run(edit book, list, choices, today)
  for entry in book.list_for(newsletter([:email]), today) {
    expect not (entry.outcome is :included(delivery) and delivery.to == "ann@example.org")
  }
}
