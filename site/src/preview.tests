import messages
import ./rules/helpers { date, notice }
import ./rules/statement { Statement }
import ./sample { dev, edith, margaret, tom }

with Intl = messages.English {}

const today = date("2027-03-01")

fn previews(text: Str) -> List<RowPreview> {
  terms = Terms {
    title: "",
    signed_on: date("2026-08-01"),
    topics: [:newsletters, :appeals],
    channels: [:email],
  }

  preview(sample.book(today), list_rows.read(text).rows, terms, Map(), today).rows
}

test "rows keep their order, whether or not they can be read" {
  found = previews(
    "Ivy, ivy@@example.org\nJo, jo@example.org\nDev K, dev@example.org\nJo, jo@example.org"
  )
  expect found.map(row => (row.number, row.verdict, row.position))
    == [(1, :unreadable, none), (2, :added, 0), (3, :undecided, 1), (4, :already_recorded, 2)]
}

test "a row says which of its permissions a newer refusal blocks" {
  [row] = previews("Dev Kapoor, dev@example.org") else { panic("there's one row") }
  expect row.verdict == :refusal_stands
  expect row.notes == [
    "Aug 1, 2026: Yes to newsletters and appeals by email",
    "Said no on Feb 12, 2027 (email), which stands for appeals by email",
  ]
}

test "a row says what happens to its details" {
  found = previews(
    "Name;Email;Address\nWalter Finch;w@example.org;9 Glebe Close, Fenny Cross, FC2 4TU\nRosa Marin;rosa@example.org;The Barn"
  )
  expect found[0].notes[1..] == ["Adds their email address", "Their record stays closed"]
  expect found[1].notes[1..]
    == ["This row’s postal address differs from the book’s, and won’t be used"]
}

test "a row at a supporter's address waits, whatever the order of its columns" (places: [u8; 4]) {
  number = each(4, 6)
  columns = [
    (places[0], "Name", "Thomas Hale"),
    (places[1], "Street", "{number} Mill Lane"),
    (places[2], "Town", "Ashcombe"),
    (places[3], "Postcode", "AS12DW"),
  ].sorted()
  headings = columns.map(column => column.1).join(",")
  [row] = previews(
    "{headings},Email\n{columns.map(column => column.2).join(",")},th@example.org"
  ) else {
    panic("there's one row")
  }

  expect row.doubt?.candidates == if number == 4 { some([margaret, tom]) } else { none }
}

test "a row that can't be read only takes the yes from its own person's rows, up to its day" {
  found = previews("""
    Name,Email,Address,Date,Consent,Wishes
    Jo Kay,jo@b.org,The Barn,1/2/2027,Nope
    Jo Kay,jo@b.org,The Barn,1/1/2027,Yes,no events
    Jo Kay,jo@b.org,The Barn,1/2/2027,Yes
    Jo Kay,jo@b.org,The Barn,2/2/2027,Yes
    Al Kay,al@b.org,The Barn,1/1/2027,Yes
    Al Kay,al@b.org,The Barn,1/2/2027,
    Al Kay,mistyped,The Barn,1/2/2027,Yes,news by email
    """)

  left_out = "Its yes is left out, since row 1 may be a newer refusal from them."
  expect found[1].notes == ["Jan 1, 2027: No to events", left_out]
  expect found[2].notes == [left_out] and found[2].verdict == :unreadable
  expect found[3].notes == ["Feb 2, 2027: Yes to newsletters and appeals by email"]
  expect found[4].notes == ["Jan 1, 2027: Yes to newsletters and appeals by email"]
}

test "a No is recorded though its words are unclear, and those stop an older yes" {
  found = previews("""
    Name,Email,Date,Consent,Wishes
    Jo Kay,jo@b.org,1/1/2027,Yes,events by email
    Jo Kay,jo@b.org,1/2/2027,No,unsubscribe
    """)

  expect found.map(row => row.verdict) == [:unreadable, :added]
  expect found[1].notes == [
    "Feb 1, 2027: No to newsletters and appeals by email",
    "“unsubscribe” is doubtful, so this row gives no yes. Record what they meant by hand.",
  ]
}

test "a No is matched like any other row, so it isn't a housemate's" {
  found = previews("""
    Name,Email,Phone,Consent
    Jo Kay,jo@b.org,01632 960999,Yes
    Al Kay,,01632 960999,No
    Margaret Hale,,,No
    """)

  expect found.map(row => row.verdict) == [:added, :added, :undecided]
  expect found[0].notes == ["Aug 1, 2026: Yes to newsletters and appeals by email"]
}

test "a yes that's settled as the author of doubtful words is left out, and can be settled again" {
  terms = Terms { title: "", signed_on: none, topics: [:newsletters], channels: [:post] }
  rows = list_rows.read("""
    Name;Address;Date;Wishes
    T. Hale;4 Mill Lane, Ashcombe, AS1 2DW;1/2/2027;
    Tom Hale;4 Mill Lane, Ashcombe, AS1 2DW;1/2/2027;no calls, letters about news
    T. Hale;4 Mill Lane, Ashcombe, AS1 2DW;2/2/2027;events by post
    """).rows
  choices = Map.of([0, 2], position => (position, Choice.same_as(tom)))
  found = preview(sample.book(today), rows, terms, choices, today)
  expect found.rows.map(row => row.verdict) == [:unreadable, :recorded, :recorded]
  expect found.rows[0].position == 0 and found.rows[0].doubt?.candidates == some([margaret, tom])
  expect found.after.people[tom].statements[2..].map(said => wording.wishes(said))
    == [["No to everything by phone"], ["Yes to events by post"]]
}

// Edith Okafor has the first of these numbers, and nobody has the next two.
const phone_cells: List<Text> = ["+44 1632 960103", "01632 960200", "07700 900200", "n/a", ""]

test "whatever is under Phone and Mobile, the better is kept and both are matched" {
  (phone, mobile) = (each(0..phone_cells.size), each(0..phone_cells.size))
  kept: Text = if mobile < 3 { phone_cells[mobile] } else { phone_cells[phone] }
  is_ediths = phone == 0 or mobile == 0
  for name in ["Edie Okafor", "Edith Okafor"] {
    for (headings, cells) in [
      ("Phone,Mobile", "{phone_cells[phone]},{phone_cells[mobile]}"),
      ("Mobile,Tel", "{phone_cells[mobile]},{phone_cells[phone]}"),
    ] {
      [row] = previews("Name,Email,{headings}\n{name},e@b.org,{cells}") else { panic("one row") }
      if min(phone, mobile) == 3 {
        expect row.notes == ["That isn’t a phone number."]
        continue
      }

      expect row.details == if kept.is_empty() { "e@b.org" } else { "e@b.org · {kept}" }
      expect row.verdict == match (name == "Edith Okafor", is_ediths) {
        (true, true) => :recorded
        (false, false) => :added
        else => :undecided
      }

      // A number that the book holds for them is kept, whichever column it's in.
      is_dropped =
        max(phone, mobile) < 3 and phone != mobile and not (phone == 0 and row.verdict == :recorded)
      expect row.notes.filter(note => note.contains("isn’t kept"))
        == if is_dropped { ["The other number, {phone_cells[phone]}, isn’t kept"] } else { [] }
    }
  }
}

test "a supporter's number is noticed even in a cell that isn't just a number" {
  found = previews("""
    Name,Email,Phone,Telephone,Mobile
    Edie Okafor,edie@b.org,01632 960103 (home),,07700 900200
    Edie Fox,fox@b.org,01632 960103,01632 960201,07700 900201
    """)

  expect found.map(row => row.doubt?.candidates) == [some([edith]), some([edith])]
}

test "a row that can't be read stops an older yes that has either of its numbers" {
  numbers: List<Text> = ["01632 960999,07700 900001", "01632 960002,+44 1632 960999"]
  found = previews("""
    Name,Email,Phone,Mobile,Consent
    Jo Kay,jo@b.org,{each(numbers)},Yes
    Me,,{each("01632 960999,07700 900003", "01632 960004,01632 960999")},Nope
    """)

  expect found[0].notes == ["Its yes is left out, since row 2 may be a newer refusal from them."]
}

type Copies = List<Bool> where it.size <= 3

// The same statement may also have been recorded by hand, so the book can hold several.
test "a row is said to be struck out exactly when each statement that it repeats is" (
  struck: Copies,
  is_refusal: Bool,
) {
  terms = Terms { title: "", signed_on: today, topics: [:events], channels: [:email] }
  consent = if is_refusal { "No" } else { "Yes" }
  rows = list_rows.read("Name,Email,Consent\nDev Kapoor,dev@example.org,{consent}").rows
  said = signups.read(rows[0], terms, today).statement
  var book = sample.book(today)
  book.set_struck_out(dev, 0, true)
  for is_struck_out in struck { book.record(dev, Statement { ..said, is_struck_out }, today) }
  found = preview(book, rows, terms, Map(), today)
  expect (found.after == book) == not struck.is_empty()
  expect found.rows[0].notes.any(note => note.contains("struck out"))
    == (not struck.is_empty() and not struck.has(false))
}

test "an opt-out that can't be recorded stops an older yes, and a no there doesn't" {
  (email, mark) = each(("jo@b.org", "maybe"), ("mistyped", "Yes"), ("mistyped", "No"))
  found =
    previews("Name,Email,Date,Opt out\nJo Kay,jo@b.org,1/1/2027,\nJo Kay,{email},1/2/2027,{mark}")
  expect found.map(row => row.verdict)
    == [if mark == "No" { :added } else { :unreadable }, :unreadable]
}

test "a row says which opt-outs come with its details, even by a channel that it doesn't mention" {
  var book = sample.book(today)
  reported: List<Text> = ["447700900999", "other@b.org", "dev@example.org"]
  book.take_report(reported.map(address => notice(:opt_out, address, "2027-02-01")), today)
  terms = Terms { title: "", signed_on: today, topics: [:events], channels: [:email] }
  rows = list_rows.read("""
    Name,Email,Phone,Date
    Dev Kapoor,dev@example.org,,1/3/2027
    Dev Kapoor,dev@example.org,07700 900999,28/2/2027
    Owen Pritchard,other@b.org,07700 900104
    """).rows
  expect preview(book, rows, terms, Map(), today).rows
      .map(row => row.notes.filter(note => note.contains("opt-out")))
    == [[], ["Gets the opt-out of Feb 1, 2027 for 447700900999, a no to everything by text"], []]
}
