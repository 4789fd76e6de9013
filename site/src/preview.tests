import messages
import ./rules/helpers { date }
import ./sample

with Intl = messages.English {}

const today = date("2027-03-01")

fn lines(text: Str) -> List<Line> {
  terms = Terms {
    title: "",
    signed_on: date("2026-08-01"),
    topics: [:newsletters, :appeals],
    channels: [:email],
  }

  preview(sample.book(today), pasted.read(text).rows, terms, Map(), today).lines
}

test "rows keep their order, whether or not they can be read" {
  found =
    lines("Ivy, ivy@@example.org\nJo, jo@example.org\nDev K, dev@example.org\nJo, jo@example.org")
  expect found.map(line => (line.number, line.verdict, line.position))
    == [(1, :unreadable, none), (2, :added, 0), (3, :undecided, 1), (4, :already_recorded, 2)]
}

test "a row says which of its permissions a newer refusal blocks" {
  [line] = lines("Dev Kapoor, dev@example.org") else { panic("there's one row") }
  expect line.verdict == :refusal_stands
  expect line.notes == [
    "Aug 1, 2026: Yes to newsletters and appeals by email",
    "Said no on Feb 12, 2027 (email), which stands for appeals by email",
  ]
}

test "a row says what happens to its details" {
  found = lines(
    "Name;Email;Address\nWalter Finch;w@example.org;9 Glebe Close, Fenny Cross, FC2 4TU\nRosa Marin;rosa@example.org;The Barn"
  )
  expect found[0].notes[1..] == ["Adds their email address", "Their record stays closed"]
  expect found[1].notes[1..]
    == ["This row’s postal address differs from the book’s, and won’t be used"]
}

test "a row at a supporter's address waits, whatever the order of its columns" (places: [u8; 4]) {
  number = each(4, 6)
  columns = [
    (places[0], "Name", "Thomas Hale"),
    (places[1], "Street", "{number} Mill Lane"),
    (places[2], "Town", "Ashcombe"),
    (places[3], "Postcode", "AS12DW"),
  ].sorted()
  headings = columns.map(column => column.1).join(",")
  [line] = lines(
    "{headings},Email\n{columns.map(column => column.2).join(",")},th@example.org"
  ) else {
    panic("there's one row")
  }

  expect line.doubt?.candidates == if number == 4 { some([0, 1]) } else { none }
}

test "a row that can't be read only takes the yes from its own person's rows, up to its day" {
  found = lines("""
    Name,Email,Address,Date,Consent,Wishes
    Jo Kay,jo@b.org,The Barn,1/2/2027,Nope
    Jo Kay,jo@b.org,The Barn,1/1/2027,Yes,no events
    Jo Kay,jo@b.org,The Barn,1/2/2027,Yes
    Jo Kay,jo@b.org,The Barn,2/2/2027,Yes
    Al Kay,al@b.org,The Barn,1/1/2027,Yes
    Al Kay,al@b.org,The Barn,1/2/2027,
    Al Kay,mistyped,The Barn,1/2/2027,Yes,news by email
    """)

  left_out = "Its yes is left out, since row 1 may be a newer refusal from them."
  expect found[1].notes == ["Jan 1, 2027: No to events", left_out]
  expect found[2].notes == [left_out] and found[2].verdict == :unreadable
  expect found[3].notes == ["Feb 2, 2027: Yes to newsletters and appeals by email"]
  expect found[4].notes == ["Jan 1, 2027: Yes to newsletters and appeals by email"]
}

test "a No is recorded though its words are unclear, and those stop an older yes" {
  found = lines("""
    Name,Email,Date,Consent,Wishes
    Jo Kay,jo@b.org,1/1/2027,Yes,events by email
    Jo Kay,jo@b.org,1/2/2027,No,unsubscribe
    """)

  expect found.map(line => line.verdict) == [:unreadable, :added]
  expect found[1].notes == [
    "Feb 1, 2027: No to newsletters and appeals by email",
    "“unsubscribe” is doubtful, so this row gives no yes. Record what they meant by hand.",
  ]
}

test "a No is matched like any other row, so it isn't a housemate's" {
  found = lines("""
    Name,Email,Phone,Consent
    Jo Kay,jo@b.org,01632 960999,Yes
    Al Kay,,01632 960999,No
    Margaret Hale,,,No
    """)

  expect found.map(line => line.verdict) == [:added, :added, :undecided]
  expect found[0].notes == ["Aug 1, 2026: Yes to newsletters and appeals by email"]
}

test "a yes that's settled as the author of doubtful words is left out, and can be settled again" {
  terms = Terms { title: "", signed_on: none, topics: [:newsletters], channels: [:post] }
  rows = pasted.read("""
    Name;Address;Date;Wishes
    T. Hale;4 Mill Lane, Ashcombe, AS1 2DW;1/2/2027;
    Tom Hale;4 Mill Lane, Ashcombe, AS1 2DW;1/2/2027;no calls, letters about news
    T. Hale;4 Mill Lane, Ashcombe, AS1 2DW;2/2/2027;events by post
    """).rows
  choices = Map.of([0, 2], position => (position, Choice.same_as(1)))
  found = preview(sample.book(today), rows, terms, choices, today)
  expect found.lines.map(line => line.verdict) == [:unreadable, :recorded, :recorded]
  expect found.lines[0].position == 0 and found.lines[0].doubt?.candidates == some([0, 1])
  expect found.after.people[1].statements[2..].map(said => wording.wishes(said))
    == [["No to everything by phone"], ["Yes to events by post"]]
}
