// The made-up charity that a first visit shows. Its history is dated back from today, and is played
// through the real rules.
import time { Date }
import ./rules/book { Book }
import ./rules/campaign { Campaign }
import ./rules/permission { Channel, Topic }
import ./rules/person { Details }
import ./rules/plain_words
import ./rules/signups { Terms }
import ./rules/statement { Source, Statement }

// Each line has a name, an email address, a phone number, an address and some groups.
const people = """
  Margaret Hale  | m.hale@example.org |              | 4 Mill Lane, Ashcombe, AS1 2DW       | Members, Donors
  Tom Hale       |                    | 07700 900101 | 4 Mill Lane, Ashcombe, AS1 2DW       | Members
  Priya Nair     | priya@example.org  | 07700 900102 | 18 Orchard Row, Wrenbury, WR4 7QT    | Members, Volunteers
  Arun Nair      | arun@example.org   |              | 18 Orchard Row, Wrenbury, WR4 7QT    | Donors
  Edith Okafor   |                    | 01632 960103 | The Old Forge, Fenny Cross, FC2 9LB  | Members, Donors
  Samuel Okafor  |                    |              | The Old Forge, Fenny Cross, FC2 9LB  | Members, Donors
  Grace Okafor   | grace@example.org  |              | The Old Forge, Fenny Cross, FC2 9LB  | Members
  Owen Pritchard | owen@example.org   | 07700 900104 | 7 Weir Cottages, Ashcombe, AS1 5HN   | Volunteers
  Hannah Weiss   |                    |              | 7 Weir Cottages, Ashcombe, AS1 5HN   | Members
  Jamal Carter   |                    | 07700 900105 | 7 Weir Cottages, Ashcombe, AS1 5HN   | Donors
  Rosa Marín     | rosa@example.org   |              | 22 Kiln Street, Wrenbury, WR4 1AE    | Donors
  Iain MacLeod   |                    | 01632 960106 | 3 Church Walk, Little Hythe, LH6 3RP | Members, Donors
  Morag MacLeod  |                    |              | 3 Church Walk, Little Hythe, LH6 3RP | Members
  Chloe Bennett  | chloe@example.org  | 07700 900107 |                                      | Volunteers
  Dev Kapoor     | dev@example.org    |              |                                      | Donors
  Alice Thornton | alice@example.org  |              | 51 Heron Way, Wrenbury, WR4 8JS      | Members
  Walter Finch   |                    |              | 9 Glebe Close, Fenny Cross, FC2 4TU  | Members, Donors
  Joan Finch     |                    | 01632 960108 | 9 Glebe Close, Fenny Cross, FC2 4TU  | Members, Donors
  Mei Lin Chan   | meilin@example.org | 07700 900109 |                                      | Members, Volunteers
  Peter Novak    | novak@example.org  |              | 30 Station Road, Ashcombe, AS1 9EE   | Donors
  Fatima Rahman  | fatima@example.org |              | 12 Alder Court, Wrenbury, WR4 2GX    | Members
  George Ellery  |                    | 01632 960110 |                                      | Members
  Niamh Doyle    | niamh@example.org  | 07700 900111 |                                      | Volunteers
  Ben Sutherland | ben@example.org    |              |                                      |
  Lucy Abara     | lucy@example.org   |              | 6 Ferry Lane, Little Hythe, LH6 1AW  | Members, Donors
  Kofi Mensah    | kofi@example.org   | 07700 900112 |                                      | Donors
  """

// Each line has how many days ago someone spoke, who they were, and how and what they said.
const statements = """
  640 | Margaret Hale  | letter       | Everything by post
  640 | Tom Hale       | letter       | Newsletters and appeals by post
  610 | Edith Okafor   | phone_call   | Everything by post, call me about events
  610 | Samuel Okafor  | phone_call   | Newsletters and appeals by post
  580 | Walter Finch   | letter       | Newsletters and appeals by post
  580 | Joan Finch     | letter       | Everything by post, no calls
  520 | Iain MacLeod   | in_person    | Newsletters and appeals by post
  520 | Morag MacLeod  | in_person    | Newsletters and events by post
  470 | Priya Nair     | web_form     | Everything by email, volunteering by text
  470 | Arun Nair      | web_form     | Newsletters and appeals by email or post
  410 | Rosa Marín     | web_form     | Everything by email or post
  400 | Peter Novak    | sign_up_list | Newsletters and appeals by email
  400 | Dev Kapoor     | sign_up_list | Newsletters and appeals by email
  400 | Alice Thornton | sign_up_list | Everything by email
  330 | Owen Pritchard | in_person    | Volunteering and events by text or email
  330 | Hannah Weiss   | letter       | Newsletters by post, a letter of my own
  300 | Jamal Carter   | phone_call   | Newsletters and appeals by post
  290 | Grace Okafor   | web_form     | Newsletters and events by post, no appeals
  260 | Mei Lin Chan   | web_form     | Everything by email, events by text
  240 | George Ellery  | in_person    | Newsletters by post, call me about events
  210 | Fatima Rahman  | email        | Newsletters and events by email, no post
  180 | Lucy Abara     | web_form     | Everything by email, no more than once a quarter
  150 | Chloe Bennett  | sign_up_list | Newsletters and volunteering by email, events by text
  150 | Niamh Doyle    | sign_up_list | Volunteering and events by text
  120 | Kofi Mensah    | phone_call   | Newsletters by text, appeals by email
  95  | Peter Novak    | email        | Please do not contact me
  41  | Tom Hale       | phone_call   | No newsletters, appeals by post
  26  | Ben Sutherland | web_form     | Newsletters and events by email
  17  | Dev Kapoor     | email        | No more appeals please
  9   | Rosa Marín     | letter       | Nothing for three months
  3   | Alice Thornton | phone_call   | Newsletters by email, no appeals, nothing until spring
  """

// Those in the past have been sent.
table Plan | days_ago: Int | title: Str               | topic: Topic  | channels: [Channel]    | groups: [Str] {
  meadows  | 130           | "Save the water meadows" | :appeals      | [:post, :email]        | []
  issue_41 | 62            | "The Wren, issue 41"     | :newsletters  | [:email, :post]        | []
  hedges   | 6             | "Hedge-laying day"       | :volunteering | [:text, :email]        | ["Volunteers"]
  issue_42 | 0             | "The Wren, issue 42"     | :newsletters  | [:email, :post]        | []
  owls     | -21           | "Barn owl appeal"        | :appeals      | [:post, :email]        | ["Members", "Donors"]
  chorus   | -40           | "Dawn chorus walk"       | :events       | [:text, :email, :post] | []
}

pub fn book(today: Date) -> Book {
  play_history(today) catch _ { panic("the sample breaks a rule") }
}

// An old list that has turned up in a drawer, with one of each kind of row.
pub fn sign_up_list(today: Date) -> (Text, Terms) {
  rows = """
    Name, Email, Address, Wishes
    Ivy Sandhu, ivy@example.org, ,
    Peter Novak, novak@example.org, ,
    Kofi Mensah, kofi@example.org, ,
    Dev Kapoor, dev@example.org, ,
    T. Hale, , 4 Mill Lane Ashcombe AS1 2DW,
    Noah Adeyemi, noah@example.org, , no appeals
    Carys Bell, carys.example.org, ,
    """

  terms = Terms {
    title: "County show",
    signed_on: days_before(today, 200),
    topics: [:newsletters, :appeals],
    channels: [:email, :post],
  }

  (rows, terms)
}

fn play_history(today: Date) -> Book {
  var book = Book("Wren Valley Wildlife Trust")
  for cells in people.lines().map(cells_of) {
    groups = cells[4].split_text(", ").map(group => Text(group)).filter(group => group != "")
    _ = book.add(Details { ..Details.read(cells[0], cells[1], cells[2], cells[3]), groups })
  }

  // Each campaign is sent knowing only what had been said by then.
  var untold = statements.lines().map(cells_of).reversed()
  for plan in Plan.all {
    while untold.last() is some(cells) and age_of(cells) >= plan.days_ago {
      record(edit book, cells, today)
      untold.pop()
    }

    if plan == :issue_41 { book.set_closure(id_of(book, "Walter Finch"), :died) }
    carry_out(edit book, plan, days_before(today, plan.days_ago))
  }

  book
}

fn record(edit book: Book, cells: [Text], today: Date) {
  on = days_before(today, age_of(cells))
  source = Source.from_name(cells[2]) else panic("that isn't a source")
  reading = plain_words.read(cells[3], on)
  if not reading.unclear.is_empty() { panic("the sample says something unclear") }
  statement = Statement { on, source, words: cells[3], wishes: reading.wishes }
  book.record(id_of(book, cells[1]), statement, today)
}

fn carry_out(edit book: Book, plan: Plan, day: Date) {
  campaign = Campaign {
    id: 0,
    name: plan.title,
    topic: plan.topic,
    channels: plan.channels,
    groups: plan.groups.map(group => Text(group)),
    planned_for: day,
  }

  id = book.add_draft(campaign)
  if plan.days_ago > 0 { book.send(id, book.list_for(campaign, day), day) }
}

fn cells_of(line: Str) -> List<Text> { line.split('|').map(cell => Text(cell.trim())) }

fn age_of(cells: [Text]) -> Int { cells[0].to_int() else panic("that isn't a number") }

fn id_of(book: Book, name: Str) -> Int {
  book.people.find_where(person => person.details.name == name) else panic("nobody has that name")
}

fn days_before(day: Date, days: Int) -> Date {
  day.plus_days(-days) else panic("the clock is far out of range")
}

test "the sample plays through on any day of the year" {
  for days in 0..366 {
    sample = book(days_before(Date.of(2028, 12, 31) else panic("that's a date"), days))
    expect (sample.people.size, sample.sent.size, sample.drafts.size) == (26, 3, 3)
    expect sample.people.sum(person => person.statements.size) == 31
  }
}
