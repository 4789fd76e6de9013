import ./helpers { date, news_by_email, news_by_post }
import ./permission { all_permissions }

const today = date("2026-06-01")

const undated = Terms {
  title: "Fair",
  signed_on: none,
  topics: [:newsletters],
  channels: [:email, :post],
}

const dated = Terms { ..undated, signed_on: date("2026-05-01") }

fn signup(line: Str, terms: Terms = dated) -> Statement {
  read(list_rows.read("Name;Email;Address;Date;Wishes\n{line}").rows[0], terms, today).statement
}

test "a row agrees only to the channels that it gives details for" {
  expect signup("Ann;a@b.org").wishes.granted == [news_by_email]
  expect signup("Ann;a@b.org;4 Mill Lane").wishes.granted == [news_by_email, news_by_post]
  expect signup("Ann") fails Fault.nothing_to_record
}

test "a row's own date comes before the list's, and one with neither is held back" {
  expect signup("Ann;a@b.org;;3/4/2025").on == date("2025-04-03")
  expect signup("Ann;a@b.org;;3/4/2025", Terms { ..dated, date_order: :month_first }).on
    == date("2025-03-04")
  expect signup("Ann;a@b.org").on == date("2026-05-01")
  expect signup("Ann;a@b.org", undated) fails Fault.no_date
  expect signup("Ann;a@b.org;;last year") fails Fault.bad_date("last year")
  expect signup("Ann;a@b.org;;2/6/2026") fails Fault.future_date(_)
  expect signup("Ann;a@b.org;;1/6/2026").on == today
}

test "a row with two dates is held back, since the later may only be when it was typed up" {
  list = list_rows.read("Name,Email,Timestamp,Date signed\nAnn,a@b.org,2026-05-01 10:00,2020-01-01")
  expect read(list.rows[0], dated, today) fails Fault.bad_date(_)
}

test "a row's own words narrow or replace the list's terms" {
  expect signup("Ann;a@b.org;4 Mill Lane;;no post").wishes.granted == [news_by_email]
  expect signup("Ann;a@b.org;4 Mill Lane;;no post").wishes.refused.has(news_by_post)
  expect signup("Ann;a@b.org;4 Mill Lane;;news by post").wishes.granted == [news_by_post]
  expect signup("Ann;a@b.org;;;ask my wife") fails Fault.unclear_wishes("ask my wife")
}

test "where there's a consent column, a blank or an unknown mark in it isn't read" {
  rows = list_rows.read("Name,Email,Consent\nAnn,a@b.org,Yes\nBo,b@b.org,nope\nCy,c@b.org").rows
  expect read(rows[0], dated, today).details.name == "Ann"
  for row in rows[1..] { expect read(row, dated, today) fails Fault.no_consent }
}

test "a pause's date is read in the list's order, and the longer of two pauses stands" {
  american = Terms { ..dated, date_order: :month_first }
  expect signup("Ann;a@b.org;;;nothing until 09/06/2026", american).wishes.quiet_until
    == date("2026-09-06")
  expect signup("Ann;a@b.org;;;nothing until July, pause for 2 weeks").wishes.quiet_until
    == date("2026-07-01")
}

type DaysAhead = Int where 1 <= it <= 500

const paces: List<(Text, Int)> = [
  ("as often as usual", 0), ("monthly", 30), ("quarterly", 91), ("yearly", 365),
]

test "no limit in a row is read as looser than it was written" (
  limits: List<(DaysAhead, u8, Bool)>,
  date_order: DateOrder,
) {
  var clauses = List<Text>(), ends = List<Date>()
  for (days, pace, wants_own) in limits {
    end = date("2026-05-01").plus_days(days) else panic("that's in range")
    start = if date_order == :day_first { "{end.day}/{end.month}" } else { "{end.month}/{end.day}" }
    letter = if wants_own { "my own letter" } else { "a joint letter" }
    clauses.push("nothing until {start}/{end.year}, {paces[pace % paces.size].0}, {letter}")
    ends.push(end)
  }

  wishes = signup("Ann;a@b.org;;;\"{clauses.join(", ")}\"", Terms { ..dated, date_order }).wishes
  expect wishes.quiet_until == ends.max()
  expect wishes.pace?.days == limits.map(limit => paces[limit.1 % paces.size].1).max()
  expect (wishes.envelope == :separate) == limits.any(limit => limit.2)
}

test "a blank consent isn't a yes, though the name's heading is unknown" {
  rows = list_rows.read("Your name,Email,Consent\nAnn,a@b.org,Yes\nBo,b@b.org,").rows
  expect read(rows[rows.size - 1], dated, today) fails _
}

test "only those who ticked the consent column are read, whatever is above or beside it" (
  titles: List<Bool>,
  has_known_heading: Bool,
  ticked: List<Bool>,
) {
  var lines = titles.map(is_blank => Text(if is_blank { ",," } else { "Summer fair,," }))
  lines.push("{if has_known_heading { "Name" } else { "Who are you?" }},Email,Opt in")
  for at, is_ticked in ticked {
    lines.push("Ann,{at}@b.org,{if is_ticked { "Y" } else { "" }}")
  }

  var agreed = List<Text>(), expected = List<Text>()
  for row in list_rows.read(lines.join("\n")).rows {
    _ = read(row, dated, today) catch _ { continue }
    agreed.push(row.email)
  }

  for at, is_ticked in ticked {
    if is_ticked and has_known_heading { expected.push("{at}@b.org") }
  }

  expect agreed == expected
}

test "a no under Consent refuses what was ticked and what its words refuse, and no more" (
  topics: List<Topic>,
  channels: List<Channel>,
  has_email: Bool,
) {
  for mark in ["no", "No", "NO", "n", "N", "false", "FALSE", " False ", "0"] {
    for words in ["", "everything by post", "events by email. No calls", "no calls, ask my wife"] {
      line = "Ann\t{if has_email { "a@b.org" } else { "" }}\t{mark}\t{words}"
      row = list_rows.read("Name\tEmail\tConsent\tWishes\n{line}").rows[0]
      wishes = read(row, Terms { ..dated, topics, channels }, today).statement.wishes
      expect wishes.granted.is_empty()
      for permission in all_permissions {
        is_ticked = (topics.is_empty() or topics.has(permission.topic))
          and (channels.is_empty() or channels.has(permission.channel))
        is_in_words = words.contains("calls") and permission.channel == :phone
        expect wishes.refused.has(permission) == (is_ticked or is_in_words)
      }
    }
  }
}

test "beside a no under Consent, words can set a limit but can't lift one" {
  rows = list_rows.read("""
    Name;Consent;Wishes
    Ann;No;nothing until July, monthly, my own letter
    Ann;No;as often as usual, a joint letter
    """).rows
  refused: List<Permission> = [news_by_email, news_by_post]
  expect read(rows[0], dated, today).statement.wishes
    == Wishes { refused, quiet_until: date("2026-07-01"), pace: :monthly, envelope: :separate }
  expect read(rows[1], dated, today).statement.wishes == Wishes { refused }
}

const noes: List<Text> = [
  "no calls",
  "Stop appeals by post",
  "don't email me",
  "please pause",
  "news by text and no events",
]

const yeses: List<Text> = [
  "emails about newsletters",
  "appeals by post",
  "everything by email",
  "news and events by post",
  "texts or emails about appeals",
]

const asides: List<Text> = ["monthly", "nothing until July", "my own letter", "no texts"]

type Asides = List<u8> where it.size <= 3

fn wishes_in(words: Str) -> Wishes { signup("Ann;a@b.org;4 Mill Lane;;\"{words}\"").wishes }

test "after any no and any commas, a yes changes nothing but to take away the row's other yeses" (
  between: Asides,
  begins_with_yes: Bool,
) {
  for no in noes {
    opening = if begins_with_yes { "Volunteering by post. {no}" } else { no }
    rest = ([opening] + between.map(pick => asides[pick % asides.size])).join(", ")
    for yes in yeses {
      for comma in [", ", ",", ",\n", ", , "] {
        expect wishes_in("{rest}{comma}{yes}") == Wishes { ..wishes_in(rest), granted: [] }
      }
    }
  }
}

test "a yes is read once the refusal has ended, or if it comes first" {
  for gap in [". ", "; ", "! ", "\n", " but ", ", yes to "] {
    expect wishes_in("No appeals{gap}news by email").granted == [news_by_email]
  }

  expect wishes_in("news by email, no appeals").granted == [news_by_email]
  expect wishes_in("nothing until July, news by email").granted == [news_by_email]
}

test "a refusal in a doubtful clause still counts" {
  for (words, refusals) in [
    ("no calls, news by email and no appeals", "no calls, no appeals"),
    ("no calls, news by email only", "no calls, no news by post, no news by text"),
  ] {
    wishes = wishes_in(words)
    expect wishes.granted.is_empty()
    expect Set.of(wishes.refused) == Set.of(wishes_in(refusals).refused)
  }
}

type Digits = List<u8> where it.size <= 12

test "without headings, a number is a phone number, or a date, or else holds its row back" (
  digits: Digits,
  place: u8,
) {
  tail = digits.map(digit => "{digit % 10}").join("")
  for (opening, count, may_be_phone) in [
    ("0", 1, true), ("+44 ", 2, true), ("(0) ", 1, true), ("(+44) ", 2, true),
    ("2", 1, false), ("(7) ", 1, false), ("2026-02-30 ", 8, false), ("20260101", 8, false),
  ] {
    number = "{opening}{tail}".trim()
    var cells: List<Text> = ["Ann", "a@b.org"]
    cells.insert(Int(place) % 3, number)
    if place % 3 == 0 { _ = cells.remove(1) }
    row = list_rows.read(cells.join("\t")).rows[0]
    is_phone = may_be_phone and count + digits.size >= 10
    expect row.phone == if is_phone { number } else { "" }
    if not is_phone { expect read(row, dated, today) fails :extra_cells }
  }

  expect read(list_rows.read("Ann,a@b.org,01.02.2026").rows[0], dated, today).statement.on
    == date("2026-02-01")
}

const opt_out_headings: List<Text> = [
  "Opt out", "OPT-OUT", "Opted out", "Unsubscribe", "Unsubscribed", "Do not contact",
]

test "any yes under any heading for opting out is a No, whatever Consent says" {
  heading = each(opt_out_headings)
  refusal = Wishes { refused: [news_by_email, news_by_post] }
  for mark in ["Yes", "y", " TRUE ", "1", "✓", "✔"] {
    for consent in ["Yes", "No", "", "maybe"] {
      list = list_rows.read("Name,Email,Consent,{heading}\nAnn,a@b.org,{consent},{mark}")
      expect list.ignored_columns.is_empty()
      expect read(list.rows[0], dated, today).statement.wishes == refusal
    }
  }
}

test "each opt-out column has its own answer, and an unknown mark keeps out no plain No" {
  marks: List<Text> = ["", "No", "Yes", "maybe"]
  (consent, one, other) = (each(marks), each(marks), each(marks))
  headings = "Name,Email,Unsubscribed,Consent,Do not contact"
  row = list_rows.read("{headings}\nAnn,a@b.org,{one},{consent},{other}").rows[0]
  if consent == "No" or one == "Yes" or other == "Yes" {
    expect read(row, dated, today).statement.wishes
      == Wishes { refused: [news_by_email, news_by_post] }
  } else if consent != "Yes" {
    expect read(row, dated, today) fails :no_consent
  } else if one == "maybe" or other == "maybe" {
    expect read(row, dated, today) fails :unclear_opt_out
  } else {
    expect read(row, dated, today).statement.wishes == Wishes { granted: [news_by_email] }
  }
}

test "a row that says yes in its own words is granted nothing else, whatever it refuses" (
  topics: List<Topic>,
  channels: List<Channel>,
  wanted: List<Permission>,
  unwanted: List<(Topic?, Channel?)>,
) {
  if wanted.is_empty() { return }
  var sentences = wanted.map(yes => "{yes.topic.name} by {yes.channel.name}"), left = copy wanted
  for (topic, channel) in unwanted {
    what = topic.map(named => "No {named.name}") else "Nothing"
    sentences.push(if channel is some(way) { "{what} by {way.name}" } else { what })
    left.retain(
      yes => yes.topic != (topic else yes.topic) or yes.channel != (channel else yes.channel)
    )
  }

  row = "Ann;a@b.org;4 Mill Lane;;{sentences.join(". ")}"
  expect Set.of(signup(row, Terms { ..dated, topics, channels }).wishes.granted) == Set.of(left)
}

const box_marks: List<Text> = ["", "Yes", "no", "x", "no appeals", "12"]

// A blank in an unknown column may be a box that wasn't ticked.
test "where there are no known headings, a column that's filled in anywhere keeps every row out" (
  picks: List<u8>,
  has_unknown_headings: Bool,
  has_list_below: Bool,
) {
  marks = picks.map(pick => box_marks[pick % box_marks.size])
  var lines = marks.map(mark => "Ann,a@b.org,{mark}")
  if has_unknown_headings {
    lines.insert(0, "Your name,Your email,Send me the newsletter")
  }

  if has_list_below { lines.push("Name,Email\nBo,b@b.org") }

  var agreed = List<Text>()
  for row in list_rows.read(lines.join("\n")).rows {
    found = read(row, dated, today) catch _ { continue }
    agreed.push(found.details.name)
  }

  is_plain = not has_unknown_headings and marks.all(mark => mark.is_empty())
  expect agreed.count(name => name == "Ann") == if is_plain { marks.size } else { 0 }
  expect agreed.has("Bo") == has_list_below
}
