import ./helpers { date }

const today = date("2027-03-01")
const undated = Terms { kind: :opt_out, channel: :email, dated: none }
const dated = Terms { ..undated, dated: date("2027-02-25") }
const texts = Terms { ..dated, channel: :text }

fn row(line: Str, terms: Terms = dated) -> Text {
  notice = read_row(read("Headings\n{line}", terms.channel).rows[0], terms, today)
  "{notice.inbox.line} {notice.on}"
}

test "only a first line that has no address is headings" {
  report = read("\n,\nEmail,When\na@b.org\n\nnobody\n", :email)
  expect report.headings == ["Email", "When"] and report.rows == [["a@b.org"], ["nobody"]]
  for first in ["a@b.org", "\u{feff}a@b.org", "\u{feff}\"a@b.org\",x", "a@b.org,c@b.org"] {
    expect read("{first}\r\nd@b.org", :email).rows.size == 2
  }

  expect read("a@b.org\n07700 900123", :text).rows == [["a@b.org"], ["07700 900123"]]
  expect read("", :email) == Report { headings: [], rows: [] }
}

test "a row needs exactly one address, in any cell, though it may be there twice" {
  expect row("Ann, 07700 900123, ANN@b.org") == "ann@b.org 2027-02-25"
  with_message = "ann@b.org,Ann@B.org,550 no reply from mx@b.org"
  expect row(with_message, Terms { ..dated, kind: :bounce }) == "ann@b.org 2027-02-25"
  expect row(with_message) fails :second_email
  expect row("ann@b.org,@ann said so @ 9.30,ann@home") == "ann@b.org 2027-02-25"
  expect row("07700 900123,ann@b.org,or josé@b.org", texts) fails :second_email
  expect row("ann.b.org,07700 900123") fails :no_address
  expect row("ann@b.org,bo@b.org") fails :several_addresses

  expect row("ann@b.org;123456789;+44 7700 900123;07700900123", texts)
    == "+44 7700 900123 2027-02-25"
  expect row("ann@b.org,770 900123,2027-02-20 09:14:02", texts) fails :no_address
  expect row("07700 900123,07700 900124", texts) fails :several_addresses
}

test "a report with no headings is split where that finds its addresses" {
  for text in [
    "a@b.org,smtp; 550; full\nc@b.org,smtp; 550",
    "a@b.org;Full, try later, again\nc@b.org;Gone, sorry",
    "a@b.org\nc@b.org;2027-02-20",
    "a@b.org\tFull, sorry; bye\nc@b.org",
  ] {
    expect read(text, :email).rows.map(cells => cells[0]) == ["a@b.org", "c@b.org"]
  }
}

test "a row has its own date or else the report's, and never one in the future" {
  expect row("a@b.org,1/2/2027") == "a@b.org 2027-02-01"
  expect row("a@b.org, 1/2/2027 09:30 ", Terms { ..dated, date_order: :month_first })
    == "a@b.org 2027-01-02"
  expect row("a@b.org,last week") == "a@b.org 2027-02-25"
  expect row("0412 001 012", texts) == "0412 001 012 2027-02-25"
  expect row("a@b.org,last week", undated) fails :no_date
  expect row("a@b.org,1 March 2027", undated) == "a@b.org 2027-03-01"
  expect row("a@b.org,1/1/2027,2/3/2027") fails :future_date(_)

  tomorrow = Terms { ..dated, dated: date("2027-03-02") }
  expect row("a@b.org", tomorrow) fails :future_date(_)
  expect row("a@b.org,1/1/2027", tomorrow) == "a@b.org 2027-01-01"
}

test "a row's date is the latest among its cells, in any order and any form" (
  days_ago: List<u8>,
  place: u8,
) {
  days = days_ago.filter_map(count => today.plus_days(-Int(count)))
  var cells = days.map(on => match on.day % 3 {
    0 => "{on} 09:14:02"
    1 => "{on.day}/{on.month}/{on.year}"
    else => "{on}T18:30:00Z"
  })

  cells.insert(Int(place) % (cells.size + 1), "07700 900123")
  expect row(cells.join(","), texts)
    == "07700 900123 {days.sorted().last() else date("2027-02-25")}"
}

test "no text makes the reader panic" (text: Text, terms: Terms) {
  report = read(text, terms.channel) catch _ { return }
  for cells in report.rows {
    _ = read_row(cells, terms, today) catch _ { continue }
  }
}

// The second is in the first, and the third has it after an apostrophe.
const owners: List<Text> = ["reuben@b.org", "ben@b.org", "o'ben@b.org"]

const settings: List<(Text, Text)> = [
  ("", ""), (" ", " "), ("Ben <", ">"), ("mailto:", ""), ("also ", "."), ("'", "'"), ("(", ")"),
  ("b.org/stop?who=", "&list=2"), ("", " - moved"),
]

// Each mention has whose address it is, what's round it, and what comes before that.
type Mentions = List<(u8, u8, u8)> where 1 <= it.size <= 3

test "each line that has an address is a row, and no opt-out is recorded if it would leave one out" (
  mentions: Mentions,
  is_in_capitals: Bool,
) {
  var line = "", named = Set<Text>()
  for (who, setting, gap) in mentions {
    (address, (before, after)) = (owners[who % owners.size], settings[setting % settings.size])
    spelled = if is_in_capitals and not line.is_empty() { address.upper_ascii() } else { address }
    if not line.is_empty() { line.add([",", ";", " ", " / "][gap % 4]) }
    line.add("{before}{spelled}{after}")
    named.add(address)
  }

  for terms in [dated, texts] { expect read(line, terms.channel).rows.size == 1 }
  cells = read(line, :email).rows[0]
  if named.size > 1 {
    expect read_row(cells, dated, today) fails _
  } else if not inboxes_in(cells, :email).is_empty() {
    expect named.has(read_row(cells, dated, today).inbox.line)
  }
}

const times: List<Text> = ["", " 09:14", " 09:14:02.123", " 9:14 a.m.", " 09.14", " GMT"]

test "a row has the day on which they left, or else is refused, however that's written with slashes" (
  days_ago: u8,
  written_as: DateOrder,
  date_order: DateOrder,
  is_year_short: Bool,
) {
  left = today.plus_days(-Int(days_ago)) else panic("that's in range")

  // Nothing could tell that these are the wrong way round.
  if written_as != date_order and left.day <= 12 { return }
  parts = if written_as == :day_first { [left.day, left.month] } else { [left.month, left.day] }
  year = if is_year_short { left.year % 100 } else { left.year }
  for time in times {
    for slash in ["/", " / "] {
      cell = "{parts[0].zero_pad(2)}{slash}{parts[1]}{slash}{year}{time}"
      for kind in Kind.all {
        terms = Terms { ..dated, kind, date_order }
        if written_as == date_order and time is not " 09.14" | " GMT" {
          expect row("a@b.org,01/01/2020, {cell}", terms) == "a@b.org {left}"
        } else {
          expect row("a@b.org,01/01/2020, {cell}", terms) fails _
        }
      }
    }
  }
}

test "no status code changes a row's date" (codes: List<(u8, u8, u8)>, date_order: DateOrder) {
  terms = Terms { ..dated, kind: :bounce, date_order }
  for (class, subject, detail) in codes {
    code = "{2 + class % 4}.{subject % 8}.{detail % 100}"
    for cell in [code, "#{code}", "({code})", "{code} smtp: full"] {
      expect row("{cell},a@b.org", terms) == "a@b.org 2027-02-25"
      expect row("{cell},a@b.org,2.2.2001", terms) == "a@b.org 2001-02-02"
    }
  }
}
