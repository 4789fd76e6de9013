// Importing lists in which people say no.
import test_tabs { BrowserTab, css, open_tab }
import ../sample { arun, first_added, issue_42, margaret, mill_lane, owl_appeal, peter, tom }
import ./helpers {
  included_in_issue_42, notes, outcomes, preview_list, record_statement, strike_out,
}

with test_tabs

// Those whom a list's no of 1 February keeps off issue 42.
fn refused_in_february(tab: BrowserTab) -> List<Text> {
  tab.visit("/campaigns/{issue_42}?show=left_out")
  reasons = tab.texts(css("tbody td:last-child"))
  var names = List<Text>()
  for at, name in tab.texts(css("tbody td:first-child")) {
    if reasons[at] == "Said no on 1 Feb 2027 (sign-up list)" { names.push(name) }
  }

  names
}

test "a No under Consent is recorded, and an older list doesn't undo it" {
  tab = open_tab("/")
  list = """
    Name,Email,Date,Consent
    Margaret Hale,m.hale@example.org,01/02/2027,No
    Ben Sutherland,ben@example.org,01/01/2027,FALSE
    Dev Kapoor,dev@example.org,01/02/2027,
    Aaron Abbs,aa@example.org,01/02/2027,n
    """
  preview_list(tab, list, ticks: "Newsletters, Email, Post")
  expect outcomes(tab)
    == ["Already a supporter", "Already a supporter", "Can’t be imported", "New supporter"]
  expect notes(tab, 4) == ["1 Feb 2027: No to newsletters by email or post"]
  tab.click("Import 3 rows")
  tab.visit("/supporters")
  expect tab.is_visible("27 people in the book")
  names = included_in_issue_42(tab)
  expect tab.texts(css(".crowd h2")) == ["14 included", "13 left out"]
  expect names.has("Ben Sutherland") and names.has("Dev Kapoor")
  expect refused_in_february(tab) == ["Aaron Abbs", "Margaret Hale"]
  tab.visit("/campaigns/{owl_appeal}")
  expect tab.texts(css("tbody td:first-child")).has("Margaret Hale")

  older = "Name,Email\nAaron Abbs,aa@example.org"
  preview_list(tab, older, ticks: "Newsletters, Email, Post", signed_on: "2026-06-01")
  expect outcomes(tab) == ["Refusal stands"]
  tab.click("Import 1 row")
  expect refused_in_february(tab) == ["Aaron Abbs", "Margaret Hale"]
}

test "a No grants nothing, and outranks an older yes whichever row comes first" {
  rows: List<Text> = [
    "Aaron Abbs,aa@example.org,01/01/2027,Yes,",
    "Aaron Abbs,aa@example.org,01/02/2027,No,events by email",
  ]
  tab = open_tab("/")
  lines = each(rows, rows.reversed()).join("\n")
  list = "Name,Email,Date,Consent,Wishes\n{lines}"
  preview_list(tab, list, ticks: "Newsletters, Email, Post")
  tab.click("Import 2 rows")
  expect tab.is_visible("27 people in the book")
  expect refused_in_february(tab) == ["Aaron Abbs"]
  tab.visit("/supporters/{first_added}")
  expect tab.texts(css(".timeline time")) == ["1 Feb 2027", "1 Jan 2027"]
  expect tab.texts(css(".matrix tbody tr:nth-child(3) td")) == List.filled(4, "Not asked")
}

test "a No needs no ticks, and is then a no to everything, but a yes still does" {
  tab = open_tab("/")
  list = """
    Name,Email,Date,Consent
    Margaret Hale,m.hale@example.org,01/02/2027,0
    Bea Cole,bea@example.org,01/02/2027,1
    """
  preview_list(tab, list)
  expect notes(tab, 1) == ["1 Feb 2027: No to everything"]
  expect notes(tab, 2)
    == ["A yes needs a topic and a channel. Go back and tick those that people signed up for."]
}

test "a yes that follows a no and a comma is quoted, and its row gives no yes at all" {
  tab = open_tab("/")
  list = """
    Name,Email,Date,Wishes
    Arun Nair,arun@example.org,01/02/2027,"Stop appeals by post, events by email"
    Aaron Abbs,aa@example.org,01/01/2027,
    Aaron Abbs,aa@example.org,01/02/2027,"No calls, emails about newsletters"
    Bea Cole,bea@example.org,01/02/2027,No appeals. Newsletters by email
    """
  preview_list(tab, list, ticks: "Newsletters, Email, Post")
  by_hand = "is doubtful, so this row gives no yes. Record what they meant by hand."
  expect notes(tab, 1) == ["1 Feb 2027: No to appeals by post", "“events by email” {by_hand}"]
  expect notes(tab, 2) == ["Its yes is left out, since row 3 may be a newer refusal from them."]
  expect notes(tab, 3)
    == ["1 Feb 2027: No to everything by phone", "“emails about newsletters” {by_hand}"]
  expect notes(tab, 4) == ["1 Feb 2027: Yes to newsletters by email. No to appeals"]
  tab.click("Import 3 rows")
  expect tab.is_disabled("Import 0 rows")
  names = included_in_issue_42(tab)
  expect names.size == 16 and names.has("Arun Nair") and names.has("Bea Cole")
  expect not names.has("Aaron Abbs")
}

test "the statement form still reads such a yes, since its squares are checked" {
  tab = open_tab("/")
  record_statement(tab, arun, "Stop appeals by post, events by email")
  expect tab.texts(css(".timeline p"))[..2] == ["Yes to events by email", "No to appeals by post"]
}

test "doubtful words stop the older yes of whoever their row is settled as, and nobody else's" {
  tab = open_tab("/")
  list = """
    Name,Address,Date,Wishes
    Tom Hale,"4 Mill Lane, Ashcombe, AS1 2DW",01/02/2027,
    T. Hale,"4 Mill Lane, Ashcombe, AS1 2DW",02/02/2027,"No calls, letters about newsletters"
    """
  preview_list(tab, list, ticks: "Newsletters, Email, Post")
  question = "Who is T. Hale, in row 2?"
  expect tab.is_disabled("Import 1 row")
  tab.type(question, "Same as Margaret Hale (m.hale@example.org · {mill_lane})")
  expect notes(tab, 1) == ["1 Feb 2027: Yes to newsletters by post"]
  tab.type(question, "Same as Tom Hale (07700 900101 · {mill_lane})")
  expect notes(tab, 1) == ["Its yes is left out, since row 2 may be a newer refusal from them."]
  tab.click("Import 1 row")
  tab.visit("/supporters/{tom}")
  expect tab.texts(css(".timeline time"))[..2] == ["2 Feb 2027", "19 Jan 2027"]
  expect not included_in_issue_42(tab).has("Tom Hale")
}

fn import_and_strike_out(tab: BrowserTab, person: Int) {
  tab.click("Import 1 row")
  strike_out(tab, person, "the sign-up list of 1 Feb 2027")
}

const struck_out =
  "This statement is struck out, so it counts for nothing. It can be reinstated in their history."

test "a row that repeats a struck-out statement says so, and counts for nothing" {
  tab = open_tab("/")
  list = "Name,Email,Date,Wishes\nMargaret Hale,m.hale@example.org,01/02/2027,no newsletters"
  preview_list(tab, list, ticks: "Newsletters, Email, Post")
  import_and_strike_out(tab, margaret)
  preview_list(tab, list, ticks: "Newsletters, Email, Post")
  expect outcomes(tab) == ["Already imported"] and not tab.is_visible(css(".notes select"))
  expect notes(tab, 1) == ["1 Feb 2027: No to newsletters", struck_out]
  expect tab.is_disabled("Import 0 rows")
  expect included_in_issue_42(tab).has("Margaret Hale")
}

test "a struck-out yes doesn't come back when the list's boxes are ticked in another order" {
  tab = open_tab("/")
  list = "Name;Email;Address;Date\nPeter Novak;novak@example.org;30 Station Road;01/02/2027"
  preview_list(tab, list, ticks: "Newsletters, Email, Post")
  import_and_strike_out(tab, peter)
  preview_list(tab, list, ticks: "Post, Email, Newsletters")
  expect outcomes(tab) == ["Already imported"] and notes(tab, 1).has(struck_out)
}

test "a yes under Opt out is a No, a blank or a no changes nothing, and any other mark is unread" {
  tab = open_tab("/")
  list = """
    Name,Email,Date,Opt out
    Peter Novak,novak@example.org,20/02/2027,Yes
    Margaret Hale,m.hale@example.org,20/02/2027,TRUE
    Aaron Abbs,aa@example.org,20/02/2027,
    Bea Cole,bea@example.org,20/02/2027,No
    Cal Dunn,cal@example.org,20/02/2027,maybe
    """
  preview_list(tab, list, ticks: "Newsletters, Email, Post")
  for row in [1, 2] {
    expect notes(tab, row) == ["20 Feb 2027: No to newsletters by email or post"]
  }

  for row in [3, 4] {
    expect notes(tab, row) == ["20 Feb 2027: Yes to newsletters by email"]
  }

  expect outcomes(tab)[2..] == ["New supporter", "New supporter", "Can’t be imported"]
  expect not tab.is_visible(css(".alert"))
  tab.click("Import 4 rows")
  tab.visit("/supporters")
  expect tab.is_visible("28 people in the book")
  names = included_in_issue_42(tab)
  expect names.size == 16 and not names.has("Peter Novak") and not names.has("Margaret Hale")
}

test "a list of opt-outs needs no ticks, and then refuses everything" {
  tab = open_tab("/")
  preview_list(tab, "Name,Email,Date,Unsubscribed\nDev Kapoor,dev@example.org,20/02/2027,y")
  expect notes(tab, 1) == ["20 Feb 2027: No to everything"]
}
