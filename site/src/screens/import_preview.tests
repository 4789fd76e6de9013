// In the sample, Tom Hale said no to newsletters after each of these lists was signed.
import test_tabs { BrowserTab, css, open_tab, role }
import ../sample { dawn_chorus, first_added, issue_42, margaret, mill_lane, second_added }
import ./helpers { add_by_hand, included_in_issue_42, move_household, outcomes, preview_list }

with test_tabs

const same_as_margaret =
  "Same as Margaret Hale (m.hale@example.org · 4 Mill Lane, Ashcombe, AS1 2DW)"

const same_as_tom = "Same as Tom Hale (07700 900101 · 4 Mill Lane, Ashcombe, AS1 2DW)"

// The supporters that a row is offered as.
fn offered(tab: BrowserTab, row: Int) -> List<Text> {
  tab.texts(css("tbody tr:nth-child({row}) option")).filter(text => text.starts_with("Same as"))
}

test "a row at a known address waits, though its postcode has no space" {
  tab = open_tab("/")
  list = """
    Name,Address,Postcode
    Thomas Hale,"4 Mill Lane, Ashcombe",AS12DW
    """
  preview_list(tab, list, ticks: "Newsletters, Post", signed_on: "2026-06-01")
  expect outcomes(tab) == ["Needs your decision"]
  expect offered(tab, 1) == [same_as_margaret, same_as_tom]
  tab.type("Who is Thomas Hale, in row 1?", same_as_tom)
  expect outcomes(tab) == ["Refusal stands"]
  tab.click("Import 1 row")
  expect tab.is_visible("26 people in the book")
  tab.visit("/campaigns/{issue_42}")
  expect tab.texts(css(".crowd h2")) == ["15 included", "11 left out"]
}

test "a supporter is known without her postcode's space, and her address stays as it was written" {
  tab = open_tab("/")
  list = """
    Name,Address
    Margaret Hale,"4 Mill Lane, Ashcombe, AS12DW"
    """
  preview_list(tab, list, ticks: "Newsletters, Post", signed_on: "2026-06-01")
  expect outcomes(tab) == ["Already a supporter"] and offered(tab, 1).is_empty()
  expect tab.texts(css(".notes p")) == ["1 Jun 2026: Yes to newsletters by post"]
  tab.click("Import 1 row")
  tab.visit("/supporters/{margaret}")
  expect tab.texts(css(".facts dd"))[2] == "4 Mill Lane, Ashcombe, AS1 2DW"
}

test "other gaps keep addresses apart, and a neighbour with the same surname is new" {
  tab = open_tab("/")
  list = """
    Name,Address
    Ian Roe,"Flat 1, 23 High St, AB1 2CD"
    Una Fox,"Flat 12, 3 High St, AB12CD"
    Sue Hale,"6 Mill Lane, Ashcombe, AS1 2DW"
    """
  preview_list(tab, list, ticks: "Newsletters, Post", signed_on: "2026-06-01")
  expect outcomes(tab) == List<Text>.filled(3, "New supporter")
  expect not tab.is_visible(css(".notes select"))
  tab.click("Import 3 rows")
  tab.visit("/campaigns/{issue_42}")
  expect tab.texts(css(".included h3")) == ["Email: 6", "Post: 12, in 9 letters"]
}

test "a list with the surname first finds a supporter, and makes one household of a couple" {
  tab = open_tab("/")
  list = """
    Surname,First name,Address,Postcode
    Hale,Tom,"4 Mill Lane, Ashcombe",AS1 2DW
    Kay,Jo,1 Elm Street,AB1 2CD
    Kay,Al,1 Elm Street,ab12cd
    """
  preview_list(tab, list, ticks: "Newsletters, Post", signed_on: "2026-06-01")
  expect outcomes(tab) == ["Refusal stands", "New supporter", "New supporter"]
  expect not tab.is_visible(css(".notes select"))
  tab.click("Import 3 rows")
  tab.visit("/campaigns/{issue_42}?show=letters")
  expect tab.texts(css(".included h3")) == ["Email: 6", "Post: 11, in 7 letters"]
  expect tab.texts(css(".envelope b")).last() == "Jo Kay & Al Kay"

  move_household(tab, "1 Elm Street, AB1 2CD", "The Barn")
  for (person, housemate) in [(first_added, "Al Kay"), (second_added, "Jo Kay")] {
    tab.visit("/supporters/{person}")
    expect tab.texts(css(".facts dd"))[2..4] == ["The Barn", housemate]
  }
}

test "a full name is used alone, and its parts when it's blank" {
  tab = open_tab("/")
  list = """
    Full name,Last name,Forename,Address
    Jo Kay,Kay,Jo,1 Elm Street
    ,Fox,Una,2 Elm Street
    """
  preview_list(tab, list, ticks: "Newsletters, Post", signed_on: "2026-06-01")
  expect outcomes(tab) == ["New supporter", "New supporter"]
  tab.click("Import 2 rows")
  for (person, name) in [(first_added, "Jo Kay"), (second_added, "Una Fox")] {
    tab.visit("/supporters/{person}")
    expect tab.texts(css("h1")) == [name]
  }
}

test "a name with a title, an initial or its words turned round waits for a decision" {
  tab = open_tab("/")
  list = """
    Name,Address
    Mr Tom Hale,"4 Mill Lane, Ashcombe"
    "HALE, Tom",8 Pond Road
    Tom J. Hale,9 Pond Road
    """
  preview_list(tab, list, ticks: "Newsletters, Post", signed_on: "2026-06-01")
  expect outcomes(tab) == List<Text>.filled(3, "Needs your decision")
  for row in 1..=3 { expect offered(tab, row) == [same_as_tom] }
  expect tab.is_disabled("Import 0 rows")
}

test "a name like an earlier row's waits too, and can be settled as that person" {
  tab = open_tab("/")
  list = "Name,Address\nJo Kay,1 Elm Street\nMrs Jo Kay,1 Elm Street"
  preview_list(tab, list, ticks: "Newsletters, Post", signed_on: "2026-06-01")
  expect outcomes(tab) == ["New supporter", "Needs your decision"]
  expect offered(tab, 2) == ["Same as Jo Kay (1 Elm Street)"]
  tab.type("Who is Mrs Jo Kay, in row 2?", "Same as Jo Kay (1 Elm Street)")
  tab.click("Import 1 row")
  expect tab.is_visible("27 people in the book")
}

test "a row at a known address waits, though its postcode's column comes first" {
  tab = open_tab("/")
  list = """
    Name,Postcode,Address
    Thomas Hale,AS1 2DW,"4 Mill Lane, Ashcombe"
    """
  preview_list(tab, list, ticks: "Newsletters, Post", signed_on: "2026-06-01")
  expect outcomes(tab) == ["Needs your decision"]
  expect offered(tab, 1) == [same_as_margaret, same_as_tom]
}

const three_jo_kays = """
  Name,Address
  Jo Kay,"4 Mill Lane, Ashcombe, AS1 2DW"
  Jo Kay,1 Elm Street
  Mrs Jo Kay,8 Pond Road
  """

test "a row that was settled as an earlier row's person is asked again if that row changes" {
  tab = open_tab("/")
  preview_list(tab, three_jo_kays, ticks: "Newsletters, Post", signed_on: "2026-06-01")
  tab.type("Who is Mrs Jo Kay, in row 3?", "Same as Jo Kay (1 Elm Street)")
  tab.type("Who is Jo Kay, in row 1?", same_as_margaret)
  expect outcomes(tab) == ["Already a supporter", "New supporter", "Already imported"]
  tab.type("Who is Jo Kay, in row 1?", "Someone new")
  expect outcomes(tab) == ["New supporter", "Needs your decision", "Needs your decision"]
}

const answers: List<Str> = ["Looks familiar. Leave it out, or choose…", "Someone new", same_as_tom]

test "however an earlier answer changes, a later one means the same person or is asked again" {
  set_time_limit(120s)
  (first, second) = (each(answers), each(answers))
  (row_1, row_3) = ("Who is Jo Kay, in row 1?", "Who is Mrs Jo Kay, in row 3?")
  tab = open_tab("/")
  preview_list(tab, three_jo_kays, ticks: "Newsletters, Post", signed_on: "2026-06-01")
  tab.type(row_1, first)
  meant = offered(tab, 3)[0]
  tab.type(row_3, meant)
  chosen = tab.value(row_3)
  tab.type(row_1, second)
  is_same_person = offered(tab, 3)[0] == meant
  expect tab.value(row_3) == if is_same_person { chosen } else { "" }
  expect (outcomes(tab)[2] == "Needs your decision") == not is_same_person
}

test "strangers who gave only the same postcode don't share a letter" {
  tab = open_tab("/")
  list = "Name,Email,Postcode\nJo Kay,jo@b.org,AB1 2CD\nUna Fox,una@b.org,AB1 2CD"
  preview_list(tab, list, ticks: "Events, Email, Post", signed_on: "2026-06-01")
  tab.click("Import 2 rows")
  tab.visit("/campaigns/{dawn_chorus}?show=letters")
  tab.click("Edit")
  tab.click(role(:checkbox, "Email"))
  tab.click("Save")
  expect tab.is_visible(css(".envelope b"))
  expect tab.texts(css(".envelope b")).filter(names => names.contains("Jo Kay")) == []
}

const dated_headings = "Name,Email,Phone,Date,Consent,Wishes"

// Imports what it can, and gives the names on the next newsletter.
fn import_and_mail(tab: BrowserTab) -> List<Text> {
  if not tab.is_disabled(css(".summary .primary")) { tab.click(css(".summary .primary")) }
  included_in_issue_42(tab)
}

test "someone who said yes and later no on one list isn't mailed" {
  tab = open_tab("/")
  list = """
    {dated_headings}
    Jo Kay,jo@b.org,,1/1/2027,Yes
    Jo Kay,jo@b.org,,1/2/2027,No
    Una Fox,una@b.org,,1/1/2027,Yes
    """
  preview_list(tab, list, ticks: "Newsletters, Email")
  names = import_and_mail(tab)
  expect names.has("Una Fox") and not names.has("Jo Kay")
}

// Jo is new, and Peter refused everything before either row.
test "however a newer refusal comes to be set aside, the older yes gets nobody mailed" {
  set_time_limit(120s)
  (name, email) = each(("Jo Kay", "jo@b.org"), ("Peter Novak", "novak@example.org"))
  refusals: List<Text> = [
    "{name},{email},,1/1/2027,No,",
    "{name},mistyped,,1/2/2027,No,",
    "Dr {name},,,1/2/2027,No,",
    "{name},{email},,1/2/2027,,no newsletters",
    "{name},{email},,1/2/2027,Yes,unsubscribe",
    "{name},mistyped,,1/2/2027,Yes,no newsletters",
    "{name},{email},,last week,Yes,nothing until June",
    "{name},{email},,,Yes,no newsletters",
    "{name},{email},,1/2/2028,Yes,no newsletters",
    "{name},{email},,1/2/2027,Yes,,no newsletters",
    ",{email},,1/2/2027,Yes,no newsletters",
    "Me,,+44 7700 900999,1/2/2027,Nope,",
    "Dr {name},,,1/2/2027,Yes,no newsletters",
    "Me,{email},01632 960103,1/2/2027,Yes,no newsletters",
  ]

  rows: List<Text> = ["{name},{email},07700 900999,1/1/2027,Yes,", each(refusals)]
  tab = open_tab("/")
  list = "{dated_headings}\n{each(rows, rows.reversed()).join("\n")}"
  preview_list(tab, list, ticks: "Newsletters, Email")
  names = import_and_mail(tab)
  expect names.has("Arun Nair") and not names.has(name)
}

test "a doubtful row that may withdraw a yes has to be decided before the import" {
  tab = open_tab("/")
  list = """
    {dated_headings}
    Jo Kay,jo@b.org,,1/1/2027,Yes
    Mrs Jo Kay,,,1/2/2027,Yes,no newsletters
    """
  preview_list(tab, list, ticks: "Newsletters, Email")
  expect tab.has_text(role(:alert), "First decide about Mrs Jo Kay (row 2),")
  expect tab.is_disabled("Import 1 row")
  tab.type("Who is Mrs Jo Kay, in row 2?", "Same as Jo Kay (jo@b.org)")
  expect outcomes(tab) == ["Refusal stands", "Already a supporter"]
  tab.click("Import 2 rows")
  expect tab.is_visible("27 people in the book")
}

test "an answer doesn't pass to a namesake when someone is added by hand meanwhile" {
  tab = open_tab("/")
  list = "Name,Address\nJo Kay,1 Elm St\nJo Kay,2 Oak St\nMrs Jo Kay,8 Pond Road"
  preview_list(tab, list, ticks: "Newsletters, Post", signed_on: "2026-06-01")
  tab.type("Who is Jo Kay, in row 2?", "Someone new")
  tab.type("Who is Mrs Jo Kay, in row 3?", "Same as Jo Kay (2 Oak St)")
  add_by_hand(tab, "Una Fox")
  tab.click(role(:link, "Import"))
  expect outcomes(tab)[2] == "Needs your decision"
}

test "an answer is asked again exactly when the book has changed under it" {
  set_time_limit(120s)
  (change, in_another_tab) = (each("Una Fox", "Sue Hale", "replace"), each(false, true))
  tab = open_tab("/")
  list = """
    Name,Address
    Sue Hale,"{mill_lane}"
    Thomas Hale,"{mill_lane}"
    """
  preview_list(tab, list, ticks: "Newsletters, Post", signed_on: "2026-06-01")
  tab.type("Who is Sue Hale, in row 1?", "Someone new")
  tab.type("Who is Thomas Hale, in row 2?", same_as_tom)

  other = if in_another_tab { open_tab("/") } else { tab }
  if change == "replace" {
    for target in ["Settings", "Load the sample charity", "Replace the book"] {
      other.click(target)
    }

    if in_another_tab { tab.click("Open the new book") }
  } else {
    add_by_hand(other, change)
  }

  tab.click(role(:link, "Import"))
  expect outcomes(tab).map(outcome => outcome == "Needs your decision")
    == [change != "Una Fox", change == "replace"]
}
