// Lists and reports that were typed up from paper, with a quotation mark for "the same again".
import test_tabs { css, open_tab }
import ../sample { first_added, second_added, third_added }
import ./helpers { channel_for, included_in_issue_42, notes, outcomes, preview_list, record_report }

with test_tabs

test "two ditto marks in a list keep the rows between them" {
  tab = open_tab("/")
  list = """
    Name,Email,Address,Consent
    Ann Lee,ann@example.org,1 Elm Road,yes
    Bob Lee,bob@example.org,",no
    Cy Lee,cy@example.org,",yes
    """.replace(",", each(",", "\t"))
  preview_list(tab, list, ticks: "Newsletters, Appeals, Email, Post", signed_on: "2027-02-25")
  expect outcomes(tab) == List<Text>.filled(3, "New supporter")
  expect notes(tab, 2) == ["25 Feb 2027: No to newsletters and appeals by email or post"]
  tab.click("Import 3 rows")
  for person in [second_added, third_added] {
    tab.visit("/supporters/{person}")
    expect tab.texts(css(".facts dd"))[2] == "None"
  }

  expect included_in_issue_42(tab).size == 17
  for name in ["Ann Lee", "Cy Lee"] { expect channel_for(tab, name) == "Email" }
}

test "a ditto mark isn't a wish" {
  tab = open_tab("/")
  list = "Name,Email,Wishes\nAnn Lee,ann@example.org,{each("\"", "”")}"
  preview_list(tab, list, ticks: "Newsletters, Appeals, Email, Post", signed_on: "2027-02-25")
  expect notes(tab, 1) == ["“ditto” wasn’t understood. Record this one by hand."]
  expect tab.is_disabled("Import 0 rows")
}

test "an address that's quoted over three lines is one cell" {
  tab = open_tab("/")
  list = "Name,Address,Consent\nAnn Lee,\"1 Elm Road\nAshby\nAB1 2CD\",yes"
  preview_list(tab, list, ticks: "Newsletters, Appeals, Email, Post", signed_on: "2027-02-25")
  tab.click("Import 1 row")
  tab.visit("/supporters/{first_added}")
  expect tab.texts(css(".facts dd"))[2] == "1 Elm Road, Ashby, AB1 2CD"
}

test "two ditto marks in a report keep the opt-outs between them" {
  tab = open_tab("/")
  report = """
    Email,Reason
    chloe@example.org,Too many
    arun@example.org,"
    dev@example.org,Moved
    ben@example.org,"
    """
  record_report(tab, "Opt-outs", report, dated: "2027-02-25")
  expect tab.is_visible("Recorded 4 of 4 rows.")
  names = included_in_issue_42(tab)
  expect names.size == 13 and not names.has("Dev Kapoor") and not names.has("Ben Sutherland")
  expect channel_for(tab, "Arun Nair") == "Post"
}
