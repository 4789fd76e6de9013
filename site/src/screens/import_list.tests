import test_tabs { BrowserTab, css, open_tab, role, wait }
import ../sample { issue_42, peter }
import ./helpers { included_in_issue_42, notes, outcomes, preview_list }

with test_tabs

fn preview_example(tab: BrowserTab) {
  tab.visit("/import")
  tab.click("Try an example")
  tab.click("Preview")
}

test "a preview says what each row would do, and changes nothing" {
  tab = open_tab("/")
  preview_example(tab)
  expect outcomes(tab) == [
    "New supporter", "Refusal stands", "Already a supporter", "Refusal stands",
    "Needs your decision", "New supporter", "Can’t be imported",
  ]
  expect tab.texts(css(".summary dd")) == ["2", "1", "2", "1", "1"]
  expect tab.is_visible("Import 5 rows")
  tab.click(role(:link, "Supporters"))
  expect tab.is_visible("26 people in the book")
  tab.click(role(:link, "Import"))
  expect tab.is_visible("Import 5 rows")
}

test "an imported yes is kept in the history, but a newer refusal still keeps them off the list" {
  tab = open_tab("/")
  preview_example(tab)
  tab.click("Import 5 rows")
  expect tab.is_visible("Imported 5 of 7 rows.")
  tab.click(role(:link, "Supporters"))
  expect tab.is_visible("28 people in the book")
  tab.visit("/supporters/{peter}")
  expect tab.is_visible("Sign-up list: County show")
  expect tab.texts(css(".today span")) == ["No way to reach"]
  tab.visit("/campaigns/{issue_42}")
  names = tab.texts(css("tbody td:first-child"))
  expect names.has("Ivy Sandhu") and names.has("Kofi Mensah") and not names.has("Peter Novak")
}

test "a doubtful row is only imported once the officer has said who it is" {
  tab = open_tab("/")
  preview_example(tab)
  question = "Who is T. Hale, in row 5?"
  tab.type(question, "Someone new")
  expect outcomes(tab)[4] == "New supporter"
  tab.type(question, "Same as Tom Hale (07700 900101 · 4 Mill Lane, Ashcombe, AS1 2DW)")
  expect outcomes(tab)[4] == "Refusal stands"
  tab.click(role(:link, "Supporters"))
  tab.back()
  tab.click("Import 6 rows")
  expect outcomes(tab) == List<Text>.filled(6, "Already imported") + ["Can’t be imported"]
  tab.click(role(:link, "Supporters"))
  expect tab.is_visible("28 people in the book")
}

test "the same list can't be imported twice" {
  tab = open_tab("/")
  preview_example(tab)
  tab.click("Import 5 rows")
  tab.click("Start over")
  expect tab.value("The list") == ""
  preview_example(tab)
  expect outcomes(tab).count(outcome => outcome == "Already imported") == 5
  expect tab.is_disabled("Import 0 rows")
}

test "a list needs rows, a date and terms, and going back keeps them" {
  tab = open_tab("/import")
  tab.click("Preview")
  expect tab.is_visible("Paste a list first.")
  tab.type("The list", "Name,Email\n\"Jo,jo@example.org")
  tab.click("Preview")
  expect tab.has_text(role(:alert), "The list can’t be read")
  tab.add_file("fair.csv", "text/csv", "\u{feff}Name,Email,Notes\r\nJo,jo@example.org,hi\r\n".bytes)
  tab.drop_files("The list", ["fair.csv"])
  tab.click("Preview")
  expect tab.has_text(role(:alert), "Give the day")
  tab.type("Signed on", "2027-02-01")
  tab.click("Events")
  tab.click("Preview")
  expect tab.has_text(role(:alert), "Tick at least one")
  tab.click("Email")
  tab.click("Preview")
  expect tab.texts(css(".notes p")) == ["1 Feb 2027: Yes to events by email"]
  expect tab.has_text(css(".alert"), "will be ignored: “Notes”.")
  tab.click("Back")
  expect tab.is_checked("Events") and tab.value("The list").contains("jo@example.org")

  for target in ["Preview", "These columns can be ignored", "Import 1 row"] { tab.click(target) }
  expect tab.is_visible("27 people in the book")
  tab.click(role(:link, "Import"))
  expect tab.value("The list") == ""
}

test "a preview numbers its rows as its notes do, even after a search" {
  tab = open_tab("/")
  preview_example(tab)
  expect tab.texts(css("tbody td:first-child")) == ["1", "2", "3", "4", "5", "6", "7"]
  tab.type("Search", "Hale")
  wait(1s)
  expect tab.texts(css("tbody td:first-child")) == ["5"]
  expect tab.is_visible("Who is T. Hale, in row 5?")
}

test "a row that can't be imported says why" {
  tab = open_tab("/")
  list = """
    Name,Email,Phone,Consent,Opt out
    Ann Lee,,07700 900300,yes,
    Bo Ray,bo@example.org,,maybe,
    Cy Poe,cy@example.org,,yes,maybe
    """
  preview_list(tab, list, ticks: "Newsletters, Appeals, Email, Post", signed_on: "2027-02-25")
  expect outcomes(tab) == List<Text>.filled(3, "Can’t be imported")
  expect [1, 2, 3].map(row => notes(tab, row)) == [
    ["It has no details for the channels that were ticked."],
    ["Its consent column doesn’t say yes or no. If they meant no, record that by hand."],
    ["Its opt-out column doesn’t say yes or no. If they meant to opt out, record that by hand."],
  ]
}

test "a list's dates are read month first if that's chosen" {
  tab = open_tab("/")
  list = "Name,Email,Date\nPeter Novak,novak@example.org,01/12/2026"
  preview_list(tab, list, ticks: "Newsletters, Appeals, Email, Post", signed_on: "2027-02-25")
  tab.click("Back")
  tab.type("Dates in the list", "Month first: 03/04 is 4 March")
  tab.click("Preview")
  expect outcomes(tab) == ["Refusal stands"]
  expect notes(tab, 1) == [
    "12 Jan 2026: Yes to newsletters and appeals by email",
    "Said no on 26 Nov 2026 (email), which stands for newsletters and appeals by email",
  ]
  tab.click("Import 1 row")
  expect included_in_issue_42(tab).size == 15
}

test "a preview can be narrowed to one outcome" {
  tab = open_tab("/")
  preview_example(tab)
  tab.click("Filter by Outcome")
  tab.click(css("label", text: "Refusal stands 2"))
  expect tab.texts(css("tbody td:first-child")) == ["2", "4"]
}
