// Importing lists that have phone numbers in them, or things that look like them.
import test_tabs { css, open_tab }
import ./helpers { included_in_issue_42, notes, outcomes, preview_newsletter_list }

with test_tabs

test "without headings, a date isn't taken for a phone number" {
  tab = open_tab("/")
  rows = """
    Peter Novak,novak@example.org,20260101
    Peter Novak,novak@example.org,2026-02-30
    Ivy Sandhu,ivy@example.org,07700 900300
    """
  preview_newsletter_list(tab, rows, signed_on: "2027-02-01")
  expect outcomes(tab) == ["Can’t be imported", "Can’t be imported", "New supporter"]
  for row in 1..=2 { expect notes(tab, row)[0].contains("Add headings") }
  tab.click("Import 1 row")
  names = included_in_issue_42(tab)
  expect names.has("Ivy Sandhu") and not names.has("Peter Novak")
  for (person, phone) in [(19, "None"), (26, "07700 900300")] {
    tab.visit("/supporters/{person}")
    expect tab.texts(css(".facts dd"))[1] == phone
  }
}
