// Importing lists that have columns which the page doesn't know.
import test_tabs { BrowserTab, css, open_tab, role }
import ./helpers { included_in_issue_42, outcomes, preview_recent_list }

with test_tabs

fn previewed(text: Str) -> BrowserTab {
  tab = open_tab("/")
  preview_recent_list(tab, text)
  tab
}

const one_yes_and_a_blank = "Ann Lee,ann@example.org,Yes\nPeter Novak,novak@example.org,"

test "under headings that aren't known, nothing is imported, and the preview asks for some" {
  tab = previewed("Your name,Your email,Send me the newsletter\n{one_yes_and_a_blank}")
  expect outcomes(tab) == List<Text>.filled(3, "Can’t be imported")
  expect tab.is_disabled("Import 0 rows") and tab.has_text(role(:alert), "Add a line of headings")
  expect not included_in_issue_42(tab).has("Peter Novak")
}

test "under known headings, the yes is imported and the blank isn't" {
  tab = previewed("Name,Email,Consent\n{one_yes_and_a_blank}")
  expect outcomes(tab) == ["New supporter", "Can’t be imported"]
  tab.click("Import 1 row")
  names = included_in_issue_42(tab)
  expect names.has("Ann Lee") and not names.has("Peter Novak")
}

test "a list needs no headings if each of its cells is known by its look" {
  tab = previewed("Ann Lee,ann@example.org\nBo Ray,bo@example.org")
  expect not tab.is_visible(css(".alert"))
  tab.click("Import 2 rows")
  expect included_in_issue_42(tab).size == 17
}

const can_be_ignored = "These columns can be ignored"

test "an old yes isn't imported as a new one while its date's column is ignored" {
  row = "Peter Novak,novak@example.org,01/01/2026"
  tab = previewed("Name,Email,Date added\n{row}")
  expect tab.has_text(css(".alert"), "“Date added”") and tab.is_disabled("Import 1 row")

  tab.click("Back")
  tab.type("The list", "Name,Email,Date\n{row}")
  tab.click("Preview")
  expect not tab.is_visible(can_be_ignored)
  tab.click("Import 1 row")
  expect not included_in_issue_42(tab).has("Peter Novak")
}
