// Importing lists that have phone numbers in them, or things that look like them.
import test_tabs { css, open_tab, role }
import ../sample { first_added, peter, second_added }
import ./helpers { included_in_issue_42, notes, outcomes, preview_list }

with test_tabs

test "without headings, a date isn't taken for a phone number" {
  tab = open_tab("/")
  ivy = "Ivy Sandhu,ivy@example.org,07700 900300"
  rows = """
    Peter Novak,novak@example.org,20260101
    Peter Novak,novak@example.org,2026-02-30
    {ivy}
    """
  preview_list(tab, rows, ticks: "Newsletters, Email, Post", signed_on: "2027-02-01")
  expect outcomes(tab) == List<Text>.filled(3, "Can’t be imported")
  for row in 1..=2 {
    expect notes(tab, row)[0].starts_with("It has a cell that belongs to no")
  }

  for row in 1..=3 { expect notes(tab, row)[0].contains("Add headings") }
  tab.click("Back")
  tab.type("The list", ivy)
  for target in ["Preview", "Import 1 row"] { tab.click(target) }
  names = included_in_issue_42(tab)
  expect names.has("Ivy Sandhu") and not names.has("Peter Novak")
  for (person, phone) in [(peter, "None"), (first_added, "07700 900300")] {
    tab.visit("/supporters/{person}")
    expect tab.texts(css(".facts dd"))[1] == phone
  }
}

test "of a row's phone and mobile the mobile is kept, and either finds a supporter" {
  is_swapped = each(false, true)
  var lines = List<Text>()
  for (start, phone, mobile) in [
    ("Name,Email", "Phone", "Mobile"),
    ("Aaron Abbs,aa@example.org", "01632 960200", "07700 900200"),
    ("Bea Cole,bea@example.org", "01632 960202", "n/a"),
    ("Edie Okafor,edie@example.org", "01632 960103", "07700 900201"),
  ] {
    lines.push(if is_swapped { "{start},{mobile},{phone}" } else { "{start},{phone},{mobile}" })
  }

  tab = open_tab("/")
  preview_list(tab, lines.join("\n"), ticks: "Newsletters, Email, Post", signed_on: "2026-06-01")
  expect outcomes(tab) == ["New supporter", "New supporter", "Needs your decision"]
  expect notes(tab, 1)[1..] == ["The other number, 01632 960200, isn’t kept"]
  expect notes(tab, 2).size == 1
  expect tab.texts(css("tbody option"))[1..]
    == ["Same as Edith Okafor (01632 960103 · The Old Forge, Fenny Cross, FC2 9LB)", "Someone new"]
  tab.click("Import 2 rows")
  for (person, phone) in [(first_added, "07700 900200"), (second_added, "01632 960202")] {
    tab.visit("/supporters/{person}")
    expect tab.texts(css(".facts dd"))[1] == phone
  }
}

test "without headings, a number that doesn't begin with 0 or + belongs to no column" {
  tab = open_tab("/")
  list = "Ann Lee,ann@example.org,7700900300"
  preview_list(tab, list, ticks: "Newsletters, Appeals, Email, Post", signed_on: "2027-02-25")
  expect outcomes(tab) == ["Can’t be imported"]
  expect tab.has_text(role(:alert), "Add a line of headings")
}

test "under Phone, seven digits are enough" {
  tab = open_tab("/")
  list = "Name,Email,Phone\nAnn Lee,ann@example.org,900 3001"
  preview_list(tab, list, ticks: "Newsletters, Appeals, Email, Post", signed_on: "2027-02-25")
  tab.click("Import 1 row")
  tab.visit("/supporters/{first_added}")
  expect tab.texts(css(".facts dd"))[1] == "900 3001"
}
