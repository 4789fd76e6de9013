// Importing lists that have columns which the page doesn't know.
import test_tabs { css, open_tab, role }
import ./helpers { included_in_issue_42, notes, outcomes, preview_list }

with test_tabs

const one_yes_and_a_blank = "Ann Lee,ann@example.org,Yes\nPeter Novak,novak@example.org,"

test "under headings that aren't known, nothing is imported, and the preview asks for some" {
  tab = open_tab("/")
  list = "Your name,Your email,Send me the newsletter\n{one_yes_and_a_blank}"
  preview_list(tab, list, ticks: "Newsletters, Appeals, Email, Post", signed_on: "2027-02-25")
  expect outcomes(tab) == List<Text>.filled(3, "Can’t be imported")
  expect tab.is_disabled("Import 0 rows") and tab.has_text(role(:alert), "Add a line of headings")
  expect not included_in_issue_42(tab).has("Peter Novak")
}

test "under known headings, the yes is imported and the blank isn't" {
  tab = open_tab("/")
  list = "Name,Email,Consent\n{one_yes_and_a_blank}"
  preview_list(tab, list, ticks: "Newsletters, Appeals, Email, Post", signed_on: "2027-02-25")
  expect outcomes(tab) == ["New supporter", "Can’t be imported"]
  tab.click("Import 1 row")
  names = included_in_issue_42(tab)
  expect names.has("Ann Lee") and not names.has("Peter Novak")
}

test "a list needs no headings if each of its cells is known by its look" {
  tab = open_tab("/")
  list = "Ann Lee,ann@example.org\nBo Ray,bo@example.org"
  preview_list(tab, list, ticks: "Newsletters, Appeals, Email, Post", signed_on: "2027-02-25")
  expect not tab.is_visible(css(".alert"))
  tab.click("Import 2 rows")
  expect included_in_issue_42(tab).size == 17
}

const can_be_ignored = "These columns can be ignored"

test "an old yes isn't imported as a new one while its date's column is ignored" {
  row = "Peter Novak,novak@example.org,01/01/2026"
  tab = open_tab("/")
  list = "Name,Email,Date added\n{row}"
  preview_list(tab, list, ticks: "Newsletters, Appeals, Email, Post", signed_on: "2027-02-25")
  expect tab.has_text(css(".alert"), "“Date added”") and tab.is_disabled("Import 1 row")

  tab.click("Back")
  tab.type("The list", "Name,Email,Date\n{row}")
  tab.click("Preview")
  expect not tab.is_visible(can_be_ignored)
  tab.click("Import 1 row")
  expect not included_in_issue_42(tab).has("Peter Novak")
}

const favourite_birds = "Name,Email,Favourite bird\nAnn Lee,ann@example.org,Wren"

test "whatever column is ignored, the list can be imported exactly while that's ticked" {
  set_time_limit(120s)
  tab = open_tab("/")
  list = each(
    favourite_birds,
    "Firstname,Surname,Address\nAnn,Lee,1 Elm Road",
    "Name,Email,Do not email\nAnn Lee,ann@example.org,",
    "Name,,Email\nAnn Lee,x,ann@example.org",
  )

  preview_list(tab, list, ticks: "Newsletters, Appeals, Email, Post", signed_on: "2027-02-25")
  expect tab.is_disabled("Import 1 row")
  for is_ticked in [true, false, true] {
    tab.click(can_be_ignored)
    expect tab.is_disabled("Import 1 row") == not is_ticked
  }

  tab.click("Import 1 row")
  expect included_in_issue_42(tab).size == 16
}

type Detour = go_back | look_elsewhere | retype | retype_and_undo | drop_a_file | start_over

test "the tick lasts exactly as long as the pasted text is left alone" {
  set_time_limit(120s)
  (tab, detour, list) = (open_tab("/"), each(Detour.all), favourite_birds)
  preview_list(tab, list, ticks: "Newsletters, Appeals, Email, Post", signed_on: "2027-02-25")
  other = list.replace("Wren", "Do not contact")
  tab.click(can_be_ignored)
  tab.click(if detour == :start_over { "Start over" } else { "Back" })
  match detour {
    :go_back => {}
    :look_elsewhere => for link in ["Supporters", "Import"] { tab.click(role(:link, link)) }
    :retype => tab.type("The list", other)
    :retype_and_undo => for text in [other, list] { tab.type("The list", text) }
    :drop_a_file => {
      tab.add_file("birds.csv", "text/csv", other.bytes)
      tab.drop_files("The list", ["birds.csv"])
    }
    :start_over => {
      tab.type("The list", list)
      tab.type("Signed on", "2027-02-25")
      for target in ["Newsletters", "Email"] { tab.click(target) }
    }
  }

  tab.click("Preview")
  is_kept = detour is :go_back | :look_elsewhere
  expect tab.is_disabled("Import 1 row") == not is_kept
    and tab.is_checked(can_be_ignored) == is_kept
}

test "a title above the headings keeps only itself out" {
  tab = open_tab("/")
  list = "Summer fair,stall 4\nName,Email\nAnn Lee,ann@example.org"
  preview_list(tab, list, ticks: "Newsletters, Appeals, Email, Post", signed_on: "2027-02-25")
  expect outcomes(tab) == ["Can’t be imported", "New supporter"]
  expect notes(tab, 1)[0].starts_with("It has a cell that belongs to no column.")
  expect not tab.is_visible(css(".alert"))
  tab.click("Import 1 row")
  expect included_in_issue_42(tab).size == 16
}
