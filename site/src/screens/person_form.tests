import test_tabs { BrowserTab, css, open_tab, role }
import ../sample { first_added, margaret, walter }
import ./helpers { change_detail, included_in_issue_42 }

with test_tabs

fn begin_adding(name: Str) -> BrowserTab {
  tab = open_tab("/supporters")
  tab.click("Add a supporter")
  tab.type(role(:field, "Name"), name)
  tab
}

test "a new supporter joins a household and a group, and starts with no permissions" {
  tab = begin_adding("Ivy Hale")
  tab.type("Address", "mill")
  tab.click(role(:option, "4 Mill Lane, Ashcombe, AS1 2DW"))
  tab.type("Groups", "donors")
  tab.press("enter")
  tab.click("Save")
  expect tab.address() == "/supporters/{first_added}"
  expect tab.texts(css(".facts dd"))[2..6]
    == ["4 Mill Lane, Ashcombe, AS1 2DW", "Margaret Hale", "Tom Hale", "Donors"]
  expect tab.texts(css(".today span")) == ["No way to reach"]
}

test "mistakes are explained, and what was typed stays" {
  tab = begin_adding(" ")
  tab.click("Save")
  expect tab.is_visible("A supporter needs a name.")
  tab.type(role(:field, "Name"), "rosa marin")
  expect tab.has_text(css("dialog .warning"), "already in the book")
  tab.type("Email", "rosa at example.org")
  tab.click("Save")
  expect tab.is_visible("That isn’t an email address.")
  tab.type("Email", "Rosa@example.org")
  tab.click("Save")
  expect tab.is_visible("Rosa Marín already has that email address.")
  expect tab.value(role(:field, "Name")) == "rosa marin"
  tab.click("Cancel")
  expect tab.is_visible("26 people in the book")
}

test "a record can be changed, closed and opened again" {
  tab = open_tab("/supporters/{margaret}")
  tab.click("Edit details")
  tab.type("Phone", "01632 960999")
  tab.type("Record", "Closed: Gone away")
  tab.click("Save")
  expect tab.texts(css(".facts dd"))[..5] == [
    "m.hale@example.org",
    "01632 960999",
    "4 Mill Lane, Ashcombe, AS1 2DW",
    "Tom Hale",
    "Members, Donors",
  ]
  expect tab.texts(css(".today span")) == ["Closed", "Gone away"]

  tab.click("Edit details")
  tab.type("Record", "Open")
  tab.click("Save")
  tab.click("Reopen it")
  expect tab.texts(css(".today span")) == ["Reachable"]
}

test "a form that was left open doesn't reopen a record that another tab has closed" {
  (first, second) = (open_tab("/supporters/{margaret}"), open_tab("/supporters/{margaret}"))
  first.click("Edit details")
  second.click("Edit details")
  second.type("Record", "Closed: Has died")
  second.click("Save")
  first.click("Save")
  expect first.texts(css(".today span")) == ["Closed", "Has died"]
}

test "an address is suggested from its postcode, whole or in part, with or without its space" {
  tab = begin_adding("Ivy Hale")
  for typed in ["AS1 2", "as12", "AS1 2DW", "AS12DW"] {
    tab.type("Address", typed)
    expect tab.texts(role(:option)).filter(line => line.contains("AS1"))
      == ["4 Mill Lane, Ashcombe, AS1 2DW"]
  }

  tab.type("Address", "4 Mill Lane, Ashcombe, AS12DW")
  expect not tab.is_visible(role(:option, "4 Mill Lane, Ashcombe, AS1 2DW"))
  tab.click("Save")
  expect tab.texts(css(".facts dd"))[2..5]
    == ["4 Mill Lane, Ashcombe, AS12DW", "Margaret Hale", "Tom Hale"]
}

test "a form that was left open doesn't undo a move that another tab has saved" {
  (first, second) = (open_tab("/supporters/{margaret}"), open_tab("/households"))
  first.click("Edit details")
  second.click("Move 4 Mill Lane, Ashcombe, AS1 2DW")
  second.type("New address", "The Barn")
  second.click("Save")
  first.type("Phone", "01632 960999")
  first.click("Save")
  expect first.texts(css(".facts dd"))[1..3] == ["01632 960999", "The Barn"]
}

fn begin_reopening() -> BrowserTab {
  tab = open_tab("/supporters/{walter}")
  tab.click("Edit details")
  tab.type("Phone", "01632 960999")
  tab.type("Record", "Open")
  tab.click("Save")
  tab
}

test "reopening a record asks first, by name, and a yes does it" {
  tab = begin_reopening()
  expect tab.screen().contains("Walter Finch may then be contacted again")
  tab.click("Reopen it")
  expect tab.texts(css(".facts dd"))[1] == "01632 960999"
    and not tab.is_visible(role(:button, "Save"))
  at = included_in_issue_42(tab).find("Walter Finch") else panic("he's left out")
  expect tab.texts(css("tbody .channel"))[at] == "Post"
}

test "declining to reopen a record saves nothing, and leaves the form as it was typed" {
  tab = begin_reopening()
  if each(false, true) { tab.press("escape") } else { tab.click("Keep it closed") }
  expect tab.value("Phone") == "01632 960999"
  other = open_tab("/supporters/{walter}")
  expect other.texts(css(".today span")) == ["Closed", "Has died"]
  expect other.texts(css(".facts dd"))[1] == "None"
}

test "changing why a record is closed asks nothing" {
  tab = open_tab("/")
  change_detail(tab, walter, "Record", "Closed: Gone away")
  expect tab.texts(css(".today span")) == ["Closed", "Gone away"]
}

test "a yes to reopening keeps what another tab saved during the question" {
  (first, second) = (begin_reopening(), open_tab("/supporters/{walter}"))
  second.click("Edit details")
  second.type("Email", "walter@example.org")
  second.click("Save")
  first.click("Reopen it")
  expect first.texts(css(".facts dd"))[..2] == ["walter@example.org", "01632 960999"]
  expect second.texts(css(".today span")) == ["Reachable"]
}
