import test_tabs { BrowserTab, css, open_blank_tab, open_tab, role, wait }
import ../sample { arun, ben, glebe_close, issue_42, margaret, mill_lane, owl_appeal, second_added }
import ./helpers {
  change_detail, download, downloads, mark_as_sent, move_household, preview_list, record_statement,
}

with test_tabs

test "a sent list stays as it was when someone later refuses, and says not to reuse it" {
  tab = open_tab("/campaigns/{issue_42}")
  rows = tab.texts(css("tbody td"))
  mark_as_sent(tab)
  expect tab.texts(css(".stage .badge")) == ["Sent"] and not tab.is_visible(css(".withdrawals"))

  record_statement(tab, arun, "no email")
  tab.click("Edit details")
  tab.type("Name", "Arun Nair-Lee")
  tab.type("Email", "lee@example.org")
  tab.click("Save")
  tab.visit("/campaigns/{issue_42}")
  expect tab.texts(css("tbody td")) == rows
  expect tab.texts(css(".withdrawals")) == warning_for("Arun Nair")
  expect not tab.is_visible("Mark as sent") and not tab.is_visible("Edit")
}

test "those who were just contacted are left out of the next campaign until they have rested" {
  tab = open_tab("/campaigns/{issue_42}")
  mark_as_sent(tab)
  tab.visit("/campaigns/{owl_appeal}")
  expect tab.texts(css(".crowd h2")) == ["11 included", "11 left out"]
  expect not tab.is_visible("Mark as sent")
  tab.click("Bring forward to today")
  expect tab.texts(css(".included h3")) == ["Post: 1, in 1 letter", "Email: 1"]
  expect tab.texts(css("tbody td:first-child")) == ["Kofi Mensah", "Tom Hale"]
}

test "a refusal that's recorded in another tab stops a list that was about to be locked" {
  tab = open_tab("/campaigns/{issue_42}")
  tab.click("Mark as sent")
  record_statement(open_tab("/"), margaret, "no newsletters")
  tab.click("Lock the list")
  expect tab.has_text(css(".toast"), "The list changed")
  expect tab.texts(css(".stage .badge")) == ["Draft"]
  expect tab.texts(css(".crowd h2")) == ["14 included", "12 left out"]
}

test "two tabs can't both send one campaign" {
  (first, second) = (open_tab("/campaigns/{issue_42}"), open_tab("/campaigns/{issue_42}"))
  first.click("Mark as sent")
  mark_as_sent(second)
  first.click("Lock the list")
  expect first.has_text(css(".toast"), "already been sent")
  first.visit("/campaigns")
  expect first.count(css(".sent li")) == 4
}

test "the downloads have a row for each letter, each email and each person considered" {
  tab = open_tab("/campaigns/{issue_42}")
  mark_as_sent(tab)
  post = download(tab, "Post list")
  expect post.size == 7 and post[1] == "Margaret Hale|4 Mill Lane, Ashcombe, AS1 2DW"
  expect post[5] == "Iain MacLeod & Morag MacLeod|3 Church Walk, Little Hythe, LH6 3RP"
  emails = download(tab, "Email list")
  expect emails.size == 7 and emails[1] == "Arun Nair|arun@example.org"
  everyone = download(tab, "Full record, with reasons")
  expect everyone.size == 27
  expect everyone[2] == "Tom Hale|Left out|||Said no on 19 Jan 2027 (phone call)"
  expect everyone[4] == "Arun Nair|Included|Email|arun@example.org|Agreed on 16 Nov 2025 (web form)"
  expect tab.downloads()[0].name == "2027-03-01-the-wren-issue-42-post.csv"
}

test "a letter to two spellings of a postcode is still one after a reload, and after one moves" {
  tab = open_tab("/")
  list = "Name,Address\nJo Kay,1 Elm St AB1 2CD\nAl Kay,1 Elm St ab12cd"
  preview_list(tab, list, ticks: "Newsletters, Post", signed_on: "2026-06-01")
  tab.click("Import 2 rows")
  tab.visit("/campaigns/{issue_42}")
  mark_as_sent(tab)
  change_detail(tab, second_added, "Address", "The Barn")
  tab.visit("/campaigns/{issue_42}")
  tab.reload()
  expect tab.texts(css(".included h3")) == ["Email: 6", "Post: 11, in 7 letters"]
  expect download(tab, "Post list")[7..] == ["Jo Kay & Al Kay|1 Elm St AB1 2CD"]
}

test "putting post first moves those who allow both" {
  tab = open_tab("/campaigns/{issue_42}")
  tab.click("Edit")
  tab.focus(css("dialog li:first-child button"))
  for key in ["space", "down", "space"] { tab.press(key) }
  tab.click("Save")
  expect tab.texts(css(".included h3")) == ["Post: 10, in 7 letters", "Email: 5"]
}

test "a draft with nobody on it can't be sent, and can be discarded" {
  tab = open_tab("/campaigns/{issue_42}")
  tab.click("Edit")
  for channel in ["Email", "Post", "Phone"] { tab.click(role(:checkbox, channel)) }
  tab.click("Save")
  expect tab.is_disabled("Mark as sent") and tab.is_visible("Nobody can be included.")
  tab.click("Discard")
  tab.click("Discard it")
  expect tab.texts(css(".drafts h3")) == ["Barn owl appeal", "Dawn chorus walk"]
}

test "a page that's left open overnight moves on to the next day" {
  tab = open_blank_tab()
  tab.set_time_zone("Pacific/Auckland")  // It's ten at night there.
  tab.visit("/campaigns/{issue_42}")
  expect tab.has_text(css(".stage"), "considered for 1 Mar 2027")
  wait(2h + 1m)
  expect tab.has_text(css(".stage"), "considered for 2 Mar 2027")
}

test "a draft whose day has passed is worked out for today, and can be sent" {
  tab = open_tab("/campaigns/{issue_42}")
  tab.click("Edit")
  tab.type("Goes out on", "2027-01-01")
  tab.click("Save")
  mark_as_sent(tab)
  expect tab.has_text(css(".stage"), "considered on 1 Mar 2027")
}

test "a name can't run as a formula in a download" {
  tab = open_tab("/")
  change_detail(tab, arun, "Name", "=SUM(A1)")
  tab.visit("/campaigns/{issue_42}")
  mark_as_sent(tab)
  expect download(tab, "Email list")[1] == "'=SUM(A1)|arun@example.org"
}

fn warnings(tab: BrowserTab) -> List<Text> {
  tab.visit("/campaigns/{issue_42}")
  tab.texts(css(".withdrawals"))
}

fn warning_for(names: Str) -> List<Text> {
  [
    "Don’t reuse this list. {names} couldn’t be sent the same thing today, or would need it sent to a different address or number.",
  ]
}

test "a sent list says not to reuse it once someone has left the address that it went to" {
  tab = open_tab("/campaigns/{issue_42}")
  mark_as_sent(tab)
  as_sent = downloads(tab)
  expect warnings(tab) == []
  change_detail(tab, arun, "Address", "The Barn")
  move_household(tab, glebe_close, "9 glebe close, fenny cross, FC24TU")
  expect warnings(tab) == []
  move_household(tab, mill_lane, "2 New Road, Ashcombe, AS1 3AA")
  expect warnings(tab) == warning_for("Margaret Hale")
  change_detail(tab, ben, "Email", "sutherland@example.org")
  expect warnings(tab) == warning_for("Margaret Hale and Ben Sutherland")
  expect downloads(tab) == as_sent
}
