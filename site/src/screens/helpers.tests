// Steps that the tests of several screens take.
import csv
import test_tabs { BrowserTab, css, role }
import ../sample { issue_42 }

pub fn mark_as_sent(tab: BrowserTab) {
  tab.click("Mark as sent")
  tab.click("Lock the list")
}

// Gives each row's cells with bars between them.
pub fn download(tab: BrowserTab, item: Str) -> List<Text> {
  tab.click("Download")
  tab.click(item)
  files = tab.downloads()
  csv.rows(files[files.size - 1].text(), ',').map(cells => cells.join("|"))
}

pub fn downloads(tab: BrowserTab) -> List<List<Text>> {
  ["Post list", "Email list", "Full record, with reasons"].map(item => download(tab, item))
}

pub fn choose_backup(tab: BrowserTab, contents: [u8]) {
  tab.visit("/settings")
  tab.click("Restore a backup")
  tab.add_file("backup.json", "application/json", contents)
  tab.type(css("input[type=file]"), "backup.json")
}

// `ticks` has the topics and channels to tick, in order, as in "Newsletters, Post".
pub fn preview_list(tab: BrowserTab, text: Str, ticks: Str = "", signed_on: Str = "") {
  tab.visit("/import")
  tab.paste("The list", text)
  if not signed_on.is_empty() { tab.type("Signed on", signed_on) }
  for box in ticks.split_text(", ") {
    if not box.is_empty() { tab.click(box) }
  }

  tab.click("Preview")
}

pub fn outcomes(tab: BrowserTab) -> List<Text> { tab.texts(css("tbody .badge")) }

// What a preview says will happen to a row.
pub fn notes(tab: BrowserTab, row: Int) -> List<Text> {
  tab.texts(css("tbody tr:nth-child({row}) .notes p"))
}

pub fn included_in_issue_42(tab: BrowserTab) -> List<Text> {
  tab.visit("/campaigns/{issue_42}")
  tab.texts(css("tbody td:first-child"))
}

// Why someone is left out of a campaign, which is issue 42 unless another is given.
pub fn reason_for(tab: BrowserTab, name: Str, campaign: Int = issue_42) -> Text? {
  tab.visit("/campaigns/{campaign}?show=left_out")
  at = try tab.texts(css("tbody td:first-child")).find(name)
  tab.texts(css("tbody td:last-child"))[at]
}

pub fn channel_for(tab: BrowserTab, name: Str, campaign: Int = issue_42) -> Text? {
  tab.visit("/campaigns/{campaign}")
  at = try tab.texts(css("tbody td:first-child")).find(name)
  tab.texts(css("tbody td:nth-child(2)"))[at]
}

// Leaves the form open.
pub fn type_statement(tab: BrowserTab, person: Int, words: Str) {
  tab.visit("/supporters/{person}")
  tab.click("Record a statement")
  tab.type("In their words", words)
}

pub fn record_statement(tab: BrowserTab, person: Int, words: Str) {
  type_statement(tab, person, words)
  tab.click("Record it")
}

// `statement` is such as "the letter of 30 May 2025".
pub fn strike_out(tab: BrowserTab, person: Int, statement: Str) {
  tab.visit("/supporters/{person}")
  tab.click("Strike out {statement}")
  tab.click(css("dialog .danger"))
}

// It goes by the link, since a reload would lose a pasted list.
pub fn add_by_hand(tab: BrowserTab, name: Str, email: Str = "") {
  tab.click(role(:link, "Supporters"))
  tab.click("Add a supporter")
  tab.type(role(:field, "Name"), name)
  if not email.is_empty() { tab.type(role(:field, "Email"), email) }
  tab.click("Save")
}

// Leaves the form open.
pub fn type_detail(tab: BrowserTab, person: Int, field: Str, text: Str) {
  tab.visit("/supporters/{person}")
  tab.click("Edit details")
  tab.type(role(:field, field), text)
}

pub fn change_detail(tab: BrowserTab, person: Int, field: Str, text: Str) {
  type_detail(tab, person, field, text)
  tab.click("Save")
}

pub fn move_household(tab: BrowserTab, from: Str, to: Str) {
  tab.visit("/households")
  tab.click("Move {from}")
  tab.type("New address", to)
  tab.click("Save")
}

// Leaves the form open.
pub fn type_line(tab: BrowserTab, address: Str, line: Str) {
  tab.visit("/households")
  tab.click(css("button[aria-label$=' the line for {address}']"))
  tab.type(role(:field, "Addressed as"), line)
}

pub fn set_line(tab: BrowserTab, address: Str, line: Str) {
  type_line(tab, address, line)
  tab.click("Save")
}

pub fn lines_shown(tab: BrowserTab) -> List<Text> {
  tab.visit("/households")
  tab.texts(css(".addressed span"))
}

// The headings of the statements in someone's history, newest first.
pub fn statements_of(tab: BrowserTab, person: Int) -> List<Text> {
  tab.visit("/supporters/{person}")
  tab.texts(css(".said b"))
}

pub fn preview_report(tab: BrowserTab, kind: Str, text: Str, dated: Str = "", by: Str = "Email") {
  tab.visit("/opt-outs/report")
  tab.paste("The report", text)
  tab.type("It lists", kind)
  tab.type("Sent by", by)
  if not dated.is_empty() { tab.type("Report’s date", dated) }
  tab.click("Preview")
}

pub fn record_report(tab: BrowserTab, kind: Str, text: Str, dated: Str = "", by: Str = "Email") {
  preview_report(tab, kind, text, dated: dated, by: by)
  tab.click(css(".summary .primary"))
}

pub const opt_out_report = """
  Email Address,First Name,OPTIN_TIME,UNSUB_TIME
  ARUN@example.org,Arun,2025-11-16 10:00:00,2027-02-20 09:14:02
  dev@example.org,,2026-01-25 10:00:00,2027-02-21 18:30:00
  ben@example.org,Ben,,2027-01-10 08:00:00
  zoe@example.org,Zoe,,2027-02-22 12:00:00
  fatima.example.org,Fatima,,2027-02-22 12:00:00
  alice@example.org,Alice,,2027-03-02 12:00:00
  """

pub const bounce_report = "arun@example.org\nben@example.org\nm.hale@example.org"
