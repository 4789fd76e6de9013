// Steps that the tests of several screens take.
import csv
import test_tabs { BrowserTab, css }

pub fn mark_as_sent(tab: BrowserTab) {
  tab.click("Mark as sent")
  tab.click("Lock the list")
}

// Gives each row's cells with bars between them.
pub fn download(tab: BrowserTab, item: Str) -> List<Text> {
  tab.click("Download")
  tab.click(item)
  files = tab.downloads()
  csv.rows(files[files.size - 1].text(), ',').map(cells => cells.join("|"))
}

pub fn choose_backup(tab: BrowserTab, contents: [u8]) {
  tab.visit("/settings")
  tab.click("Restore a backup")
  tab.add_file("backup.json", "application/json", contents)
  tab.type(css("input[type=file]"), "backup.json")
}

// Previews a list that was signed on 1 June 2026, for newsletters by post.
pub fn preview_old_list(tab: BrowserTab, lines: [Str]) {
  tab.visit("/import")
  tab.paste("The list", lines.join("\n"))
  tab.type("Signed on", "2026-06-01")
  for target in ["Newsletters", "Post", "Preview"] { tab.click(target) }
}

pub fn outcomes(tab: BrowserTab) -> List<Text> { tab.texts(css("tbody .badge")) }

// Previews a list for newsletters by email and post.
pub fn preview_newsletter_list(tab: BrowserTab, text: Str, signed_on: Str = "") {
  tab.visit("/import")
  tab.paste("The list", text)
  if not signed_on.is_empty() { tab.type("Signed on", signed_on) }
  for target in ["Newsletters", "Email", "Post", "Preview"] { tab.click(target) }
}

// What a preview says will happen to a row.
pub fn notes(tab: BrowserTab, row: Int) -> List<Text> {
  tab.texts(css("tbody tr:nth-child({row}) .notes p"))
}

pub fn included_in_issue_42(tab: BrowserTab) -> List<Text> {
  tab.visit("/campaigns/4")
  tab.texts(css("tbody td:first-child"))
}
