import test_tabs { BrowserTab, css, open_tab, wait }
import ../sample { dev }
import ./helpers {
  bounce_report, change_detail, choose_backup, included_in_issue_42, outcomes, preview_report,
  reason_for, record_report, statements_of,
}

with test_tabs

fn rows(tab: BrowserTab) -> List<Text> { tab.texts(css("tbody tr")) }

fn with_some_of_each() -> BrowserTab {
  tab = open_tab("/opt-outs")
  expect tab.is_visible("There are no opt-outs or bounces.")
  record_report(
    tab,
    "Opt-outs",
    "dev@example.org,1/2/2027\nzoe@example.org,5/2/2027\nDEV@example.org,9/2/2027",
  )
  record_report(tab, "Bounces", "dev@example.org", dated: "2027-02-10")
  record_report(tab, "Bounces", "447700900104", dated: "2027-02-20", by: "Text")
  tab
}

test "each address's opt-outs and bounces are listed, with their dates and whose they are" {
  tab = with_some_of_each()
  expect rows(tab) == [
    "447700900104 Bounce Text 20 Feb 2027 Owen Pritchard Clear",
    "dev@example.org Bounce Email 10 Feb 2027 Dev Kapoor Clear",
    "dev@example.org Opt-out Email 9 Feb 2027, 1 Feb 2027 Dev Kapoor Clear",
    "zoe@example.org Opt-out Email 5 Feb 2027 Nobody Clear",
  ]

  change_detail(tab, dev, "Email", "kapoor@example.org")
  tab.visit("/opt-outs")
  expect tab.texts(css("tbody td:nth-child(5)"))
    == ["Owen Pritchard", "Nobody", "Dev Kapoor (no longer has it)", "Nobody"]
}

test "a search finds an address, a name, or a number as the book spells it" {
  tab = with_some_of_each()
  for (search, found) in [
    ("ZOE@", "zoe@example.org"), ("pritchard", "447700900104"), ("07700 900104", "447700900104"),
  ] {
    tab.type("Search", search)
    wait(1s)
    expect tab.texts(css("tbody td:first-child")) == [found]
  }
}

test "clearing an address's opt-outs leaves its bounces, and the statements" {
  tab = with_some_of_each()
  tab.click("Clear the opt-outs for dev@example.org")
  expect tab.has_text(css("dialog"), "Clear the opt-outs for dev@example.org?")
  tab.click("Clear them")
  expect rows(tab).filter(row => row.contains("dev@"))
    == ["dev@example.org Bounce Email 10 Feb 2027 Dev Kapoor Clear"]
  expect statements_of(tab, dev).count(heading => heading.starts_with("Mailer")) == 2
}

fn back_up_and_restore(tab: BrowserTab) {
  tab.visit("/settings")
  tab.click("Download a backup")
  backup = tab.downloads().last()?.text() else panic("there's a download")
  for target in ["Start an empty book", "Replace the book"] { tab.click(target) }
  choose_backup(tab, backup)
  tab.click("Replace the book")
}

test "a bounce is cleared only after a yes, and then only a new date brings it back" {
  tab = open_tab("/")
  record_report(tab, "Bounces", bounce_report, dated: "2027-02-20")
  back_up_and_restore(tab)
  for answer in ["Cancel", "Clear them"] {
    tab.visit("/opt-outs")
    tab.click("Clear the bounces for ben@example.org")
    expect tab.has_text(css("dialog"), "Clear the bounces for ben@example.org?")
    tab.click(answer)
    expect included_in_issue_42(tab).has("Ben Sutherland") == (answer == "Clear them")
  }

  back_up_and_restore(tab)
  preview_report(tab, "Bounces", bounce_report, dated: "2027-02-20")
  expect outcomes(tab) == ["Repeat", "Repeat", "Repeat"] and tab.is_disabled("Record 0 bounces")
  expect included_in_issue_42(tab).has("Ben Sutherland")
  record_report(tab, "Bounces", bounce_report, dated: "2027-02-25")
  expect reason_for(tab, "Ben Sutherland") == "Email bounced on 25 Feb 2027"
}
