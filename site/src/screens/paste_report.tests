import test_tabs { css, open_tab, role }
import ../sample { arun, ben, chloe, dawn_chorus, dev, issue_42, margaret, niamh }
import ./helpers {
  bounce_report, change_detail, channel_for, downloads, included_in_issue_42, mark_as_sent, notes,
  opt_out_report, outcomes, preview_list, preview_report, reason_for, record_report,
  record_statement, statements_of, strike_out,
}

with test_tabs

test "a report of opt-outs is previewed, recorded and then known as a repeat" {
  tab = open_tab("/")
  preview_report(tab, "Opt-outs", opt_out_report)
  expect tab.texts(css("tbody td:first-child")) == ["1", "2", "3", "4", "5", "6"]
  expect outcomes(tab) == [
    "Supporter found", "Supporter found", "Supporter found", "Nobody has it", "Can’t be recorded",
    "Can’t be recorded",
  ]
  expect notes(tab, 1) == ["20 Feb 2027: No to everything by email, for Arun Nair"]
  expect notes(tab, 3)[1].starts_with("Ben Sutherland said yes on 3 Feb 2027")
  expect notes(tab, 6) == ["2 Mar 2027 is in the future."]
  expect tab.has_text(css(".headings"), "“Email Address, First Name, OPTIN_TIME, UNSUB_TIME”")
  expect included_in_issue_42(open_tab("/")).size == 15

  tab.click("Record 4 opt-outs")
  expect tab.is_visible("Recorded 4 of 6 rows.")
  tab.visit("/supporters")
  expect tab.is_visible("26 people in the book")
  expect channel_for(tab, "Arun Nair") == "Post" and channel_for(tab, "Ben Sutherland") == "Email"
  expect tab.texts(css(".crowd h2")) == ["14 included", "12 left out"]
  expect reason_for(tab, "Dev Kapoor") == "Said no on 21 Feb 2027 (mailer's report)"

  preview_report(tab, "Opt-outs", opt_out_report)
  expect outcomes(tab)[..4] == List<Text>.filled(4, "Repeat")
    and tab.is_disabled("Record 0 opt-outs")
}

test "an opt-out that's struck out isn't brought back by its report, or by its address" {
  tab = open_tab("/")
  record_report(tab, "Opt-outs", opt_out_report)
  strike_out(tab, dev, "the mailer's report of 21 Feb 2027")
  expect included_in_issue_42(tab).has("Dev Kapoor")

  record_report(tab, "Opt-outs", "{opt_out_report}\nnew@example.org,,,2027-02-22")
  for email in ["kapoor@example.org", "dev@example.org"] { change_detail(tab, dev, "Email", email) }
  expect included_in_issue_42(tab).has("Dev Kapoor")
  expect statements_of(tab, dev).count(heading => heading.starts_with("Mailer")) == 1
  expect tab.texts(css(".struck b")) == ["Mailer's report: dev@example.org"]
}

test "an opt-out finds who a mailing reached, and a bounce adds to the mailing's warning" {
  tab = open_tab("/campaigns/{issue_42}")
  mark_as_sent(tab)
  as_sent = downloads(tab)
  change_detail(tab, ben, "Email", "sutherland@example.org")
  record_report(tab, "Opt-outs", "ben@example.org", dated: "2027-03-01")
  expect statements_of(tab, ben)[0] == "Mailer's report: ben@example.org"
  expect reason_for(tab, "Ben Sutherland", campaign: dawn_chorus)
    == "Said no on 1 Mar 2027 (mailer's report)"

  record_report(tab, "Bounces", "fatima@example.org", dated: "2027-03-01")
  tab.visit("/campaigns/{issue_42}")
  expect tab.has_text(css(".withdrawals"), "list. Fatima Rahman and Ben Sutherland couldn’t")
  expect downloads(tab) == as_sent
}

test "a bounce belongs to the address, whatever its owner says and however it comes back" {
  set_time_limit(120s)
  tab = open_tab("/")
  before = [margaret, arun, ben].map(person => statements_of(tab, person))
  record_report(tab, "Bounces", bounce_report, dated: "2027-02-20")
  expect [margaret, arun, ben].map(person => statements_of(tab, person)) == before
  bounced = "Email bounced on 20 Feb 2027"
  expect tab.texts(css(".today span")) == ["No way to reach", bounced]
  expect channel_for(tab, "Arun Nair") == "Post" and channel_for(tab, "Margaret Hale") == "Post"
  expect reason_for(tab, "Ben Sutherland") == bounced

  record_statement(tab, ben, "newsletters by email")
  expect reason_for(tab, "Ben Sutherland") == bounced
  change_detail(tab, ben, "Email", "sutherland@example.org")
  expect tab.texts(css(".today span")) == ["Reachable"]
  expect channel_for(tab, "Ben Sutherland") == "Email"
  change_detail(tab, ben, "Email", "ben@example.org")
  expect reason_for(tab, "Ben Sutherland") == bounced

  change_detail(tab, arun, "Email", "")
  old_list = "Name;Address;Email\nArun Nair;18 Orchard Row, Wrenbury, WR4 7QT;arun@example.org"
  preview_list(tab, old_list, ticks: "Newsletters, Email, Post", signed_on: "2026-06-01")
  tab.click("Import 1 row")
  tab.visit("/supporters/{arun}")
  expect tab.texts(css(".facts dd"))[0] == "arun@example.org"
  expect channel_for(tab, "Arun Nair") == "Post"
}

test "a report about texts finds everyone at a number, however it's spelled" {
  tab = open_tab("/")
  change_detail(tab, chloe, "Phone", "07700 900111")
  record_report(tab, "Opt-outs", "+44 7700 900111", dated: "2027-02-20", by: "Text")
  record_report(tab, "Bounces", "447700900104", dated: "2027-02-20", by: "Text")
  for (person, name) in [(niamh, "Niamh Doyle"), (chloe, "Chloe Bennett")] {
    expect reason_for(tab, name, campaign: dawn_chorus)
      == "Said no on 20 Feb 2027 (mailer's report)"
    tab.visit("/supporters/{person}")
    expect tab.texts(css(".matrix td.by-text")) == List.filled(4, "No 20 Feb 2027")
  }

  expect tab.texts(css(".matrix td.by-email"))[0] == "Yes 2 Oct 2026"
  expect channel_for(tab, "Owen Pritchard", campaign: dawn_chorus) == "Email"
  expect channel_for(tab, "Mei Lin Chan", campaign: dawn_chorus) == "Text"
  expect tab.texts(css(".crowd h2"))[0] == "12 included"
}

test "a report needs an address and a kind, and going back keeps them" {
  tab = open_tab("/import")
  tab.click("Paste a mailer’s report")
  for (text, problem) in [
    ("", "Paste a report first."),
    ("\"a@b.org", "The report can’t be read"),
    ("07700 900104", "No email address was found."),
    ("a@b.org,1/2/2027\nc@b.org", "Say whether it lists opt-outs or bounces."),
  ] {
    tab.type("The report", text)
    tab.click("Preview")
    expect tab.has_text(role(:alert), problem)
  }

  tab.type("It lists", "Bounces")
  tab.click("Preview")
  expect notes(tab, 2) == ["It has no date. Go back and give the report’s."]
  tab.click("Back")
  tab.type("Dates in the report", "Month first: 03/04 is 4 March")
  tab.click("Preview")
  expect notes(tab, 1)[0].starts_with("2 Jan 2027: Bounced")
}

test "two tabs that preview one report record it once" {
  (first, second) = (open_tab("/"), open_tab("/"))
  preview_report(first, "Opt-outs", "dev@example.org", dated: "2027-02-20")
  preview_report(second, "Opt-outs", "dev@example.org\nben@example.org", dated: "2027-02-20")
  first.click("Record 1 opt-out")
  expect outcomes(second) == ["Repeat", "Supporter found"]
  second.click("Record 1 opt-out")
  for person in [dev, ben] {
    expect statements_of(first, person).count(heading => heading.starts_with("Mailer")) == 1
  }
}

test "a first line with an address that can't be read is a row, and not headings" {
  tab = open_tab("/")
  report = "Ben Sutherland <ben@example.org>\ndev@example.org"
  preview_report(tab, "Opt-outs", report, dated: "2027-02-25")
  expect outcomes(tab) == ["Can’t be recorded", "Supporter found"]
  expect tab.texts(css("tbody td:nth-child(2)")) == report.lines().map(line => Text(line))
  tab.click("Record 1 opt-out")
  expect tab.is_visible("Recorded 1 of 2 rows.") and not included_in_issue_42(tab).has("Dev Kapoor")
}

test "an opt-out isn't recorded for just one of the addresses in its row" {
  tab = open_tab("/")
  report = "ben@example.org, arun@example.org; dev@example.org"
  preview_report(tab, "Opt-outs", report, dated: "2027-02-25")
  expect outcomes(tab) == ["Can’t be recorded"] and tab.is_disabled("Record 0 opt-outs")
  expect notes(tab, 1) == ["It has more than one email address."]
  for name in ["ben", "arun", "dev"] { expect tab.has_text(css("tbody"), "{name}@example.org") }
}

test "a row isn't dated by the day of joining because its later date can't be read" {
  tab = open_tab("/")
  preview_report(tab, "Opt-outs", "dev@example.org,01/05/2025,02/20/2027", dated: "2027-02-25")
  expect outcomes(tab) == ["Can’t be recorded"]
  expect notes(tab, 1)[0].starts_with("“02/20/2027” can’t be read as a date.")
  tab.click("Back")
  tab.type("Dates in the report", "Month first: 03/04 is 4 March")
  for target in ["Preview", "Record 1 opt-out"] { tab.click(target) }
  expect reason_for(tab, "Dev Kapoor") == "Said no on 20 Feb 2027 (mailer's report)"
}

test "a date with full stops is read, but a status code isn't one" {
  tab = open_tab("/")
  record_report(tab, "Opt-outs", "dev@example.org,01.05.2025,20.02.2027", dated: "2027-02-25")
  expect reason_for(tab, "Dev Kapoor") == "Said no on 20 Feb 2027 (mailer's report)"
  record_report(tab, "Bounces", "5.7.27,null mx,fatima@example.org", dated: "2027-02-25")
  expect reason_for(tab, "Fatima Rahman") == "Email bounced on 25 Feb 2027"
}

test "the summary counts each outcome, and stays while a row couldn't be recorded" {
  tab = open_tab("/")
  report = "ben@example.org\nzoe@example.org\nBEN@example.org\nnobody"
  preview_report(tab, "Opt-outs", report, dated: "2027-02-25")
  expect tab.texts(css(".summary dl > div"))
    == ["1 Supporter found", "1 Nobody has it", "1 Repeat", "1 Can’t be recorded"]
  tab.click("Record 2 opt-outs")
  expect tab.is_visible("Recorded 2 of 4 rows.")
  expect tab.texts(css(".summary dl > div")) == ["3 Repeat", "1 Can’t be recorded"]
  expect tab.is_disabled("Record 0 opt-outs")
  for target in ["Start over", "Preview"] { tab.click(target) }
  expect tab.is_visible("Paste a report first.")
  names = included_in_issue_42(tab)
  expect names.size == 14 and not names.has("Ben Sutherland")
}

test "a number in a report needs ten digits, but no 0 before them" {
  tab = open_tab("/")
  preview_report(tab, "Opt-outs", "7700900109\n700900109", dated: "2027-02-25", by: "Text")
  expect notes(tab, 1) == ["25 Feb 2027: No to everything by text, for Mei Lin Chan"]
  expect notes(tab, 2) == ["None of its cells is a phone number of at least ten digits."]
}
