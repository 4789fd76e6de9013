// The mailer's report has an opt-out of 22 February for Zoe, who isn't in the book.
import test_tabs { css, open_tab }
import ../sample { first_added }
import ./helpers {
  add_by_hand, included_in_issue_42, notes, opt_out_report, outcomes, preview_list, record_report,
  statements_of,
}

with test_tabs

const zoe = first_added
const zoes_row = "Zoe Park,zoe@example.org"
const zoes_opt_out = "Mailer's report: zoe@example.org"

test "a sign-up list's preview says that a remembered no stands" {
  tab = open_tab("/")
  record_report(tab, "Opt-outs", opt_out_report)
  preview_list(tab, zoes_row, ticks: "Newsletters, Email, Post", signed_on: "2026-06-01")
  expect outcomes(tab) == ["Refusal stands"]
  expect notes(tab, 1) == [
    "1 Jun 2026: Yes to newsletters by email",
    "Said no on 22 Feb 2027 (mailer's report), which stands for newsletters by email",
    "Gets the opt-out of 22 Feb 2027 for zoe@example.org, a no to everything by email",
  ]
}

test "only a later yes outranks an opt-out, whichever is pasted first" {
  set_time_limit(120s)
  (signed_on, is_report_first) = (each("2026-06-01", "2027-02-22", "2027-02-23"), each(true, false))
  tab = open_tab("/")
  if is_report_first { record_report(tab, "Opt-outs", opt_out_report) }
  preview_list(tab, zoes_row, ticks: "Newsletters, Email, Post", signed_on: signed_on)
  tab.click("Import 1 row")
  if not is_report_first { record_report(tab, "Opt-outs", opt_out_report) }
  expect statements_of(tab, zoe).sorted() == [zoes_opt_out, "Sign-up list"]
  expect included_in_issue_42(tab).has("Zoe Park") == (signed_on == "2027-02-23")
}

test "someone who's added by hand gets the opt-out, unless it has been cleared" {
  is_cleared = each(false, true)
  tab = open_tab("/")
  record_report(tab, "Opt-outs", opt_out_report)
  if is_cleared {
    for target in ["Opt-outs", "Clear the opt-outs for zoe@example.org", "Clear them"] {
      tab.click(target)
    }
  }

  add_by_hand(tab, "Zoe Park", email: "zoe@example.org")
  expect tab.texts(css("h1")) == ["Zoe Park"]
  expect tab.texts(css(".timeline time, .said b"))
    == if is_cleared { [] } else { ["22 Feb 2027", zoes_opt_out] }
}
