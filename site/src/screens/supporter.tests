import test_tabs { css, open_tab }
import ../sample { hannah, lucy, peter, priya, rosa, tom, unknown_id }
import ./helpers { included_in_issue_42, record_statement, strike_out }

with test_tabs

test "the grid shows the answer that stands, and when it was given" {
  tab = open_tab("/supporters/{tom}")
  expect tab.texts(css(".matrix tbody tr:nth-child(1) td")) == List.filled(4, "No 19 Jan 2027")
  expect tab.texts(css(".matrix tbody tr:nth-child(2) td"))
    == ["Not asked", "Yes 19 Jan 2027", "Not asked", "Not asked"]
  expect tab.texts(css(".facts dd")) == [
    "None", "07700 900101", "4 Mill Lane, Ashcombe, AS1 2DW", "Margaret Hale", "Members",
    "As often as usual", "Shares a household letter",
  ]
}

test "the history has statements and mailings, newest first" {
  tab = open_tab("/supporters/{tom}")
  expect tab.texts(css(".timeline time"))
    == ["19 Jan 2027", "29 Dec 2026", "22 Oct 2026", "30 May 2025"]
  expect tab.texts(css(".timeline p")) == [
    "Yes to appeals by post",
    "No to newsletters",
    "Sent by post to 4 Mill Lane, Ashcombe, AS1 2DW",
    "Sent by post to 4 Mill Lane, Ashcombe, AS1 2DW",
    "Yes to newsletters and appeals by post",
    "Since overruled for newsletters by post",
  ]
}

test "the heading says why someone can't be contacted today" {
  tab = open_tab("/supporters/{rosa}")
  expect tab.texts(css(".today span")) == ["Paused", "Asked for nothing until 20 May 2027"]
  tab.visit("/supporters/{priya}")
  expect tab.texts(css(".today span"))
    == ["Resting", "Contacted on 23 Feb 2027, so resting until 9 Mar 2027"]
  tab.visit("/supporters/{unknown_id}")
  expect tab.is_visible("There’s no such supporter")
}

test "a statement can be struck out, after a question, and reinstated after a reload" {
  tab = open_tab("/supporters/{tom}")
  newsletter_by_post = css(".matrix tbody tr:nth-child(1) .by-post")
  tab.click("Strike out the phone call of 19 Jan 2027")
  tab.click("Cancel")
  expect tab.texts(newsletter_by_post) == ["No 19 Jan 2027"]

  tab.click("Strike out the phone call of 19 Jan 2027")
  tab.click(css("dialog .danger"))
  tab.reload()
  expect tab.texts(newsletter_by_post) == ["Yes 30 May 2025"]
  tab.click("Reinstate the phone call of 19 Jan 2027")
  tab.click("Reinstate it")
  expect tab.texts(newsletter_by_post) == ["No 19 Jan 2027"]
}

test "a page shows someone's own limits, and the mailings that they were left out of" {
  tab = open_tab("/supporters/{lucy}")
  expect tab.texts(css(".facts dd")).has("At most once a quarter")
  expect tab.texts(css(".timeline p"))[0]
    == "Left out. Contacted on 22 Oct 2026, so resting until 21 Jan 2027"
  tab.visit("/supporters/{hannah}")
  expect tab.texts(css(".facts dd")).last() == "Wants a letter of their own"
}

test "reinstating a statement asks first, by name, and only a yes does it" {
  tab = open_tab("/")
  record_statement(tab, peter, "newsletters by email")
  strike_out(tab, peter, "the phone call of 1 Mar 2027")

  tab.click("Reinstate the phone call of 1 Mar 2027")
  expect tab.has_text(css("dialog"), "Peter Novak may then be contacted again")
  answer = each("Cancel", "escape", "Reinstate it")
  if answer == "escape" { tab.press(answer) } else { tab.click(answer) }
  expect included_in_issue_42(tab).has("Peter Novak") == (answer == "Reinstate it")
}
