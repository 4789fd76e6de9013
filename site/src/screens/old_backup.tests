// old_backup.json was downloaded from the page's first version, and mustn't be made again. It's the
// sample, with Jo Kay at "AB1 2CD" and Al Kay at "ab12cd", after issue 42 went to them separately.
import test_tabs { BrowserTab, css, open_tab, role }
import ../sample { ben, church_walk, dev, issue_42 }
import ./helpers {
  change_detail, choose_backup, download, lines_shown, record_report, set_line, statements_of,
}

with test_tabs

const old_backup: [u8] = embed "old_backup.json"

fn restored() -> BrowserTab {
  tab = open_tab("/")
  choose_backup(tab, old_backup)
  tab.click("Replace the book")
  tab
}

fn expect_issue_42_as_it_went_out(tab: BrowserTab) {
  tab.visit("/campaigns/{issue_42}?show=letters")
  expect tab.texts(css(".included h3")) == ["Email: 6", "Post: 11, in 8 letters"]
  expect tab.texts(css(".letter")) == ["MH", "EO SO GO", "HW", "JC", "IM MM", "JF", "JK", "AK"]
  expect tab.texts(css(".envelope b"))[6..] == ["Jo Kay", "Al Kay"]
  expect download(tab, "Post list") == [
    "Name|Post",
    "Margaret Hale|4 Mill Lane, Ashcombe, AS1 2DW",
    "Edith Okafor, Samuel Okafor & Grace Okafor|The Old Forge, Fenny Cross, FC2 9LB",
    "Hannah Weiss|7 Weir Cottages, Ashcombe, AS1 5HN",
    "Jamal Carter|7 Weir Cottages, Ashcombe, AS1 5HN",
    "Iain MacLeod & Morag MacLeod|3 Church Walk, Little Hythe, LH6 3RP",
    "Joan Finch|9 Glebe Close, Fenny Cross, FC2 4TU",
    "Jo Kay|1 Elm Street, AB1 2CD",
    "Al Kay|1 Elm Street, ab12cd",
  ]
}

test "a mailing in an old backup keeps the envelopes that it went out with" {
  expect_issue_42_as_it_went_out(restored())
}

test "so does one in a book that the old page left in the browser" {
  tab = open_tab("/")
  tab.store_file("books/current", old_backup)
  expect_issue_42_as_it_went_out(tab)
}

test "those whom a postcode's space kept apart are one household from now on" {
  tab = restored()
  tab.visit("/households")
  expect tab.texts(css("tbody .member a")).count(name => name.ends_with("Kay")) == 2
  expect tab.texts(css("tbody td:first-child")).filter(address => address.contains("Elm"))
    == ["1 Elm Street, AB1 2CD"]

  tab.visit("/campaigns")
  tab.click("New campaign")
  tab.type("Campaign name", "The Wren, issue 43")
  tab.click(role(:checkbox, "Email"))
  tab.type("Goes out on", "2027-04-01")
  tab.click("Save")
  tab.click(role(:tab, "Letters"))
  expect tab.texts(css(".envelope b")).filter(names => names.contains("Kay")) == ["Jo Kay & Al Kay"]

  // The book has been saved again since it was restored.
  expect_issue_42_as_it_went_out(tab)
}

test "an old mailing doesn't take a postcode's spelling for a move" {
  tab = restored()
  tab.visit("/campaigns/{issue_42}")
  expect tab.is_visible("Sent") and not tab.is_visible(css(".withdrawals"))
}

test "an old book has no opt-outs or bounces, and its mailings show whom one is from" {
  tab = restored()
  tab.visit("/opt-outs")
  expect tab.is_visible("There are no opt-outs or bounces.")
  change_detail(tab, ben, "Email", "sutherland@example.org")
  record_report(tab, "Opt-outs", "ben@example.org", dated: "2027-03-01")
  expect statements_of(tab, ben)[0] == "Mailer's report: ben@example.org"
}

test "an old book has no lines, and a new one doesn't reach its mailings" {
  tab = restored()
  expect lines_shown(tab).is_empty()
  set_line(tab, church_walk, "Mr and Mrs MacLeod")
  expect lines_shown(tab) == ["Mr and Mrs MacLeod"]
  expect_issue_42_as_it_went_out(tab)
}

test "a statement stays as it was read, though its words would now be handed back" {
  tab = open_tab("/")
  choose_backup(tab, old_backup.replace("No more appeals please", "No appeals or phone calls"))
  tab.click("Replace the book")
  tab.visit("/supporters/{dev}")
  expect tab.texts(css("q"))[0] == "No appeals or phone calls"
  expect tab.texts(css(".timeline p"))[..2] == ["Sent by email to dev@example.org", "No to appeals"]
}
