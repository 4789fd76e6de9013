// A household's "Addressed as" line, from the Households screen to the envelope.
import test_tabs { BrowserTab, css, open_tab, role }
import ../sample {
  church_walk, george, glebe_close, iain, issue_41, issue_42, mill_lane, morag, old_forge,
  owl_appeal, tom, walter,
}
import ./helpers {
  change_detail, choose_backup, download, downloads, lines_shown, mark_as_sent, move_household,
  record_statement, set_line, type_detail, type_line,
}

with test_tabs

const six_names: List<Text> = [
  "Margaret Hale", "The Okafor family", "Hannah Weiss", "Jamal Carter", "Mr and Mrs MacLeod",
  "Joan Finch",
]

fn with_two_lines() -> BrowserTab {
  tab = open_tab("/")
  set_line(tab, church_walk, "Mr and Mrs MacLeod")
  set_line(tab, old_forge, "The Okafor family")
  tab
}

fn envelopes(tab: BrowserTab, campaign: Int) -> List<Text> {
  tab.visit("/campaigns/{campaign}?show=letters")
  tab.texts(css(".envelope b"))
}

fn macleods_envelope(tab: BrowserTab) -> List<Text> {
  tab.visit("/campaigns/{issue_42}?show=letters")
  tab.texts(css("li:nth-child(5) address > *"))
}

fn expect_counts(tab: BrowserTab, included: Int, letters: Int) {
  expect envelopes(tab, issue_42).size == letters
  expect tab.texts(css(".included h2")) == ["{included} included"]
  expect tab.texts(css(".included h3"))[1].ends_with(", in {letters} letters")
}

test "lines are shown, and address a draft's letters but not a sent mailing's" {
  tab = with_two_lines()
  expect lines_shown(tab) == ["The Okafor family", "Mr and Mrs MacLeod"]
  expect_counts(tab, 15, 6)
  expect envelopes(tab, issue_42) == six_names
  expect envelopes(tab, issue_41).has("Iain MacLeod & Morag MacLeod")
  tab.visit("/campaigns/{issue_42}")
  expect tab.texts(css("tbody td:first-child")).filter(name => name.contains("MacLeod"))
    == ["Iain MacLeod", "Morag MacLeod"]
}

test "a sent mailing keeps the lines that it went with, and isn't out of date when they change" {
  tab = with_two_lines()
  tab.visit("/campaigns/{issue_42}")
  mark_as_sent(tab)
  sent = downloads(tab)
  expect sent[0][1..].map(row => Text(row.cut('|').0)) == six_names
  expect sent[2].filter(row => row.contains("MacLeod")).map(row => Text(row.cut('|').0))
    == ["Iain MacLeod", "Morag MacLeod"]

  set_line(tab, church_walk, "The MacLeods")
  set_line(tab, old_forge, "")
  expect lines_shown(tab) == ["The MacLeods"]
  expect envelopes(tab, issue_42) == six_names
  expect downloads(tab) == sent
  expect tab.is_visible("Sent") and not tab.is_visible(css(".withdrawals"))
}

test "a line is trimmed, refused if it has over 60 characters, and removed by a blank" {
  tab = open_tab("/")
  set_line(tab, church_walk, "  Iain and Morag  ")
  expect macleods_envelope(tab)[0] == "Iain and Morag"
  tab.visit("/households")
  tab.click("Change the line for {church_walk}")
  expect tab.value(role(:field, "Addressed as")) == "Iain and Morag"
  tab.type(role(:field, "Addressed as"), "M".repeat(61))
  tab.click("Save")
  expect tab.is_visible("A line can have at most 60 characters, and this has 61.")
  tab.click("Cancel")
  expect macleods_envelope(tab)[0] == "Iain and Morag"
  set_line(tab, church_walk, "M".repeat(60))
  expect macleods_envelope(tab)[0] == "M".repeat(60)
  set_line(tab, church_walk, "")
  expect macleods_envelope(tab)[0] == "Iain MacLeod & Morag MacLeod"
}

test "a line moves with its household, until they join another" {
  tab = with_two_lines()
  next_door = "5 Church Walk, Little Hythe, LH6 3RP"
  move_household(tab, church_walk, next_door)
  expect macleods_envelope(tab)
    == ["Mr and Mrs MacLeod", "5 Church Walk", "Little Hythe", "LH6 3RP"]
  move_household(tab, next_door, "12 Alder Court, Wrenbury, WR4 2GX")
  expect lines_shown(tab) == ["The Okafor family"]
  expect macleods_envelope(tab)
    == ["Iain MacLeod & Morag MacLeod", "12 Alder Court", "Wrenbury", "WR4 2GX"]
}

test "someone who lives alone has a line until they ask for their own letter, or leave" {
  (tab, pound_lane) = (open_tab("/"), "2 Pound Lane, Ashcombe, AS1 3AB")
  change_detail(tab, george, "Address", pound_lane)
  set_line(tab, pound_lane, "The Rev. G. Ellery")
  expect_counts(tab, 16, 7)
  expect envelopes(tab, issue_42)[6] == "The Rev. G. Ellery"

  record_statement(tab, george, "a letter of my own")
  expect envelopes(tab, issue_42)[6] == "George Ellery"
  expect lines_shown(tab) == ["The Rev. G. Ellery"]

  for address in ["", pound_lane] { change_detail(tab, george, "Address", address) }
  expect lines_shown(tab).is_empty() and tab.is_visible("Add the line for {pound_lane}")
}

test "a backup holds the lines" {
  tab = with_two_lines()
  tab.visit("/settings")
  for target in ["Download a backup", "Start an empty book", "Replace the book"] {
    tab.click(target)
  }

  expect lines_shown(tab).is_empty()
  choose_backup(tab, tab.downloads()[0].text())
  tab.click("Replace the book")
  tab.reload()
  expect lines_shown(tab) == ["The Okafor family", "Mr and Mrs MacLeod"]
  expect envelopes(tab, issue_42) == six_names
}

// Tom has refused newsletters, Walter has died, Grace has refused appeals, and Morag never agreed
// to them.
test "a line isn't on a letter that someone at the address hasn't agreed to" {
  tab = with_two_lines()
  set_line(tab, mill_lane, "Mr and Mrs Hale")
  set_line(tab, glebe_close, "Mr and Mrs Finch")
  expect envelopes(tab, issue_42) == six_names
  expect envelopes(tab, owl_appeal) == [
    "Mr and Mrs Hale",
    "Arun Nair",
    "Edith Okafor & Samuel Okafor",
    "Jamal Carter",
    "Iain MacLeod",
    "Joan Finch",
  ]
}

fn left_off(tab: BrowserTab, campaign: Int) -> List<Text> {
  tab.visit("/campaigns/{campaign}?show=letters")
  tab.texts(css(".unnamed")).filter(note => note.contains("left off"))
}

test "a draft says which lines are left off, though not from someone's own letter" {
  tab = with_two_lines()
  set_line(tab, "7 Weir Cottages, Ashcombe, AS1 5HN", "All at number 7")
  expect left_off(tab, issue_42)
    == ["“All at number 7” is left off, as not everyone there could be sent this."]
  expect left_off(tab, owl_appeal).size == 3
  expect left_off(tab, issue_41).is_empty()
}

test "the form for a move says which lines would be lost" {
  tab = with_two_lines()
  tab.click("Move {church_walk}")
  for (to, lost) in [
    (old_forge, "“Mr and Mrs MacLeod” and “The Okafor family”"),
    ("12 Alder Court, Wrenbury, WR4 2GX", "“Mr and Mrs MacLeod”"),
  ] {
    tab.type("New address", to)
    expect tab.texts(css("dialog .warning"))
      == ["People already live there, so {lost} won’t be kept."]
  }

  for to in ["The Barn", church_walk.upper_ascii()] {
    tab.type("New address", to)
    expect not tab.is_visible(css("dialog .warning"))
  }
}

test "a form that's left as it was doesn't undo another tab's line" {
  tab = with_two_lines()
  type_line(tab, church_walk, "Mr and Mrs MacLeod")
  set_line(open_tab("/"), church_walk, "The MacLeods")
  tab.click("Save")
  expect lines_shown(tab) == ["The Okafor family", "The MacLeods"]
}

test "a line isn't given to those whom another tab has just moved in" {
  (tab, other) = (open_tab("/"), open_tab("/"))
  type_line(tab, church_walk, "Mr and Mrs MacLeod")
  move_household(other, church_walk, "The Barn")
  move_household(other, old_forge, church_walk)
  tab.click("Save")
  expect tab.is_visible("This household was changed in another tab. Cancel, and look again.")
  expect lines_shown(other).is_empty()
}

test "a list isn't locked with a line that changed while the question was open" {
  tab = open_tab("/campaigns/{issue_42}")
  tab.click("Mark as sent")
  set_line(open_tab("/"), church_walk, "The MacLeods")
  tab.click("Lock the list")
  expect tab.has_text(css(".toast"), "The list changed while you were deciding.")
}

// Leaves the form open, and gives its warnings.
fn type_address(tab: BrowserTab, person: Int, address: Str) -> List<Text> {
  type_detail(tab, person, "Address", address)
  tab.texts(css("dialog .warning"))
}

fn will_go(line: Str) -> List<Text> {
  ["They’re leaving their household, so its line “{line}” will go."]
}

test "a line goes when someone's address is deleted, and their form says so first" {
  tab = open_tab("/")
  set_line(tab, glebe_close, "Walter and Joan Finch")
  warnings = type_address(tab, walter, "")
  tab.click("Save")
  expect envelopes(tab, issue_42)[5] == "Joan Finch"
  expect lines_shown(tab).is_empty() and warnings == will_go("Walter and Joan Finch")
  set_line(tab, glebe_close, "Mrs J. Finch")
  expect envelopes(tab, issue_42)[5] == "Mrs J. Finch"
}

test "a line goes when someone moves out, and doesn't go with them" {
  tab = open_tab("/")
  set_line(tab, mill_lane, "Mr and Mrs Hale")
  warnings = type_address(tab, tom, "8 Far Field")
  tab.click("Save")
  expect envelopes(tab, issue_42)[0] == "Margaret Hale"
  expect lines_shown(tab).is_empty() and warnings == will_go("Mr and Mrs Hale")
}

test "another spelling keeps a line, and a sent mailing keeps one that has gone" {
  tab = open_tab("/")
  set_line(tab, church_walk, "Mr and Mrs MacLeod")
  expect type_address(tab, iain, church_walk.upper_ascii()).is_empty()
  tab.click("Save")
  expect lines_shown(tab) == ["Mr and Mrs MacLeod"]

  tab.visit("/campaigns/{issue_42}")
  mark_as_sent(tab)
  change_detail(tab, morag, "Address", "")
  expect lines_shown(tab).is_empty()
  expect envelopes(tab, issue_42)[4] == "Mr and Mrs MacLeod"
  expect download(tab, "Post list")[5].starts_with("Mr and Mrs MacLeod|")
}

test "a form only warns of a line that saving it would remove, whatever another tab has done" {
  tab = open_tab("/")
  set_line(tab, church_walk, "Mr and Mrs MacLeod")
  expect type_address(tab, tom, church_walk).is_empty()
  expect type_address(tab, iain, church_walk).is_empty()
  move_household(open_tab("/"), church_walk, "The Barn")
  expect not tab.is_visible(css("dialog .warning"))
  tab.type(role(:field, "Address"), church_walk.upper_ascii())
  expect tab.texts(css("dialog .warning")) == will_go("Mr and Mrs MacLeod")
  tab.click("Save")
  expect lines_shown(tab).is_empty()
}
