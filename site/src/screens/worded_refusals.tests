// Refusals in people's own words, in a pasted list and in the statement form.
import test_tabs { BrowserTab, css, open_tab }
import ../sample { margaret, owl_appeal }
import ./helpers {
  channel_for, included_in_issue_42, notes, outcomes, preview_list, type_statement,
}

with test_tabs

const devs_cells = "Dev Kapoor,dev@example.org"
const graces_cells = "Grace Okafor,grace@example.org"
const peters_cells = "Peter Novak,novak@example.org"

fn list_of(cells: Str, words: Str) -> Text { "Name,Email,Wishes\n{cells},\"{words}\"" }

// Leaves Margaret Hale's statement form open, and gives what it would record.
fn filled_in(tab: BrowserTab, words: Str) -> List<Text> {
  type_statement(tab, margaret, words)
  tab.texts(css(".effect"))
}

fn expect_handed_back(words: Str, clause: Str) -> BrowserTab {
  (tab, list) = (open_tab("/"), list_of(devs_cells, words))
  preview_list(tab, list, ticks: "Newsletters, Appeals, Email, Post", signed_on: "2027-02-25")
  expect outcomes(tab) == ["Can’t be imported"] and tab.is_disabled("Import 0 rows")
  expect notes(tab, 1) == ["“{clause}” wasn’t understood. Record this one by hand."]
  expect channel_for(tab, "Dev Kapoor", campaign: owl_appeal) is none
  tab
}

test "a refusal that doesn't say how its topic and its channel go together is handed back" {
  set_time_limit(120s)
  words = each(
    "No appeals or phone calls",
    "no appeals/calls",
    "No emails or appeals",
    "Please don't send me appeals or ring me",
    "No appeals-newsletters by email",
    "no news letter",
  )

  tab = expect_handed_back(words, words)
  expect filled_in(tab, words).is_empty()
  expect tab.texts(css(".unclear")) == ["Not understood: “{words}”. Reword it, or set it below."]
}

test "words that can only mean one thing are still read" {
  set_time_limit(120s)
  (words, meaning) = each(
    ("No appeals by post or phone", "No to appeals by post or phone."),
    ("no calls about events", "No to events by phone."),
    ("Don't call or text me", "No to everything by text or phone."),
    ("no e-mail", "No to everything by email."),
    ("Newsletters - by email", "Yes to newsletters by email."),
  )

  expect filled_in(open_tab("/"), words) == [meaning]
}

test "a dash after a no is a comma, so what follows is doubtful in a list" {
  words = "No appeals - newsletters by email"
  (tab, list) = (open_tab("/"), list_of(graces_cells, words))
  preview_list(tab, list, ticks: "Newsletters, Appeals, Email, Post", signed_on: "2027-02-25")
  expect notes(tab, 1) == [
    "25 Feb 2027: No to appeals",
    "“newsletters by email” is doubtful, so this row gives no yes. Record what they meant by hand.",
  ]
  tab.click("Import 1 row")
  expect channel_for(tab, "Grace Okafor") == "Post"
  expect channel_for(tab, "Grace Okafor", campaign: owl_appeal) is none
  expect filled_in(tab, words) == ["Yes to newsletters by email. No to appeals."]
}

test "what follows that dash isn't taken for part of the refusal" {
  (refusal, rest) = each(("No appeals", "post is fine"), ("no calls", "email is fine"))
  _ = expect_handed_back("{refusal} - {rest}", rest)
}

test "a full stop ends a sentence without a space after it" {
  words = "No appeals.Newsletters by email"
  (tab, list) = (open_tab("/"), list_of(graces_cells, words))
  preview_list(tab, list, ticks: "Newsletters, Appeals, Email, Post", signed_on: "2027-02-25")
  expect notes(tab, 1) == ["25 Feb 2027: Yes to newsletters by email. No to appeals"]
  expect filled_in(tab, words) == ["Yes to newsletters by email. No to appeals."]
}

test "a no beats the yes before it, and the list's ticks don't take its place" {
  set_time_limit(120s)
  (cells, words, meaning) = each(
    (peters_cells, "Newsletters by email. Please pause", "No to everything"),
    (peters_cells, "Newsletters by email. Please do not contact me", "No to everything"),
    (
      devs_cells,
      "Newsletters and appeals by email. No more appeals please",
      "Yes to newsletters by email. No to appeals",
    ),
    (devs_cells, "Events by email. No events", "No to events"),
  )

  (tab, list) = (open_tab("/"), list_of(cells, words))
  preview_list(tab, list, ticks: "Newsletters, Appeals, Email, Post", signed_on: "2027-02-25")
  expect notes(tab, 1) == ["25 Feb 2027: {meaning}"]
  tab.click("Import 1 row")
  expect included_in_issue_42(tab).size == 15
  expect channel_for(tab, "Dev Kapoor", campaign: owl_appeal) is none
}

test "a no beats the yes before it in the statement form too" {
  tab = open_tab("/")
  expect filled_in(tab, "Newsletters by post. Please pause") == ["No to everything."]
  tab.click("Record it")
  names = included_in_issue_42(tab)
  expect names.size == 14 and not names.has("Margaret Hale")
}
