import test_tabs { BrowserTab, css, open_tab }
import ./rules/helpers { date }
import ./sample { issue_42, tom }
import ./screens/helpers as steps { choose_backup }

with test_tabs

const newer_book = "\{ from a newer page"

test "a question that was already open can't save the sample over a book that can't be read" {
  (ask, accept) = each(("Discard", "Discard it"), ("Mark as sent", "Lock the list"))
  tab = open_tab("/campaigns/{issue_42}")
  tab.click(ask)
  tab.store_file("books/current", newer_book.bytes)
  tab.click(accept)
  expect tab.has_text(css(".toast"), "nothing was changed")
  expect tab.stored_file("books/current")?.text() == newer_book
}

// Restores a backup in which each id is someone or something else's.
fn restore_another_book(tab: BrowserTab) {
  backup = json.encode(Saved { book: sample.book(date("2027-03-01")) })
  choose_backup(tab, backup.replace("Hale", "Moss").replace("issue 42", "issue 7"))
  tab.click("Replace the book")
}

test "a form that was open while another tab restored a backup doesn't rename someone in it" {
  (first, second) = (open_tab("/supporters/{tom}"), open_tab("/"))
  first.click("Edit details")
  restore_another_book(second)
  if first.is_visible("Save") { first.click("Save") }
  second.visit("/supporters/{tom}")
  expect second.texts(css("h1")) == ["Tom Moss"]
}

test "nothing that was begun in one book is saved in the one that takes its place" {
  set_time_limit(120s)
  beginnings: List<(Text, List<Text>, Text)> = [
    ("/supporters/{tom}", ["Edit details"], "Save"),
    ("/supporters/{tom}", ["Record a statement", "Events by post: Not asked"], "Record it"),
    ("/supporters/{tom}", ["Strike out the phone call of 19 Jan 2027"], "Strike out"),
    ("/households", ["Add the line for 4 Mill Lane, Ashcombe, AS1 2DW"], "Save"),
    ("/campaigns/{issue_42}", ["Edit"], "Save"),
    ("/campaigns/{issue_42}", ["Discard"], "Discard it"),
    ("/campaigns/{issue_42}", ["Mark as sent"], "Lock the list"),
    ("/import", ["Try an example", "Preview"], "Import 5 rows"),
  ]

  (address, clicks, finish) = each(beginnings)
  tab = open_tab("/")
  tab.visit(address)
  for target in clicks { tab.click(target) }
  expect tab.is_visible(finish)
  restore_another_book(open_tab("/"))
  restored = tab.stored_file("books/current")?.text()
  if tab.is_visible(finish) { tab.click(finish) }
  expect restored is not none and tab.stored_file("books/current")?.text() == restored
}

test "a tab says that the book was replaced, and can then work in the new one" {
  tab = open_tab("/supporters/{tom}")
  restore_another_book(open_tab("/"))
  expect tab.texts(css("h1")) == ["The book was replaced in another tab"]
  for target in ["Open the new book", "Settings", "Save"] { tab.click(target) }
  expect tab.is_visible("Settings saved.")
}
