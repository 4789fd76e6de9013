import test_tabs { BrowserTab, css, open_tab }
import ./rules/helpers { date }
import ./screens/helpers as steps { choose_backup }

with test_tabs

const newer_book = "\{ from a newer page"

test "a question that was already open can't save the sample over a book that can't be read" {
  (ask, accept) = each(("Discard", "Discard it"), ("Mark as sent", "Lock the list"))
  tab = open_tab("/campaigns/4")
  tab.click(ask)
  tab.store_file("books/current", newer_book.bytes)
  tab.click(accept)
  expect tab.has_text(css(".toast"), "nothing was changed")
  expect tab.stored_file("books/current")?.text() == newer_book
}

// Restores a backup in which each id is someone or something else's.
fn restore_another_book(tab: BrowserTab) {
  backup = json.encode(Saved { book: sample.book(date("2027-03-01")) })
  choose_backup(tab, backup.replace("Hale", "Moss").replace("issue 42", "issue 7"))
  tab.click("Replace the book")
}

test "a form that was open while another tab restored a backup doesn't rename someone in it" {
  (first, second) = (open_tab("/supporters/1"), open_tab("/"))
  first.click("Edit details")
  restore_another_book(second)
  if first.is_visible("Save") { first.click("Save") }
  second.visit("/supporters/1")
  expect second.texts(css("h1")) == ["Tom Moss"]
}
