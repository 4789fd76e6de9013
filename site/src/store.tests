import test_tabs { css, open_tab }

with test_tabs

const newer_book = "\{ from a newer page"

test "a question that was already open can't save the sample over a book that can't be read" {
  (ask, accept) = each(("Discard", "Discard it"), ("Mark as sent", "Lock the list"))
  tab = open_tab("/campaigns/4")
  tab.click(ask)
  tab.store_file("books/current", newer_book.bytes)
  tab.click(accept)
  expect tab.has_text(css(".toast"), "nothing was changed")
  expect tab.stored_file("books/current")?.text() == newer_book
}
