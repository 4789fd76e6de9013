// The example in README.md, step by step. The sample is dated back from today, and the example has
// to go the same way whenever it's tried.
import test_tabs { css, open_tab, role, wait }
import ./helpers { download, mark_as_sent }

with test_tabs

test "the README's example goes from a statement to a post list, at any time of year" {
  set_time_limit(120s)
  wait(24h * each(0, 120, 314))
  tab = open_tab("/")
  tab.type("Has someone been in touch?", "Morag")
  tab.press("enter")
  tab.type("In their words", "No newsletters. Events by post, once a month")
  expect tab.texts(css(".effect"))
    == ["Yes to events by post. No to newsletters. At most once a month."]
  tab.click("Record it")

  tab.click(role(:link, "Campaigns"))
  tab.click("The Wren, issue 42")
  tab.click(role(:tab, "Letters"))
  expect tab.texts(css("li:nth-child(5) .envelope b, li:nth-child(5) .unnamed"))
    == ["Iain MacLeod", "Not Morag MacLeod: said no"]

  mark_as_sent(tab)
  expect download(tab, "Post list") == [
    "Name|Post",
    "Margaret Hale|4 Mill Lane, Ashcombe, AS1 2DW",
    "Edith Okafor, Samuel Okafor & Grace Okafor|The Old Forge, Fenny Cross, FC2 9LB",
    "Hannah Weiss|7 Weir Cottages, Ashcombe, AS1 5HN",
    "Jamal Carter|7 Weir Cottages, Ashcombe, AS1 5HN",
    "Iain MacLeod|3 Church Walk, Little Hythe, LH6 3RP",
    "Joan Finch|9 Glebe Close, Fenny Cross, FC2 4TU",
  ]
}
