import test_tabs { css, open_tab }

with test_tabs

test "each row shows where that supporter stands on each topic" {
  tab = open_tab("/supporters?search=alice")
  expect tab.is_visible("26 people in the book")
  marks = [2, 3, 4, 5].map(
    column => tab.attribute(css("td:nth-child({column}) .marks"), "aria-label") else ""
  )
  expect marks
    == ["Email: yes", "Email: no, Post: no, Text: no, Phone: no", "Email: yes", "Email: yes"]

  // The tests' clock says 1 March 2027, which is the day that her pause until spring ends.
  expect tab.texts(css("tbody .status")) == ["Reachable"]
  expect tab.texts(css("tbody td:last-child")) == ["29 Dec 2026"]
}

test "the list can be narrowed by status, and searched by address or group" {
  tab = open_tab("/supporters?filter=status:resting")
  expect tab.texts(css(".row-link"))
    == ["Chloe Bennett", "Mei Lin Chan", "Niamh Doyle", "Owen Pritchard", "Priya Nair"]
  tab.visit("/supporters?filter=status:unreachable")
  expect tab.texts(css(".row-link")) == ["Peter Novak"]
  tab.visit("/supporters?filter=status:closed")
  expect tab.texts(css(".row-link")) == ["Walter Finch"]
  tab.visit("/supporters?search=weir+donors")
  expect tab.texts(css(".row-link")) == ["Jamal Carter"]
}
