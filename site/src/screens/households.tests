import test_tabs { css, open_tab }
import ../sample { issue_41, mill_lane, owl_appeal }

with test_tabs

test "each address is listed once, the fullest first" {
  tab = open_tab("/households")
  expect tab.texts(css("tbody td:nth-child(3)")).join("") == "33222211111"
  expect tab.texts(css("tbody tr:nth-child(2) .member > *"))
    == ["Owen Pritchard", "Hannah Weiss", "Own letter", "Jamal Carter"]
}

test "a move changes the letters of a draft, and not those that were sent" {
  tab = open_tab("/households")
  tab.click("Move {mill_lane}")
  tab.type("New address", ", ")
  tab.click("Save")
  expect tab.is_visible("Give the new address.")
  tab.type("New address", "The Barn, Wrenbury")
  tab.click("Save")

  first_envelope = css("li:first-child address > *")
  tab.visit("/campaigns/{owl_appeal}?show=letters")
  expect tab.texts(first_envelope) == ["Margaret Hale & Tom Hale", "The Barn", "Wrenbury"]
  tab.visit("/campaigns/{issue_41}?show=letters")
  expect tab.texts(first_envelope)
    == ["Margaret Hale & Tom Hale", "4 Mill Lane", "Ashcombe", "AS1 2DW"]
}
