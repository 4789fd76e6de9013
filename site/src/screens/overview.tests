import test_tabs { BrowserTab, css, open_tab }
import ../sample { alice }
import ./helpers { strike_out }

with test_tabs

// The counts for one topic, by email, post, text and phone.
fn reach(tab: BrowserTab, row: Int) -> Text {
  tab.texts(css("main tr:nth-child({row}) .reach")).join(" ")
}

test "the grid counts only those who could be contacted today" {
  tab = open_tab("/")
  expect [1, 2, 3, 4].map(row => reach(tab, row)) == ["6 10 1 0", "3 8 0 0", "4 5 0 2", "2 3 0 0"]
  expect tab.texts(css(".quotes a")) == ["Alice Thornton", "Rosa Marín", "Dev Kapoor"]
}

test "a statement is taken down from the first screen, and the figures follow" {
  tab = open_tab("/")
  tab.type("Has someone been in touch?", "arun@")
  tab.press("enter")
  expect tab.is_visible("What did Arun Nair say?")
  tab.type("In their words", "no post")
  tab.click("Record it")
  expect reach(tab, 1) == "6 9 1 0"
  expect tab.texts(css(".quotes q"))[0] == "no post"
  expect tab.value("Has someone been in touch?") == ""
}

test "a tile is filled by its share of all the supporters" {
  tab = open_tab("/")
  ten_of_26 = css("main tr:first-child .by-post .level")
  expect tab.attribute(ten_of_26, "style") == "height: 38%;"
}

test "a statement that's struck out isn't among the latest" {
  tab = open_tab("/")
  strike_out(tab, alice, "the phone call of 26 Feb 2027")
  tab.click("Overview")
  expect tab.texts(css(".quotes a")) == ["Rosa Marín", "Dev Kapoor", "Ben Sutherland"]
}
