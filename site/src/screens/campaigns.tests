import test_tabs { css, open_tab, role }
import ../sample { new_campaign }

with test_tabs

test "drafts are listed soonest first, and sent mailings newest first" {
  tab = open_tab("/campaigns")
  expect tab.texts(css(".drafts small"))
    == ["Due now", "Planned for 22 Mar 2027", "Planned for 10 Apr 2027"]
  expect tab.texts(css(".sent h3"))
    == ["Hedge-laying day", "The Wren, issue 41", "Save the water meadows"]
  expect tab.texts(css(".drafts .figures"))[0] == "15 included, 11 left out"
  expect tab.texts(css(".sent .figures"))[0] == "5 included, 0 left out"
  widths = [1, 2, 3].map(
    part => tab.attribute(css(".drafts li:first-child .bar span:nth-child({part})"), "style")
      else ""
  )
  expect widths == ["flex-grow: 6;", "flex-grow: 9;", "flex-grow: 11;"]
}

test "a new campaign says how many it would reach, and then opens" {
  tab = open_tab("/campaigns")
  tab.click("New campaign")
  expect tab.is_visible("This would reach 15 of 26 people.")
  tab.type("Campaign name", "Pond dipping")
  tab.type("Topic", "Events")
  tab.type("Only these groups", "vol")
  tab.click(role(:option, "Volunteers"))
  tab.click(role(:checkbox, "Post"))
  tab.click(role(:checkbox, "Text"))
  expect tab.is_visible("This would reach 0 of 5 people.")
  tab.type("Goes out on", "2027-03-09")
  expect tab.is_visible("This would reach 5 of 5 people.")
  tab.click("Save")
  expect tab.address() == "/campaigns/{new_campaign}"
  expect tab.texts(css(".included h3")) == ["Email: 3", "Text: 2"]
}

test "a campaign needs a name, a channel and a day" {
  tab = open_tab("/campaigns")
  tab.click("New campaign")
  tab.click("Save")
  expect tab.is_visible("Give the campaign a name.")
  tab.type("Campaign name", "Pond dipping")
  for channel in ["Email", "Post"] { tab.click(role(:checkbox, channel)) }
  tab.click("Save")
  expect tab.is_visible("Tick at least one channel.")
  tab.click(role(:checkbox, "Post"))
  tab.type("Goes out on", "")
  tab.click("Save")
  expect tab.is_visible("Choose the day on which it will go out.")
}
