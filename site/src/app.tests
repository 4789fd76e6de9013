import test_tabs { css, open_tab, role }
import ./sample { alice, issue_42, margaret }

with test_tabs

test "an unknown address offers a way back" {
  expect open_tab("/nowhere").is_visible("Go to the overview")
}

test "each link in the frame leads to its screen, and is then marked" {
  tab = open_tab("/supporters/{alice}")
  for (link, heading) in [
    ("Overview", "Wren Valley Wildlife Trust"),
    ("Supporters", "Supporters"),
    ("Households", "Households"),
    ("Campaigns", "Campaigns"),
    ("Import", "Import a sign-up list"),
    ("Opt-outs", "Opt-outs and bounces"),
    ("Settings", "Settings"),
  ] {
    tab.click(role(:link, link))
    expect tab.texts(css("h1")) == [heading]
      and tab.texts(css("nav [aria-current]")).first() == link
  }
}

const screens: List<Text> = [
  "/", "/supporters", "/supporters/{alice}", "/households", "/campaigns", "/campaigns/{issue_42}",
  "/campaigns/{issue_42}?show=letters", "/import", "/opt-outs", "/opt-outs/report", "/settings",
]

test "every screen fits a phone" {
  set_time_limit(120s)
  tab = open_tab("/")
  tab.resize(360, 740)
  for address in screens {
    tab.visit(address)
    expect tab.is_visible(css("h1")) and not tab.overflows_horizontally(css("html"))
  }
}

test "clicking and typing at random breaks nothing" {
  set_time_limit(120s)
  open_tab(each("/supporters/{alice}", "/campaigns/{issue_42}", "/import")).run_random_steps(40)
}

data Edit { field: Text, text: Text }

fn edit_in_two_tabs(address: Str, button: Str, one: Edit, other: Edit) {
  if one == other { return }
  (first, second) = (open_tab(address), open_tab(address))
  first.click(button)
  second.click(button)
  first.type(one.field, one.text)
  second.type(other.field, other.text)
  typed = (first.value(one.field), second.value(other.field))
  second.click("Save")
  first.click("Save")
  first.click(button)
  expect (first.value(one.field), first.value(other.field)) == typed
}

test "two tabs that change different details of a supporter keep both" {
  set_time_limit(120s)
  edits: List<Edit> = [
    Edit { field: "Name", text: "Meg Hale" },
    Edit { field: "Email", text: "meg@example.org" },
    Edit { field: "Phone", text: "01632 960999" },
    Edit { field: "Address", text: "The Barn" },
    Edit { field: "Record", text: "Closed: Gone away" },
  ]
  edit_in_two_tabs("/supporters/{margaret}", "Edit details", each(edits), each(edits))
}

test "two tabs that change different parts of a campaign keep both" {
  set_time_limit(120s)
  edits: List<Edit> = [
    Edit { field: "Campaign name", text: "Spring news" },
    Edit { field: "Topic", text: "Events" },
    Edit { field: "Goes out on", text: "2027-04-01" },
  ]
  edit_in_two_tabs("/campaigns/{issue_42}", "Edit", each(edits), each(edits))
}

test "the second of two tabs to move a household is told that it has gone" {
  (first, second) = (open_tab("/households"), open_tab("/households"))
  for (tab, address) in [(first, "The Barn"), (second, "The Lodge")] {
    tab.click("Move 4 Mill Lane, Ashcombe, AS1 2DW")
    tab.type("New address", address)
  }

  first.click("Save")
  second.click("Save")
  expect second.is_visible("This household was changed in another tab. Cancel, and look again.")
}

test "every form asks before it's left, until it's closed" {
  set_time_limit(120s)
  ways_in: List<List<Text>> = [
    ["Supporters", "Add a supporter"],
    ["Supporters", "Tom Hale", "Edit details"],
    ["Supporters", "Tom Hale", "Record a statement"],
    ["Households", "Move 4 Mill Lane, Ashcombe, AS1 2DW"],
    ["Households", "Add the line for 4 Mill Lane, Ashcombe, AS1 2DW"],
    ["Campaigns", "New campaign"],
    ["Campaigns", "Barn owl appeal", "Edit"],
  ]

  tab = open_tab("/")
  for target in each(ways_in) { tab.click(target) }
  address = tab.address()
  tab.back()
  expect tab.address() == address
  tab.click("Cancel")
  tab.back()
  expect tab.address() != address
}
