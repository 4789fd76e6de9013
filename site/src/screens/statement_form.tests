import test_tabs { BrowserTab, css, open_tab }
import ../sample { ben, rosa, tom }

with test_tabs

fn begin(person: Int) -> BrowserTab {
  tab = open_tab("/supporters/{person}")
  tab.click("Record a statement")
  tab
}

fn answers(tab: BrowserTab, row: Int) -> List<Text> {
  tab.texts(css("[aria-label=Permissions] tbody tr:nth-child({row}) td"))
}

test "their words fill in the form, and are recorded with a date and a source" {
  tab = begin(ben)
  tab.type("In their words", "Volunteering by email, no appeals, nothing until summer, monthly")
  tab.type("Said on", "2027-02-20")
  tab.type("Source", "Letter")
  expect tab.value("Nothing until") == "2027-06-01" and tab.value("How often") == "monthly"
  expect tab.texts(css(".effect")) == [
    "Yes to volunteering by email. No to appeals. Nothing until 1 Jun 2027. At most once a month.",
  ]

  tab.click("Record it")
  tab.reload()
  expect answers(tab, 2) == List.filled(4, "No 20 Feb 2027")
  expect answers(tab, 4) == ["Yes 20 Feb 2027", "Not asked", "Not asked", "Not asked"]
  expect tab.texts(css(".today span")) == ["Paused", "Asked for nothing until 1 Jun 2027"]
  expect tab.texts(css(".said > b")) == ["Letter", "Web form"]
}

test "what's set by hand survives more typing" {
  tab = begin(ben)
  tab.click("Appeals by post: Not asked")
  tab.click("Events by email: Stays yes")
  tab.click("Events by email: Yes")
  tab.type("In their words", "nothing")
  tab.type("In their words", "nothing until June, yearly")
  tab.type("How often", "No change")
  tab.type("Nothing until", "2027-07-04")
  tab.type("Household letters", "Wants a letter of their own")
  expect tab.texts(css(".effect")) == [
    "Yes to appeals by post. No to events by email. Nothing until 4 Jul 2027. Wants a letter of their own.",
  ]
}

test "words that aren't understood are pointed out" {
  tab = begin(ben)
  tab.type("In their words", "no appeals, maybe the odd raffle")
  expect tab.texts(css(".unclear"))
    == ["Not understood: “maybe the odd raffle”. Reword it, or set it below."]
}

test "an empty, undated or future statement isn't recorded" {
  tab = begin(ben)
  tab.click("Record it")
  expect tab.has_text(css("dialog .danger"), "nothing to record")
  tab.type("In their words", "no appeals")
  tab.type("Said on", "2027-03-02")
  tab.click("Record it")
  expect tab.is_visible("A statement can’t be dated in the future.")
  tab.type("Said on", "")
  tab.click("Record it")
  expect tab.is_visible("Give the date on which they said it.")
  tab.type("Said on", "2027-03-01")
  tab.type("Nothing until", "2027-02-01")
  tab.click("Record it")
  expect tab.has_text(css("dialog .danger"), "A pause has to end after")
  tab.click("Cancel")
  expect tab.count(css(".said")) == 1
}

test "a yes that's entered late doesn't lift a newer no, and the form says so" {
  tab = begin(tom)
  tab.type("In their words", "newsletters and events by post")
  expect not tab.is_visible(css("dialog .alert"))
  tab.type("Said on", "2027-01-19")
  expect tab.has_text(css("dialog .alert"), "This won’t change newsletters by post.")
  tab.click("Record it")
  expect answers(tab, 1)[1] == "No 19 Jan 2027" and answers(tab, 3)[1] == "Yes 19 Jan 2027"
}

test "a pause can be ended early" {
  tab = begin(rosa)
  tab.click("End their current pause")
  tab.click("Record it")
  expect tab.texts(css(".today span")) == ["Reachable"]
  expect tab.is_visible("Ends their pause")
}

test "statements from two tabs are both kept" {
  (first, second) = (begin(ben), begin(ben))
  first.type("In their words", "no appeals")
  second.type("In their words", "no events")
  first.click("Record it")
  second.click("Record it")
  first.reload()
  expect first.texts(css("q")) == ["no events", "no appeals", "Newsletters and events by email"]
}

test "going back by mistake doesn't lose what someone said" {
  tab = open_tab("/supporters")
  for target in ["Tom Hale", "Record a statement"] { tab.click(target) }
  tab.type("In their words", "no appeals")
  tab.back()
  expect tab.address() == "/supporters/{tom}" and tab.value("In their words") == "no appeals"
}

test "other words for topics, channels, pauses and limits are understood" {
  tab = begin(ben)
  for (words, effect) in [
    (
      "The magazine by SMS, invitations via telephone, nothing till autumn",
      "Yes to newsletters by text; events by phone. Nothing until 1 Sept 2027.",
    ),
    ("Nothing for a year", "Nothing until 1 Mar 2028."),
    ("nothing for a month", "Nothing until 1 Apr 2027."),
    (
      "Fundraising by post, separate letters, once a year",
      "Yes to appeals by post. At most once a year. Wants a letter of their own.",
    ),
  ] {
    tab.type("In their words", words)
    expect tab.texts(css(".effect, .unclear")) == [effect]
  }
}
