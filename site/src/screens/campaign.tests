import test_tabs { BrowserTab, css, open_tab, role }
import ../sample { hedge_laying, issue_41, issue_42, owl_appeal, unknown_id }
import ./helpers { preview_list }

with test_tabs

fn column(tab: BrowserTab, number: Int) -> List<Text> {
  tab.texts(css("tbody td:nth-child({number})"))
}

test "a draft sorts everyone it considers into channels and reasons" {
  tab = open_tab("/campaigns/{issue_42}")
  expect tab.has_text(css(".stage"), "26 people considered for 1 Mar 2027.")
  expect tab.texts(css(".crowd h2")) == ["15 included", "11 left out"]
  expect tab.texts(css(".crowd h3")) == [
    "Email: 6",
    "Post: 9, in 6 letters",
    "Contacted too recently: 3",
    "Asked for a pause: 1",
    "Said no: 2",
    "Never agreed: 2",
    "Wants another channel: 1",
    "Missing details: 1",
    "Record closed: 1",
  ]
}

test "everyone who's left out has a reason" {
  tab = open_tab("/campaigns/{issue_42}")
  tab.click(role(:tab, "Left out"))
  (names, reasons) = (column(tab, 1), column(tab, 3))
  expect List.filled_by(names.size, row => "{names[row]}: {reasons[row]}") == [
    "Chloe Bennett: Contacted on 23 Feb 2027, so resting until 9 Mar 2027",
    "Mei Lin Chan: Contacted on 23 Feb 2027, so resting until 9 Mar 2027",
    "Priya Nair: Contacted on 23 Feb 2027, so resting until 9 Mar 2027",
    "Rosa Marín: Asked for nothing until 20 May 2027",
    "Peter Novak: Said no on 26 Nov 2026 (email)",
    "Tom Hale: Said no on 19 Jan 2027 (phone call)",
    "Niamh Doyle: Has never agreed to this",
    "Owen Pritchard: Has never agreed to this",
    "Kofi Mensah: Agreed by text, which this campaign doesn’t use",
    "George Ellery: Agreed by post, but there’s no postal address",
    "Walter Finch: Record closed: has died",
  ]
}

test "everyone who's included has a channel, a destination and the yes that allows it" {
  tab = open_tab("/campaigns/{issue_42}")
  expect tab.texts(css("tbody tr:nth-child(2) td"))
    == ["Arun Nair", "Email", "arun@example.org", "Web form, 16 Nov 2025"]
  tab.visit("/campaigns/{owl_appeal}")
  expect tab.texts(css("tbody tr:nth-child(1) td"))
    == ["Arun Nair", "Post", "18 Orchard Row, Wrenbury, WR4 7QT", "Web form, 16 Nov 2025"]
}

test "a later campaign is worked out for its own day, and only for its groups" {
  tab = open_tab("/campaigns/{owl_appeal}")
  expect tab.texts(css("hgroup p")) == ["Appeals for Members and Donors, by post, or else email"]
  expect tab.has_text(css(".stage"), "22 people considered for 22 Mar 2027.")
  expect column(tab, 1).has("Priya Nair")
}

test "a sent list has the people who had agreed at the time" {
  tab = open_tab("/campaigns/{issue_41}")
  expect column(tab, 1).has("Tom Hale")
  tab.click(role(:tab, "Left out"))
  expect column(tab, 3)[0] == "Contacted on 22 Oct 2026, so resting until 21 Jan 2027"
  tab.visit("/campaigns/{unknown_id}")
  expect tab.is_visible("There’s no such campaign")
}

test "a household's letter names only those who agreed to it" {
  tab = open_tab("/campaigns/{issue_42}")
  tab.click(role(:tab, "Letters"))
  expect tab.texts(css(".envelope b")) == [
    "Margaret Hale",
    "Edith Okafor, Samuel Okafor & Grace Okafor",
    "Hannah Weiss",
    "Jamal Carter",
    "Iain MacLeod & Morag MacLeod",
    "Joan Finch",
  ]
  expect tab.texts(css("li:nth-child(1) address span")) == ["4 Mill Lane", "Ashcombe", "AS1 2DW"]
  expect tab.texts(css(".unnamed")) == [
    "Not Tom Hale: said no",
    "Not Owen Pritchard: never agreed",
    "Not Jamal Carter: gets a separate letter",
    "Not Owen Pritchard: never agreed",
    "Not Hannah Weiss: gets a separate letter",
    "Not Walter Finch: record closed",
  ]
  expect tab.texts(css(".letter")) == ["MH", "EO SO GO", "HW", "JC", "IM MM", "JF"]

  tab.visit("/campaigns/{owl_appeal}?show=letters")
  expect tab.is_visible("Margaret Hale & Tom Hale")
    and tab.is_visible("Edith Okafor & Samuel Okafor")
  expect tab.is_visible("Not Priya Nair: gets it by email")
  tab.visit("/campaigns/{hedge_laying}?show=letters")
  expect tab.is_visible("Nothing is going by post.")
}

test "the picture has one token for each person, under their channel or reason" {
  tab = open_tab("/campaigns/{issue_42}")
  expect tab.texts(css(".by-email .tokens")) == ["AN DK AT FR BS LA"]
  expect tab.texts(css(".left-out .tokens"))
    == ["PN CB MC", "RM", "TH PN", "OP ND", "KM", "GE", "WF"]
}

test "a long list is cut short in the picture, which says by how many" {
  set_time_limit(120s)
  tab = open_tab("/")
  rows = List.filled_by(70, n => if n < 40 {
    "Emailed {n},e{n}@example.org,"
  } else {
    "Posted {n},,{n} Long Road"
  })

  list = "Name,Email,Address\n{rows.join("\n")}"
  preview_list(tab, list, ticks: "Newsletters, Email, Post", signed_on: "2027-02-01")
  tab.click("Import 70 rows")
  tab.visit("/campaigns/{issue_42}")
  expect tab.texts(css(".included h3")) == ["Email: 46", "Post: 39, in 36 letters"]

  // It draws 40 people by email, and 20 letters, which name 23 people.
  expect tab.texts(css(".tokens > span")) == ["and 6 more", "and 16 more"]
}

test "a letter says why each housemate isn't on it" {
  tab = open_tab("/campaigns/{owl_appeal}?show=letters")
  expect tab.texts(css("li:nth-child(2) .envelope b, li:nth-child(2) .unnamed"))
    == ["Arun Nair", "Not Priya Nair: gets it by email"]
  expect tab.texts(css("li:nth-child(4) .envelope b, li:nth-child(4) .unnamed")) == [
    "Jamal Carter",
    "Not Owen Pritchard: outside this campaign’s groups",
    "Not Hannah Weiss: never agreed",
  ]
}
