import ./helpers { date, details, news_by_email, newsletter, yes }
import ./person { Details }

fn member_of(id: PersonId, groups: List<Text>) -> Person {
  Person {
    id,
    details: Details { ..details("Person {id}", "p{id}@example.org"), groups },
    statements: [yes("2026-01-01", [news_by_email])],
  }
}

fn mailing(on: Str, people: [Person], groups: List<Text>, earlier: [Mailing]) -> Mailing {
  campaign = Campaign { ..newsletter([:email]), groups }
  Mailing {
    campaign,
    on: date(on),
    entries: build_list(people, campaign, date(on), earlier, 14, Map(), Map()),
  }
}

test "someone in two of a campaign's groups is listed once, and someone in neither isn't" {
  people = [member_of(0, ["Members", "Donors"]), member_of(1, ["Staff"]), member_of(2, ["Donors"])]
  expect mailing("2026-06-01", people, ["Members", "Donors"], []).entries.map(e => e.person)
    == [0, 2]
  expect mailing("2026-06-01", people, [], []).entries.map(e => e.person) == [0, 1, 2]
  expect mailing("2026-06-01", [], [], []).entries.is_empty()
}

test "being left out of a mailing doesn't count as being contacted" {
  people = [member_of(0, ["Members"]), member_of(1, [])]
  first = mailing("2026-06-01", people, ["Members"], [])
  second = mailing("2026-06-10", people, [], [first])
  expect second.entries.map(e => e.is_included()) == [false, true]
  third = mailing("2026-06-15", people, [], [first, second])
  expect third.entries.map(e => e.is_included()) == [true, false]
}

test "the last contact is the latest by date, and not the last in the list" {
  people = [member_of(0, [])]
  sent = [mailing("2026-06-01", people, [], []), mailing("2026-03-01", people, [], [])]
  expect last_contacts(sent).get(0) == date("2026-06-01")
}
