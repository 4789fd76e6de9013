import ./campaign { Delivery }
import ./helpers { date }
import ./permission { Channel }
import ./standing { Evidence }
import ./statement { Envelope }

fn reached(
  person: PersonId,
  name: Str,
  to: Str,
  channel: Channel = :post,
  envelope: Envelope = :shared,
  household: Text? = none,
) -> Entry {
  basis = Evidence { on: date("2026-01-01"), source: :letter }
  Entry { person, name, outcome: :included(Delivery { channel, to, basis, envelope, household }) }
}

fn envelopes(entries: [Entry]) -> List<Text> {
  combine(entries).values().map(letter => "{letter.addressee()} at {letter.address}")
}

test "people at one address share a letter, however it's spelled" {
  entries = [
    reached(0, "Ann", "4 Mill Lane"),
    reached(1, "Di", "5 Mill Lane"),
    reached(2, "Bo", "4 MILL LANE."),
    reached(3, "Cy", "4 Mill Lane"),
  ]

  expect envelopes(entries) == ["Ann, Bo & Cy at 4 Mill Lane", "Di at 5 Mill Lane"]
}

test "the household that a list was built with outranks how its addresses are spelled" {
  entries = [
    reached(0, "Ann", "4 Mill Lane", household: "mill"),
    reached(1, "Bo", "The Mill", household: "mill"),
    reached(2, "Cy", "4 Mill Lane", household: "annexe"),
  ]

  expect envelopes(entries) == ["Ann & Bo at 4 Mill Lane", "Cy at 4 Mill Lane"]
}

test "a letter doesn't name someone who was left out or emailed" {
  entries = [
    Entry { person: 0, name: "Ann", outcome: :excluded(:never_agreed) },
    reached(1, "Bo", "4 Mill Lane"),
    reached(2, "Cy", "cy@example.org", channel: :email),
  ]

  expect envelopes(entries) == ["Bo at 4 Mill Lane"]
}

test "each person who wants their own letter gets one" {
  entries = [
    reached(0, "Ann", "The Barn", envelope: :separate),
    reached(1, "Bo", "The Barn"),
    reached(2, "Cy", "The Barn", envelope: :separate),
    reached(3, "Di", "The Barn"),
  ]

  expect envelopes(entries) == ["Ann at The Barn", "Bo & Di at The Barn", "Cy at The Barn"]
}
