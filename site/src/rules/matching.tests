import ./helpers { details }

fn found(name: Str, among: [Str]) -> Match {
  find(keys_of(details(name)), among.map(other => keys_of(details(other))), among.size)
}

const the_first = Match.doubtful(Doubt { candidates: [0], may_be_new: true })

type Extra = Int where 0 <= it <= 4
const extras: List<Text> = ["Mrs", "Dr.", "J.", "Elena", "(OBE)"]

// Each word goes in at a place that's drawn for it.
fn dressed_up(added: [(Extra, u8)], is_turned_round: Bool) -> Text {
  var words: List<Text> = if is_turned_round { ["MARIN,", "Rosa"] } else { ["rosa", "Marín"] }
  for (extra, place) in added { words.insert(Int(place) % (words.size + 1), extras[extra]) }
  words.join(" ")
}

test "a name is recognised with any words added, in the row or in the book" (
  added: List<(Extra, u8)>,
  is_turned_round: Bool,
) {
  name = dressed_up(added, is_turned_round)
  expect found(name, ["Rosa Marín", "Rosa Lee", "Ana Marín"]) == the_first
  expect found("Rosa Marín", [name, "Rosa", "Marín"]) == the_first
}

test "names aren't alike for sharing some words, or parts of words, or for being one word" {
  for (one, other) in [
    ("Thomas Hale", "Tom Hale"),
    ("Mr Tom Hale", "Tom J. Hale"),
    ("Tom Hales", "Tom Hale"),
    ("T. Hale", "Tom Hale"),
    ("Tom", "Tom Hale"),
  ] {
    expect found(one, [other]) == :stranger and found(other, [one]) == :stranger
  }
}

test "a hyphen parts words, a repeated word still counts, and a one-word name is like itself" {
  expect found("Ann Lee-Fox", ["Ann Fox"]) == the_first
  expect found("Mrs Jo Kay", ["Jo Kay Jo Kay"]) == the_first
  expect found("Mr Lee Lee", ["Lee Lee"]) == the_first
  expect found("Cher", ["CHER"]) == the_first
}

test "being alike never makes a match sure, and doesn't unsettle one that is" {
  tom = details("Tom Hale", "tom@example.org", "07700 900101", "4 Mill Lane")
  titled = keys_of(Details { ..tom, name: "Mr Tom Hale" })
  expect find(titled, [keys_of(tom)], 1) == :doubtful(Doubt { candidates: [0], may_be_new: false })

  known = [keys_of(details("Tom J. Hale", address: "4 Mill Lane")), keys_of(tom)]
  expect find(keys_of(details("Tom Hale", address: "4 Mill Lane")), known, 2) == :certain(1)
  expect find(keys_of(details("Tom Hale", "tom@example.org")), known, 2) == :certain(1)
}

test "a namesake who shares no detail is never surely a supporter" {
  tom = details("Tom Hale", "tom@example.org", "07700 900101", "4 Mill Lane")
  other = details("Tom Hale", "th@example.org", "07700 900202", "The Barn")
  for (row, held) in [
    (other, tom),
    (details("Tom Hale"), tom),
    (details("Tom Hale"), details("Tom Hale")),
  ] {
    expect find(keys_of(row), [keys_of(held)], 1) == the_first
  }
}

test "a supporter's number is known with or without its country's code, and a neighbour's isn't" {
  known = [keys_of(details("Tom Hale", phone: "07700 900101"))]
  for phone in ["07700900101", "+44 (0)7700 900-101", "0044 7700 900101"] {
    expect find(keys_of(details("Thomas Hale", phone: phone)), known, 1) == the_first
    expect find(keys_of(details("Tom Hale", phone: phone)), known, 1) == :certain(0)
  }

  for phone in ["07700 900102", "07800 900101"] {
    expect find(keys_of(details("Thomas Hale", phone: phone)), known, 1) == :stranger
  }
}
