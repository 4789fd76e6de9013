// Draws homes, and ways of writing them. The test knows which home it meant, and expects each part
// of the book to treat two spellings as one address exactly when it meant the same home.
import ./book { Book }
import ./helpers { date, details, news_by_post, newsletter, yes }
import ./importing
import ./letters
import ./signups { Signup }
import ./spelling

const today = date("2026-06-01")

// Each pair differs only in a gap, and the last two have something like a postcode in them.
const streets: List<Text> = [
  "Flat 1, 23 High St", "Flat 12, 3 High St",
  "Flat B1, 23 St Ann’s Road", "Flat B12, 3 St Ann’s Road",
  "Flat A2, 1st Avenue", "Flat A, 21st Avenue",
]

// There's one of each shape that a UK postcode can have.
const postcodes: List<Text> = ["M11AE", "B338TH", "W1A0AX", "CR26XH", "DN551PT", "EC1A1BB"]

type Choice = Int where 0 <= it <= 5
data Home { street: Choice, postcode: Choice, has_country: Bool }

// `stray_gaps` has a bit for each place in a postcode, and is for one that ends its address.
data Hand { has_space: Bool, stray_gaps: u8?, is_lower_case: Bool, has_commas: Bool }

fn written(home: Home, hand: Hand) -> Text {
  letters = postcodes[home.postcode]
  var postcode = ""
  for at in 0..letters.size {
    has_gap = if hand.stray_gaps is some(bits) and not home.has_country {
      (bits >> at) & 1 == 1
    } else {
      hand.has_space and at == letters.size - 3
    }

    postcode.add(if has_gap { " " } else { "" })
    postcode.add(letters[at..at + 1])
  }

  var line = "{streets[home.street]}, {postcode}{if home.has_country { ", UK" } else { "" }}"
  if hand.is_lower_case { line = line.lower_ascii() }
  if hand.has_commas { line } else { line.replace(",", "") }
}

fn signup(name: Str, address: Str) -> Signup {
  Signup { details: details(name, address: address), statement: yes("2026-01-01", [news_by_post]) }
}

fn expect_one_home(first: Str, second: Str, is_one: Bool) {
  var book = Book("Friends of the Wren")
  _ = importing.run(edit book, [signup("Ann", first)], Map(), today)
  row = [signup("Bo", second)]
  expect (importing.run(edit book, row, Map(), today)[0].effect == :held_back) == is_one
  if is_one {
    _ = importing.run(edit book, row, Map.of([0], at => (at, :someone_new)), today)
  }

  expect book.people.map(person => person.details.destination(:post) else "")
    == [spelling.tidy(first), spelling.tidy(second)]
  expect households(book.people).size == if is_one { 1 } else { 2 }
  envelopes = letters.combine(book.list_for(newsletter([:post]), today)).values()
  expect envelopes.map(letter => letter.addressee()).join(" | ")
    == if is_one { "Ann & Bo" } else { "Ann | Bo" }

  (some(from), some(to)) = (Address.read(first), Address.read("The Barn")) else panic("blank")
  book.move_household(from, to)
  expect book.people[0].details.address == to
  expect (book.people[1].details.address == to) == is_one
}

test "one home is one address, however it's written" (home: Home, first: Hand, second: Hand) {
  expect_one_home(written(home, first), written(home, second), true)
}

test "two homes are two addresses, however they're written" (
  home: Home,
  first: Hand,
  second: Hand,
) {
  for other in 0..=5 {
    for next_door in [Home { ..home, street: other }, Home { ..home, postcode: other }] {
      if next_door == home { continue }
      expect_one_home(written(home, first), written(next_door, second), false)
    }
  }
}
