import json
import ./address { Address }
import ./book { Book }
import ./campaign { Campaign }
import ./helpers { date, details, news_by_email, news_by_post, newsletter, no, said, yes }
import ./letters
import ./person { Details }
import ./statement { Wishes }

test "a line is kept as it's typed, without spaces at either end" {
  expect read_line(" \u{a0}Mr  &  Mrs Lee,, \t") == "Mr  &  Mrs Lee,,"
  expect read_line("") is none and read_line(" \u{a0} ") is none
}

test "a line may have 60 characters, however many bytes they take" {
  letter = each("a", "é", "e\u{301}", "陳")
  expect read_line(" {letter.repeat(60)} ") == letter.repeat(60)
  expect read_line(letter.repeat(61)) fails TooLong { characters: 61 }
}

fn at(text: Str) -> Address { Address.read(text) else panic("that's blank") }

// Ann and Bo are "The Lees", Cy is "Dr Fox", and Di has no line.
fn street() -> Book {
  var book = Book("Friends of the Wren")
  for (name, address) in [
    ("Ann", "4 Mill Lane"), ("Bo", "4 mill lane"), ("Cy", "The Barn"), ("Di", "The Mill"),
  ] {
    _ = book.add(details(name, address: address))
  }

  book.set_line(at("4 MILL LANE"), read_line("The Lees"))
  book.set_line(at("The Barn"), read_line("Dr Fox"))
  book
}

fn lines_in(book: Book) -> Text {
  book.lines.map((key, line) => "{line} at {key}").sorted().join("; ")
}

const both = "Dr Fox at the barn; The Lees at 4 mill lane"

test "a line can be changed or removed, and an empty house can't have one" {
  var book = street()
  expect book.set_line(at("5 Mill Lane"), read_line("Nobody")) fails :no_such_household
  expect lines_in(book) == both
  book.set_line(at("4 Mill Lane"), read_line("Ann and Bo"))
  book.set_line(at("The Barn"), none)
  expect lines_in(book) == "Ann and Bo at 4 mill lane"
}

test "a line moves with its household, unless they join another" {
  (from, to, expected) = each(
    ("4 Mill Lane", "5 Mill Lane", "Dr Fox at the barn; The Lees at 5 mill lane"),
    ("4 Mill Lane", "4 MILL LANE.", both),
    ("4 Mill Lane", "The Barn", ""),
    ("4 Mill Lane", "The Mill", "Dr Fox at the barn"),
    ("The Mill", "4 Mill Lane", "Dr Fox at the barn"),
    ("5 Mill Lane", "4 Mill Lane", both),
  )

  var book = street()
  book.move_household(at(from), at(to))
  expect lines_in(book) == expected
}

test "a line goes with the first person to leave, and doesn't come back" {
  var book = street()
  book.update(1, details("Bo Lee", address: "4 Mill Lane."))
  expect lines_in(book) == both
  address = each("", "5 Mill Lane", "The Barn")
  book.update(1, details("Bo", address: address))
  expect lines_in(book) == "Dr Fox at the barn"
  book.update(1, details("Bo", address: "4 Mill Lane"))
  expect lines_in(book) == if address == "The Barn" { "" } else { "Dr Fox at the barn" }
}

test "lines read back as they were saved" {
  expect lines_in(json.decode<Book>(json.encode(street()))) == both
}

const today = date("2026-06-01")

// Ann and Bo have agreed to newsletters by post.
fn willing_street() -> Book {
  var book = street()
  for id in [0, 1] { book.record(id, yes("2026-01-01", [news_by_post]), today) }
  book
}

fn envelopes(book: Book, campaign: Campaign = newsletter([:email, :post])) -> List<Text> {
  letters.combine(book.list_for(campaign, today)).values().map(letter => letter.addressee())
}

fn aim_at(edit book: Book, id: Int) -> Campaign {
  book.update(id, Details { ..book.people[id].details, groups: ["Donors"] })
  Campaign { ..newsletter([:post]), groups: ["Donors"] }
}

type Bar = refusal | silence | closure | pause | rest

test "a line is left off if a housemate couldn't be sent the letter, even one outside its groups" {
  var book = willing_street()
  expect envelopes(book) == ["The Lees"]
  match each(Bar.all) {
    :refusal => book.record(1, no("2026-02-01", [news_by_post]), today)
    :silence => book.set_struck_out(1, 0, true)
    :closure => book.set_closure(1, :died)
    :pause => book.record(1, said("2026-02-01", Wishes { quiet_until: date("2026-06-02") }), today)
    :rest => {
      earlier = aim_at(edit book, 1)
      book.send(book.add_draft(earlier), book.list_for(earlier, today), today)
      book.update(1, details("Bo", address: "4 Mill Lane"))
    }
  }

  expect envelopes(book) == ["Ann"]
  for_ann = aim_at(edit book, 0)
  expect envelopes(book, campaign: for_ann) == ["Ann"]
}

test "a housemate who's outside the groups or is emailed doesn't stop it, if they agreed to post" {
  var book = willing_street()
  for_ann = aim_at(edit book, 0)
  expect envelopes(book, campaign: for_ann) == ["The Lees"]
  book.update(1, details("Bo", "bo@example.org", address: "4 Mill Lane"))
  book.record(1, yes("2026-02-01", [news_by_email]), today)
  expect envelopes(book) == ["The Lees"]
  book.record(1, no("2026-02-01", [news_by_post]), today)
  expect envelopes(book) == ["Ann"]
}

test "someone with their own letter keeps their name, beside the household's line" {
  var book = willing_street()
  book.record(0, said("2026-02-01", Wishes { envelope: :separate }), today)
  expect envelopes(book) == ["Ann", "The Lees"]
}
