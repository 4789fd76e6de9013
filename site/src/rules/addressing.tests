import json
import ./address { Address }
import ./book { Book }
import ./helpers { details }

test "a line is kept as it's typed, without spaces at either end" {
  expect read_line(" \u{a0}Mr  &  Mrs Lee,, \t") == "Mr  &  Mrs Lee,,"
  expect read_line("") is none and read_line(" \u{a0} ") is none
}

test "a line may have 60 characters, however many bytes they take" {
  letter = each("a", "é", "e\u{301}", "陳")
  expect read_line(" {letter.repeat(60)} ") == letter.repeat(60)
  expect read_line(letter.repeat(61)) fails TooLong { characters: 61 }
}

fn at(text: Str) -> Address { Address.read(text) else panic("that's blank") }

// Ann and Bo are "The Lees", Cy is "Dr Fox", and Di has no line.
fn street() -> Book {
  var book = Book("Friends of the Wren")
  for (name, address) in [
    ("Ann", "4 Mill Lane"), ("Bo", "4 mill lane"), ("Cy", "The Barn"), ("Di", "The Mill"),
  ] {
    _ = book.add(details(name, address: address))
  }

  book.set_line(at("4 MILL LANE"), read_line("The Lees"))
  book.set_line(at("The Barn"), read_line("Dr Fox"))
  book
}

fn lines_in(book: Book) -> Text {
  book.lines.map((key, line) => "{line} at {key}").sorted().join("; ")
}

const both = "Dr Fox at the barn; The Lees at 4 mill lane"

test "a line can be changed or removed, and an empty house can't have one" {
  var book = street()
  expect book.set_line(at("5 Mill Lane"), read_line("Nobody")) fails :no_such_household
  expect lines_in(book) == both
  book.set_line(at("4 Mill Lane"), read_line("Ann and Bo"))
  book.set_line(at("The Barn"), none)
  expect lines_in(book) == "Ann and Bo at 4 mill lane"
}

test "a line moves with its household, unless they join another" {
  (from, to, expected) = each(
    ("4 Mill Lane", "5 Mill Lane", "Dr Fox at the barn; The Lees at 5 mill lane"),
    ("4 Mill Lane", "4 MILL LANE.", both),
    ("4 Mill Lane", "The Barn", ""),
    ("4 Mill Lane", "The Mill", "Dr Fox at the barn"),
    ("The Mill", "4 Mill Lane", "Dr Fox at the barn"),
    ("5 Mill Lane", "4 Mill Lane", both),
  )

  var book = street()
  book.move_household(at(from), at(to))
  expect lines_in(book) == expected
}

test "a line goes with the last person to leave, and doesn't come back" {
  var book = street()
  book.update(0, details("Ann", address: "The Barn"))
  book.update(1, details("Bo Lee", address: "4 Mill Lane."))
  expect lines_in(book) == both
  book.update(1, details("Bo", address: each("", "5 Mill Lane", "The Barn")))
  book.update(1, details("Bo", address: "4 Mill Lane"))
  expect lines_in(book) == "Dr Fox at the barn"
}

test "lines read back as they were saved" {
  expect lines_in(json.decode<Book>(json.encode(street()))) == both
}
