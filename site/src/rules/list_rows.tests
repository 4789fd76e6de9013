fn cells(row: Row) -> List<Text> { [row.name, row.email, row.phone, row.address, row.date] }

test "columns are found by their headings, and split ones are joined" {
  list = read(
    "First name\tSurname\tShoe size\tE-mail\tStreet\tPostcode\nAnn\tLee\t5\ta@b.org\t4 Mill Lane, Ashby\tAS1 2DW\n"
  )
  expect list.rows.map(cells) == [["Ann Lee", "a@b.org", "", "4 Mill Lane, Ashby, AS1 2DW", ""]]
  expect list.ignored_columns == ["Shoe size"] and not list.rows[0].has_extra_cells
}

test "without headings, cells are known by their look" {
  list = read("Ann Lee, 07700 900123, a@b.org\n\n , \nBo, 2026-03-04, bo@b.org")
  expect list.rows.map(cells)
    == [["Ann Lee", "a@b.org", "07700 900123", "", ""], ["Bo", "bo@b.org", "", "", "2026-03-04"]]
}

test "a cell that belongs to no column is noticed" {
  expect read("Ann, a@b.org, no appeals").rows[0].has_extra_cells
  expect read("Name,Address\nAnn,4 Mill Lane, Ashby").rows[0].has_extra_cells
  expect not read("Name,Address\nAnn,\"4 Mill Lane, Ashby\",").rows[0].has_extra_cells
}

test "a quoted cell may have a space before it, as it does when it's typed" {
  expect read("Name, Address\nAnn, \"4 Mill Lane, Ashby\"").rows[0].address == "4 Mill Lane, Ashby"
}

test "an empty list has no rows, and an unclosed quote is an error" {
  expect read(" \n").rows.is_empty() and read("Name,Email").rows.is_empty()
  expect read("Name,Email\n\"Ann,a@b.org") fails csv.ParseError { line: 2, .. }
}

test "no text makes the reader panic" (text: Text) {
  _ = read(text) catch _ { return }
}

test "where a row's names disagree, Full name comes first, then Name, and then the parts" {
  list = read(
    "Surname,Name,First name,Full name\nKay,Josie K,Jo,Dr J Kay\nKay,Josie K,Jo,\nKay, ,Jo,-\nKay\n,,Jo"
  )
  expect list.rows.map(row => row.name) == ["Dr J Kay", "Josie K", "Jo Kay", "Kay", "Jo"]
  expect read("Surname,Name\nLee,Lee").rows[0].name == "Lee Lee"
  expect read("Name,Name\nJo,Kay").rows[0].name == "Jo Kay"
}

table Heading | text: Str {
  full_name   | "Full name"
  name        | "NAME"
  first_name  | "First name"
  forename    | "Forename"
  last_name   | "Last name"
  surname     | "Surname"
  email       | "Email"
}

// Mary Jo van Dyke fills in a form that has these boxes. Once she has given her name in parts, she
// may skip the boxes that ask for all of it.
test "someone's name is read the same from any columns, in any order" (
  headings: List<Heading>,
  skips_whole_name: Bool,
) {
  asks_first = headings.any(heading => heading is :first_name | :forename)
  asks_surname = headings.any(heading => heading is :last_name | :surname)
  name_is_first = headings.has(:name) and asks_surname and not asks_first
  has_parts = name_is_first or (asks_first and asks_surname)
  boxes = if has_parts or headings.has(:name) { headings } else { headings + [Heading.full_name] }
  answers = boxes.map(heading => match heading {
    :name if name_is_first => "Mary Jo"
    :name | :full_name => if has_parts and skips_whole_name { "" } else { "Mary Jo van Dyke" }
    :first_name | :forename => "Mary Jo"
    :last_name | :surname => "van Dyke"
    :email => "mj@example.org"
  })

  list = read("{boxes.map(heading => heading.text).join(",")}\n{answers.join(",")}")
  expect list.rows.map(row => row.name) == ["Mary Jo van Dyke"]
}

test "someone's row isn't taken for the headings" {
  expect read("Ann, a@b.org, agreed\nBo, b@b.org").rows.map(row => cells(row)[0]) == ["Ann", "Bo"]
  expect read("Ann, 7700 900123, agreed").rows.size == 1
}

type Locality = town | city | county | postcode | zip

test "a row has an address only if it has a street" (localities: List<Locality>) {
  headings = localities.map(locality => "{locality.name},").join("")
  places = localities.map(locality => if locality == :postcode { "AS1 2DW," } else { "Ashby," })
  expect read("{headings}Name\n{places.join("")}Ann").rows[0].address == ""
  for street in ["", "-", "N/A", "none", "Not given", "ditto", "as above", "as12dw", "The Barn"] {
    row = read("{headings}Address,Name\n{places.join("")}{street},Ann").rows[0]
    whole = (places + [street]).join(" ")
    expect row.address == if street == "The Barn" { whole } else { "" }
  }
}

test "a heading for opting out marks the headings, but only beside another" {
  expect read("Unsubscribed,Email\nYes,a@b.org").rows.map(row => row.opt_out_marks) == [["Yes"]]
  expect read("Ann Lee, unsubscribe\nBo, b@b.org").rows.map(row => cells(row)[0])
    == ["Ann Lee", "Bo"]
}

test "the commas in quoted cells aren't taken for a list's separator" {
  row = "Ann;\"1 Elm Road, Ashby\";\"no calls,\nno texts, thanks\""
  expect read("Name;Address;Wishes\n{row}\n{row}").rows.map(found => found.address)
    == ["1 Elm Road, Ashby", "1 Elm Road, Ashby"]
}
