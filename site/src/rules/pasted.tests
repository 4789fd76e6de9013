// How a cell is written, and what it holds.
const cell_forms: List<(Text, Text)> = [
  (`"`, "ditto"),
  (` " `, "ditto"),
  (`""""`, "ditto"),
  ("”", "ditto"),
  ("''", "ditto"),
  ("", ""),
  (`""`, ""),
  ("yes", "yes"),
  (`a 12"`, `a 12"`),
  (`"1 Elm Road, Ashby"`, "1 Elm Road, Ashby"),
  (`"Ashby,"`, "Ashby,"),
  (`"Ashby;"`, "Ashby;"),
  (`", Ashby"`, ", Ashby"),
  (`"The ""Barn"", Ashby"`, `The "Barn", Ashby`),
  (`"a,"",b"`, `a,",b`),
  ("\"1 Elm Road\nAshby\n\"", "1 Elm Road\nAshby\n"),
  ("\"\n1 Elm Road, Ashby\"", "\n1 Elm Road, Ashby"),
]

type Sheet = List<(u8, u8)> where it.size <= 6

test "each row comes back with its own cells, wherever ditto marks and quoted cells are" (
  sheet: Sheet,
) {
  for separator in [",", ";", "\t"] {
    var lines: List<Text> = [["Name", "Address", "Email", "Wishes"].join(separator)]
    var expected = List<List<Text>>()
    for at, picks in sheet {
      (one, other) = (cell_forms[picks.0 % cell_forms.size], cell_forms[picks.1 % cell_forms.size])
      lines.push(["Ann", one.0, "{at}@b.org", other.0].join(separator))
      expected.push(["Ann", one.1, "{at}@b.org", other.1])
    }

    for line_end in ["\n", "\r\n"] {
      text = lines.join(line_end)
      expect lines_of(text, separator_in(text))[1..] == expected
    }
  }
}
