// A postal address. The people who have the same one are a household.
import ./spelling

// Two spellings of one address have the same `key`.
pub type Address { pub readonly line: Text, pub readonly key: Text }

// Returns none if the text has no letter or digit in it.
pub fn Address.read(text: Str) -> Address? {
  key = spelling.key(text)
  if key.is_empty() { return none }
  Address { line: spelling.tidy(text), key }
}

// Only the line is saved.
pub Address is StandIn {
  fn stand_in(self) -> Text { @line }
  fn from_stand_in(take line: Text) -> Address? { Address.read(line) }
}

expect Address.read(" , ") is none
expect Address.read("4 Mill Lane, Ashby")?.key == Address.read("4 MILL LANE\nashby.")?.key
expect Address.read("4 Mill Lane\nAshby")?.line == "4 Mill Lane, Ashby"
