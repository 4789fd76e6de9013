// A postal address. The people who have the same one are a household.
import ./spelling

// Two spellings of one address have the same `key`. The book saves each household's "Addressed as"
// line under it, so a change to how keys are made has to bring those along.
pub type Address { pub readonly line: Text, pub readonly key: Text }

// Returns none if the text has no letter or digit in it.
pub fn Address.read(text: Str) -> Address? {
  key = key_of(text)
  if key.is_empty() { return none }
  Address { line: spelling.tidy(text), key }
}

// This is the same for two lines that have the same parts between their commas, in any order.
pub fn Address.parts_key(self) -> Text { @line.split(',').map(key_of).sorted().join(",") }

// What people write in place of an address.
const placeholders: List<Text> = [
  "", "n a", "na", "no", "none", "unknown", "not given", "not known", "tbc", "ditto", "same",
  "as above", "same as above",
]

pub fn may_be_a_street(text: Str) -> Bool {
  key = key_of(text)
  not placeholders.has(key) and not is_postcode(key)
}

// The spelling's key, with any UK postcode as one word. A postcode's usual space is closed wherever
// it comes, but other spaces only at the end, since "Flat B1, 23 St Ann's Road" has no B12 3ST.
fn key_of(text: Str) -> Text {
  var words = List<Text>()
  for word in spelling.key(text).words() {
    if word.size == 3 and edit words.last() is some(last) and is_postcode("{last}{word}") {
      last.add(word)
    } else {
      words.push(word)
    }
  }

  for from in max(0, words.size - longest_postcode)..words.size {
    ending = words[from..].join("")
    if is_postcode(ending) { return (words[..from] + [ending]).join(" ") }
  }

  words.join(" ")
}

const longest_postcode = 7
const postcode_shapes: List<Text> = ["a99aa", "a999aa", "a9a9aa", "aa99aa", "aa999aa", "aa9a9aa"]

fn is_postcode(word: Str) -> Bool {
  postcode_shapes.any(shape => shape.size == word.size and fits(word, shape))
}

// In a shape, 9 stands for a digit and a for a letter.
fn fits(word: Str, shape: Str) -> Bool {
  for at, byte in word.bytes {
    if not (if shape[at] == '9' { byte.is_digit() } else { byte is 'a'..='z' }) { return false }
  }

  true
}

// Only the line is saved.
pub Address is StandIn {
  fn stand_in(self) -> Text { @line }
  fn from_stand_in(take line: Text) -> Address? { Address.read(line) }
}

expect Address.read(" , ") is none
expect Address.read("4 Mill Lane, Ashby")?.key == Address.read("4 MILL LANE\nashby.")?.key
expect Address.read("4 Mill Lane\nAshby")?.line == "4 Mill Lane, Ashby"
expect key_of("4 Mill Lane, AS1 2DW, UK") == "4 mill lane as12dw uk"
expect key_of("4 Mill Lane, AS12 DW") == "4 mill lane as12dw"
