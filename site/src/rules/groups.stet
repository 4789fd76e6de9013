// The groups in a book, which are whichever its people are in.
import ./person { Person }
import ./spelling

pub fn group_names(people: [Person]) -> List<Text> {
  Set.of(people.flat_map(person => person.details.groups)).keys().sorted()
}

// Gives each typed name the spelling that the book already uses, so that "donors" doesn't become a
// second group beside "Donors". Blanks and repeats are dropped.
pub fn respell_groups(typed: [Text], known: [Text]) -> List<Text> {
  var names = Map<Text, Text>()
  for name in typed {
    key = spelling.key(name)
    if key.is_empty() or names.has(key) { continue }
    names[key] = known.first_where(other => spelling.key(other) == key) else spelling.tidy(name)
  }

  names.values()
}

expect respell_groups(["donors", " Trustees", "DONORS", "-"], ["Donors"]) == ["Donors", "Trustees"]
