// A clause in the vocabulary's own words. All that reads a clause starts from this.
import ./spelling
import ./vocabulary { Word }

pub type Phrasing {
  pub readonly written: Text,
  // It's paraphrased, and has no fillers, links or slashes, as in "no appeals post".
  pub readonly plain: Text,
  // The same, with its links.
  terms: Text,
}

pub fn Phrasing.new(take written: Text) -> Phrasing {
  terms = terms_in(spelling.key(written))
  Phrasing { written, plain: without_yes(without_links(terms)), terms }
}

// These keep the links and the slashes. Gives none if any word is unknown.
pub fn Phrasing.words(self) -> List<Word>? {
  if not @written.has('/') { return vocabulary.words_in(without_yes(@terms)) }

  // A paraphrase in `terms` may have spanned a slash, so it's made again with those in place.
  slashed = @written.split('/').map(part => spelling.key(part)).join(" / ")
  vocabulary.words_in(without_yes(terms_in(slashed)))
}

// What follows an opening "nothing", "pause" or "don't contact", such as "until spring".
pub fn Phrasing.after_nothing(self) -> Str? { @plain.strip_prefix("{vocabulary.nothing} ") }

fn terms_in(key: Str) -> Text {
  var text = " {key} "
  for (said, meant) in vocabulary.paraphrases {
    // Two in a row share a space, so one pass would miss the second.
    while text.contains(" {said} ") { text = text.replace(" {said} ", " {meant} ") }
  }

  text.words().list().filter(word => not vocabulary.fillers.has(word)).join(" ")
}

// The links, "by" and "about", only matter to the shape of a refusal.
fn without_links(terms: Str) -> Text {
  terms.words().list().filter(term => vocabulary.meaning(term) is not some(:by | :about)).join(" ")
}

fn without_yes(text: Str) -> Str { text.trim_prefix("yes ") }

expect Phrasing("Yes to news/events by e-mail, please").plain == "news events email"
expect Phrasing("No calls/texts about it").words() is none
expect Phrasing("Stop by/only").words() == some([:no, :by, :slash, :only])

test "each way of saying nothing opens a pause" {
  opening = each("Nothing", "Please pause", "No contact", "Don't contact me", "Do not contact us")
  expect Phrasing("{opening} till spring").after_nothing() == "until spring"
}
