// The words that a statement is read in. They're in lower case, with no apostrophes.
import ./permission { Channel, Topic }
import ./statement { Envelope, Pace }

pub type Word =
  | topic(Topic)
  | everything
  | channel(Channel)
  | no
  | only
  | both
  | either
  | by
  | about
  | slash

pub table meaning(word: Str) -> Word? {
  "newsletter" or "newsletters" or "news" or "magazine" => :topic(:newsletters)
  "appeal" or "appeals" or "fundraising" => :topic(:appeals)
  "event" or "events" or "invitations"   => :topic(:events)
  "volunteering" or "volunteer"          => :topic(:volunteering)
  "everything" or "anything"             => :everything
  "email" or "emails"                    => :channel(:email)
  "post" or "letter" or "letters"        => :channel(:post)
  "text" or "texts" or "sms"             => :channel(:text)
  "phone" or "telephone" or "call" or "calls" or "ring" => :channel(:phone)
  "no" or "not" or "dont" or "never" or "stop" => :no
  "only"                                 => :only
  "and"                                  => :both
  "or" or "nor"                          => :either
  "by" or "via"                          => :by
  "about"                                => :about
  "/"                                    => :slash
  else                                   => none
}

// Passes over any that are unknown.
pub fn known_words(text: Str) -> List<Word> { text.words().list().filter_map(meaning) }

// Gives none if any of them is unknown.
pub fn words_in(text: Str) -> List<Word>? {
  var words = List<Word>()
  for word in text.words() { words.push(try meaning(word)) }
  words
}

// These can be dropped without changing what a clause asks for.
pub const fillers: List<Text> = [
  "a", "all", "an", "any", "are", "at", "do", "fine", "for", "happy", "i", "id", "is", "like",
  "me", "messages", "more", "most", "my", "of", "ok", "please", "send", "thanks", "the", "to",
  "us", "want", "we", "would",
]

// Each way of saying "nothing" becomes this. By itself it's a no to everything, and before a date
// or a length of time it's a pause.
pub const nothing = "no anything"

// Other ways of saying what the rest of the vocabulary can say. They're applied in this order,
// which matters: "do not contact" needs "dont" first, and "but nothing" mustn't lose its "but".
pub const paraphrases: List<(Text, Text)> = [
  ("e mail", "email"),
  ("no more than", "at most"),
  ("do not", "dont"),
  ("but no", "no"),
  ("dont contact", nothing),
  ("no contact", nothing),
  ("pause", nothing),
  ("nothing", nothing),
  ("till", "until"),
  ("to get", "want"),  // "I get appeals by post" isn't a wish for them.
]

// These two take a whole clause, without its fillers.
pub table pace_in(clause: Str) -> Pace? {
  "once month" or "monthly"     => :monthly
  "once quarter" or "quarterly" => :quarterly
  "twice year"                  => :twice_a_year
  "once year" or "yearly"       => :yearly
  "as often as usual"           => :usual
  else                          => none
}

pub table envelope_in(clause: Str) -> Envelope? {
  "own letter" or "letter own" or "separate letters" => :separate
  "share letter" or "joint letter" => :shared
  else                             => none
}

pub fn number_in(word: Str) -> Int? {
  names: List<Text> = ["one", "two", "three", "four", "five", "six", "seven", "eight", "nine"]
  if names.find(word) is some(at) { return at + 1 }
  if word.size <= 2 { word.to_int() } else { none }
}
