// The yeses and noes in one clause, such as "newsletters by email and no appeals".
import ./permission { Channel, Permission, Topic, pairings }
import ./phrasing { Phrasing }
import ./vocabulary { Word }

// A yes or a no to some permissions. It's exact if it names both its topics and its channels. A no
// is loose if it doesn't say how those go together, as in "no appeals or calls".
pub data Answer {
  is_yes: Bool,
  is_exact: Bool,
  is_loose: Bool = false,
  permissions: List<Permission>,
}

// Gives none unless all of the clause is understood, and can only mean one thing.
pub fn answers_in(phrasing: Phrasing) -> List<Answer>? {
  answers = try read_phrases(try phrasing.words())
  if answers.any(answer => answer.is_loose) { none } else { answers }
}

// Whether it reads as a yes to something, even beside a no that's loose.
pub fn has_a_yes(phrasing: Phrasing) -> Bool {
  words = vocabulary.words_in(phrasing.plain) else return false
  read_phrases(words)?.any(answer => answer.is_yes) == true
}

// After a no, it's unclear whether "and" carries the no along, so only another no begins a phrase.
// A slash is an "or" in a refusal. In a yes it means nothing, and nor do the links.
fn read_phrases(words: [Word]) -> List<Answer>? {
  parts = words.split_where(word => word == :no)
  var answers = try yeses_in(parts[0].filter(word => word is not :by | :about | :slash))
  for at in 1..parts.size {
    refused = parts[at].map(word => if word == :slash { :either } else { word })
    answers.push(try refusal_in(refused, leads_to_next: at < parts.size - 1))
  }

  answers
}

// There may be several phrases, as in "newsletters by email and appeals by post".
fn yeses_in(words: [Word]) -> List<Answer>? {
  var answers = List<Answer>(), start = 0
  for end in 1..=words.size {
    if end < words.size and not begins_phrase(words[end], words[start..end]) { continue }
    answers.extend(try yes_in(words[start..end]))
    start = end
  }

  answers
}

fn begins_phrase(word: Word, before: [Word]) -> Bool {
  found = subjects(before)
  before.last() == :both and found.size == 2 and subject(word) == found[0]
}

// With "only", it's also a no to the other channels.
fn yes_in(phrase: [Word]) -> List<Answer>? {
  words = if phrase.last() == :both { phrase[..phrase.size - 1] } else { phrase }
  scope = try scope_of(words)

  // "Nor calls about events" and "events or newsletters by post" are likely to carry on from a no.
  if words[0] == :either { return none }
  if words.find(:either) is some(at) and subjects(words[at..]).first() == :topics { return none }
  var answers = List<Answer>()
  if scope.subjects.size == 2 { answers.push(scope.answer(true)) }
  if words.has(:only) {
    if words.find(:only) != words.size - 1 or scope.subjects.last() != :channels { return none }
    others = Channel.all.filter(channel => not scope.channels.has(channel))
    permissions = pairings(scope.topics, others)
    answers.push(Answer { is_yes: false, is_exact: false, permissions })
  }

  if answers.is_empty() { none } else { answers }
}

// It's given the words after a no, and is all that judges their shape. "No appeals or calls"
// refuses much more than "no appeals by phone" does, so a refusal that has both a topic and a
// channel is loose unless it says that they go together.
fn refusal_in(phrase: [Word], leads_to_next: Bool) -> Answer? {
  scope = try scope_of(phrase)
  if phrase.has(:only) or (scope.is_exact and phrase[..phrase.size - 1].has(:both)) { return none }
  refusal = scope.answer(false)
  if scope.subjects.size == 1 { return refusal }

  ends_in_joint = leads_to_next and phrase.last() is some(:both | :either)
  words = if ends_in_joint { phrase[..phrase.size - 1] } else { phrase }
  is_paired = if words.has(:everything) {
    // "Don't email me anything" is only about email, but "no emails or anything" isn't.
    words.split_where(word => word is :both | :either).any(part => subjects(part).size == 2)
  } else if words.split_where(word => word is :by | :about) is [before, after] {
    (topics, channels) = if words.has(:by) { (before, after) } else { (after, before) }
    is_list_of(:topics, topics) and is_list_of(:channels, channels)
  } else {
    false
  }

  Answer { ..refusal, is_loose: not is_paired }
}

// An item may have two words for one thing, as "phone calls" does.
fn is_list_of(kind: Subject, words: [Word]) -> Bool {
  words
    .split_where(word => word == :either)
    .all(item => subjects(item) == [kind] and item.all(word => word == item[0]))
}

// What a phrase is about. If it names no topic it has them all, and likewise for channels.
data Scope { subjects: List<Subject>, topics: List<Topic>, channels: List<Channel>, is_exact: Bool }

fn scope_of(words: [Word]) -> Scope? {
  topics = Topic.all.filter(topic => words.has(:topic(topic)))
  channels = Channel.all.filter(channel => words.has(:channel(channel)))
  found = subjects(words)
  if found.is_empty() or found.size > 2 { return none }
  if words.has(:everything) and not topics.is_empty() { return none }
  Scope {
    subjects: found,
    is_exact: not topics.is_empty() and not channels.is_empty(),
    topics: if topics.is_empty() { Topic.all } else { topics },
    channels: if channels.is_empty() { Channel.all } else { channels },
  }
}

fn Scope.answer(self, is_yes: Bool) -> Answer {
  Answer { is_yes, is_exact: @is_exact, permissions: pairings(@topics, @channels) }
}

type Subject = topics | channels

fn subject(word: Word) -> Subject? {
  match word {
    :topic(_) | :everything => :topics
    :channel(_) => :channels
    else => none
  }
}

// What the words are about, in order. "News and events by post" is about topics and then channels.
fn subjects(words: [Word]) -> List<Subject> {
  var found = List<Subject>()
  for next in words.filter_map(subject) {
    if found.last() != next { found.push(next) }
  }

  found
}
