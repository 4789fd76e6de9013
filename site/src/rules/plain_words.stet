// Reads a sentence such as "newsletters by email, no appeals, nothing until spring". It doesn't
// guess: a clause that has an unknown word in it, or that could mean two things, is handed back as
// unclear.
import time { Date }
import unicode
import ./dates { DateOrder }
import ./permission { Channel, Permission, Topic, all_permissions, pairings }
import ./phrasing { Phrasing }
import ./spelling
import ./statement { Wishes }
import ./vocabulary { Word, known_words, words_in }

// `doubtful` has the clauses whose yes was left out of `wishes`, for following a no. It `says_yes`
// if any other yes was read, even one that a no has beaten.
pub data Reading {
  wishes: Wishes = Wishes {},
  unclear: List<Text> = [],
  doubtful: List<Text> = [],
  says_yes: Bool = false,
}

// A yes or a no to some permissions. It's exact if it names both its topics and its channels.
data Answer { is_yes: Bool, is_exact: Bool, permissions: List<Permission> }

// The last no before a clause, if only commas have come between them. A bare one names nothing.
type Lead = no_refusal | refusal | bare_no

data Clause { phrasing: Phrasing, lead: Lead }

fn Clause.follows_a_no(self) -> Bool { @lead != :no_refusal }

// `on` is the day that it was said, from which "until spring" is counted. Of two limits of one
// kind, the more cautious stands, as it does between two statements from one day. The officer
// checks what a form reads, but not what a list does, so there any yes that follows a no is
// doubtful.
pub fn read(
  sentence: Str,
  on: Date,
  order: DateOrder = :day_first,
  is_from_list: Bool = false,
) -> Reading {
  var reading = Reading {}, answers = List<Answer>()
  for clause in clauses(sentence) {
    (written, plain) = (clause.phrasing.written, clause.phrasing.plain)
    if has_symbol(written) {
      reading.unclear.push(written)
      withdraw_yeses(edit answers, possible_refusal(clause))
    } else if plain.is_empty() or plain == "yes" {
      continue
    } else if pause_in(clause.phrasing, on, order) is some(until) {
      if until >= (reading.wishes.quiet_until else until) { reading.wishes.quiet_until = until }
    } else if vocabulary.pace_in(plain) is some(pace) {
      if pace.days >= (reading.wishes.pace else pace).days { reading.wishes.pace = pace }
    } else if vocabulary.envelope_in(plain) is some(envelope) {
      if reading.wishes.envelope != :separate { reading.wishes.envelope = envelope }
    } else if answers_in(plain) is some(found) and has_clear_refusals(clause.phrasing) {
      if is_from_list and clause.follows_a_no() and found.any(answer => answer.is_yes) {
        reading.doubtful.push(written)
        withdraw_yeses(edit answers, possible_refusal(clause))
        add_answers(edit answers, found.filter(answer => not answer.is_yes))
      } else if may_be_refused(clause, found) {
        reading.unclear.push(written)
        withdraw_yeses(edit answers, possible_refusal(clause))
      } else {
        add_answers(edit answers, found)
      }
    } else {
      reading.unclear.push(written)
      withdraw_yeses(edit answers, possible_refusal(clause))
    }
  }

  // Each yes that's left came after any no to it. It only stands if it's exact and the no is
  // sweeping, as in "nothing but newsletters by email".
  for answer in answers.sorted_by(answer => (answer.is_exact, not answer.is_yes)) {
    for permission in answer.permissions { reading.wishes.answer(permission, answer.is_yes) }
  }

  Reading { ..reading, says_yes: answers.any(answer => answer.is_yes) }
}

// A no beats any yes that comes before it.
fn add_answers(edit answers: List<Answer>, found: [Answer]) {
  for answer in found {
    if not answer.is_yes { withdraw_yeses(edit answers, answer.permissions) }
    answers.push(answer)
  }
}

fn withdraw_yeses(edit answers: List<Answer>, refused: [Permission]) {
  for edit earlier in answers {
    if earlier.is_yes {
      earlier.permissions.retain(permission => not refused.has(permission))
    }
  }
}

// What a clause that's set aside may be refusing. A form is still filled in from the other clauses,
// and mustn't keep a yes to that.
fn possible_refusal(clause: Clause) -> List<Permission> {
  plain = clause.phrasing.plain
  rest = clause.phrasing.after_nothing() else plain
  named = known_words(if rest.cut(' ').0 is "until" | "else" { rest } else { plain })
  if not clause.follows_a_no() and not named.has(:no) { return [] }
  all_permissions.filter(permission => {
    named.has(:everything)
      or named.has(:topic(permission.topic))
      or named.has(:channel(permission.channel))
  })
}

fn clauses(sentence: Str) -> List<Clause> {
  letters = "{sentence.lines().map(line => line.trim()).join("\n")};".char_list()
  var found = List<Clause>(), text = "", lead = Lead.no_refusal
  for at, letter in letters {
    if gap_at(letters.get(at - 1), letter, letters.get(at + 1)) is some(gap) {
      (halves, next) = clauses_between_gaps(unicode.trim(text.replace("&", " and ")), lead)
      if gap != :dash or next != :no_refusal {
        found.extend(halves)
        (text, lead) = ("", if gap == :stop { :no_refusal } else { next })
        continue
      }
    }

    text.push_char(letter)
  }

  found
}

// A stop ends a refusal, and a comma doesn't. A dash is a comma after a no, and otherwise nothing.
type Gap = stop | comma | dash

fn gap_at(before: Char?, mark: Char, after: Char?) -> Gap? {
  match mark {
    ';' | '!' => :stop
    ',' => :comma
    '.' if after is some(next) and (next == ' ' or unicode.is_letter(next)) => :stop
    '\n' => if before is some(',' | '-' | '–' | '—') { :comma } else { :stop }
    '-' | '–' | '—' if is_space(before) or is_space(after) => :dash
    else => none
  }
}

fn is_space(letter: Char?) -> Bool { letter is some(' ' | '\t' | '\n' | '\u{a0}') }

// Also gives the lead that they leave for the next clause.
fn clauses_between_gaps(text: Str, take lead: Lead) -> (List<Clause>, Lead) {
  var found = List<Clause>()
  for at, half in split_at_but(text) {
    if at > 0 or spelling.key(half.written).starts_with("yes") { lead = :no_refusal }
    found.push(Clause { phrasing: half, lead })
    if says_no(half) {
      lead = if words_in(half.plain) is some([:no]) { :bare_no } else { :refusal }
    }
  }

  (found, lead)
}

// The "nothing" of a pause isn't a no.
fn says_no(phrasing: Phrasing) -> Bool {
  plain = phrasing.plain
  (words_in(plain) else known_words(phrasing.after_nothing() else plain)).has(:no)
}

// In "no calls, texts or emails about appeals", the second clause would read as a yes by itself.
// So would that of "please don't send - appeals by post".
fn may_be_refused(clause: Clause, answers: [Answer]) -> Bool {
  yeses = answers.count(answer => answer.is_yes)
  if not clause.follows_a_no() or yeses == 0 { return false }
  if clause.lead == :bare_no { return true }
  words = (clause.phrasing.words else return true).filter(word => word is not :by | :about)
  yeses > 1 or words[..min(2, words.size)].any(word => word is :both | :either | :slash)
}

// "Everything but appeals by post" stays whole, since its second half would read as a yes.
fn split_at_but(text: Str) -> List<Phrasing> {
  (first, some(second)) = text.cut_text(" but ") else return [Phrasing(text)]
  (before, after) = (Phrasing(first), Phrasing(second))
  words = spelling.key(first).words().map(word => Text(word))
  sweeping = words.find_last_where(word => word is "everything" | "anything" | "all")
    else return [before, after]
  ends_in_yes = answers_in(after.plain)?.any(answer => answer.is_yes) == true
  is_exception = sweeping == words.size - 1 or (ends_in_yes and not says_no(before))
  if is_exception { [Phrasing(text)] } else { [before, after] }
}

// A cross or a question mark may reverse the words beside it, so it isn't dropped as punctuation.
fn has_symbol(clause: Str) -> Bool {
  for letter in clause.chars {
    is_harmless = letter is ' ' | '\t' | '\r' | '\u{a0}' | '.' | ':' | '-' | '–' | '/' | '\'' | '‘'
      | '’' | '"' | '“' | '”'
    if not is_harmless and not unicode.is_word_char(letter) { return true }
  }

  false
}

fn pause_in(phrasing: Phrasing, on: Date, order: DateOrder) -> Date? {
  words = (try phrasing.after_nothing()).words().list()
  match words {
    ["until", ..] => dates.read_upcoming(words[1..], on, order: order)
    ["month"] => on.plus_months(1)
    ["year"] => on.plus_months(12)
    [count, "months"] => on.plus_months(try vocabulary.number_in(count))
    [count, "weeks"] => on.plus_days(7 * try vocabulary.number_in(count))
    else => none
  }
}

// A clause may hold several phrases, as in "newsletters by email and no appeals".
fn answers_in(clause: Str) -> List<Answer>? {
  words = try words_in(clause)
  var answers = List<Answer>(), start = 0
  for end in 1..=words.size {
    if end < words.size and not begins_phrase(words[end], words[start..end]) { continue }
    answers.extend(try answers_in_phrase(words[start..end]))
    start = end
  }

  answers
}

// After a no, it's unclear whether "and" carries the no along, so only another no begins a phrase.
fn begins_phrase(word: Word, before: [Word]) -> Bool {
  if word == :no { return true }
  found = subjects(before)
  before[0] != :no and before.last() == :both and found.size == 2 and subject(word) == found[0]
}

fn answers_in_phrase(phrase: [Word]) -> List<Answer>? {
  words = if phrase.last() == :both { phrase[..phrase.size - 1] } else { phrase }
  topics = Topic.all.filter(topic => words.has(:topic(topic)))
  channels = Channel.all.filter(channel => words.has(:channel(channel)))
  is_exact = not topics.is_empty() and not channels.is_empty()
  about: [Topic] = if topics.is_empty() { Topic.all } else { topics }
  found = subjects(words)
  if found.is_empty() or found.size > 2 { return none }
  if words.has(:everything) and not topics.is_empty() { return none }

  if words[0] == :no {
    if words.has(:only) or (is_exact and words.has(:both)) { return none }
    ways: [Channel] = if channels.is_empty() { Channel.all } else { channels }
    return [Answer { is_yes: false, is_exact, permissions: pairings(about, ways) }]
  }

  // "Nor calls about events" and "events or newsletters by post" are likely to carry on from a no.
  if words[0] == :either { return none }
  if words.find(:either) is some(at) and subjects(words[at..]).first() == :topics { return none }
  var answers = List<Answer>()
  if found.size == 2 {
    answers.push(Answer { is_yes: true, is_exact, permissions: pairings(about, channels) })
  }

  if words.has(:only) {
    if words.find(:only) != words.size - 1 or found.last() != :channels { return none }
    others = Channel.all.filter(channel => not channels.has(channel))
    answers.push(Answer { is_yes: false, is_exact: false, permissions: pairings(about, others) })
  }

  if answers.is_empty() { none } else { answers }
}

// "No appeals or calls" refuses much more than "no appeals by phone" does, so a refusal that has
// both a topic and a channel has to say that they go together.
fn has_clear_refusals(phrasing: Phrasing) -> Bool {
  words =
    (phrasing.words else return false).map(word => if word == :slash { :either } else { word })
  refusals = words.split_where(word => word == :no)[1..]
  for at, refusal in refusals {
    leads_to_next = at < refusals.size - 1 and refusal.last() is some(:both | :either)
    if not is_clear_refusal(if leads_to_next { refusal[..refusal.size - 1] } else { refusal }) {
      return false
    }
  }

  true
}

// It's given the words after the no.
fn is_clear_refusal(words: [Word]) -> Bool {
  if subjects(words).size < 2 { return true }

  // "Don't email me anything" is only about email, but "no emails or anything" isn't.
  if words.has(:everything) {
    return words.split_where(word => word is :both | :either).any(part => subjects(part).size == 2)
  }

  [before, after] = words.split_where(word => word is :by | :about) else return false
  (topics, channels) = if words.has(:by) { (before, after) } else { (after, before) }
  is_list_of(:topics, topics) and is_list_of(:channels, channels)
}

// An item may have two words for one thing, as "phone calls" does.
fn is_list_of(kind: Subject, words: [Word]) -> Bool {
  words
    .split_where(word => word == :either)
    .all(item => subjects(item) == [kind] and item.all(word => word == item[0]))
}

type Subject = topics | channels

fn subject(word: Word) -> Subject? {
  match word {
    :topic(_) | :everything => :topics
    :channel(_) => :channels
    else => none
  }
}

// What the words are about, in order. "News and events by post" is about topics and then channels.
fn subjects(words: [Word]) -> List<Subject> {
  var found = List<Subject>()
  for next in words.filter_map(subject) {
    if found.last() != next { found.push(next) }
  }

  found
}
