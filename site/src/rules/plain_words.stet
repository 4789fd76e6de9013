// Reads a sentence such as "newsletters by email, no appeals, nothing until spring". It doesn't
// guess: a clause that has an unknown word in it, or that could mean two things, is handed back as
// unclear.
import time { Date }
import unicode
import ./answers { Answer, answers_in, has_a_yes }
import ./dates { DateOrder }
import ./permission { Permission, all_permissions }
import ./phrasing { Phrasing }
import ./spelling
import ./statement { Wishes }
import ./vocabulary { known_words, words_in }

// `doubtful` has the clauses whose yes was left out of `wishes`, for following a no. It `says_yes`
// if any other yes was read, even one that a no has beaten.
pub data Reading {
  wishes: Wishes = Wishes {},
  unclear: List<Text> = [],
  doubtful: List<Text> = [],
  says_yes: Bool = false,
}

// The last no before a clause, if only commas have come between them. A bare one names nothing.
type Lead = no_refusal | refusal | bare_no

data Clause { phrasing: Phrasing, lead: Lead }

fn Clause.follows_a_no(self) -> Bool { @lead != :no_refusal }

// `on` is the day that it was said, from which "until spring" is counted. Of two limits of one
// kind, the more cautious stands, as it does between two statements from one day. The officer
// checks what a form reads, but not what a list does, so there any yes that follows a no is
// doubtful.
pub fn read(
  sentence: Str,
  on: Date,
  order: DateOrder = :day_first,
  is_from_list: Bool = false,
) -> Reading {
  var reading = Reading {}, answers = List<Answer>()
  for clause in clauses(sentence) {
    (written, plain) = (clause.phrasing.written, clause.phrasing.plain)
    if has_symbol(written) {
      reading.unclear.push(written)
      withdraw_yeses(edit answers, possible_refusal(clause))
    } else if plain.is_empty() or plain == "yes" {
      continue
    } else if pause_in(clause.phrasing, on, order) is some(until) {
      if until >= (reading.wishes.quiet_until else until) { reading.wishes.quiet_until = until }
    } else if vocabulary.pace_in(plain) is some(pace) {
      if pace.days >= (reading.wishes.pace else pace).days { reading.wishes.pace = pace }
    } else if vocabulary.envelope_in(plain) is some(envelope) {
      if reading.wishes.envelope != :separate { reading.wishes.envelope = envelope }
    } else if answers_in(clause.phrasing) is some(found) {
      if is_from_list and clause.follows_a_no() and found.any(answer => answer.is_yes) {
        reading.doubtful.push(written)
        withdraw_yeses(edit answers, possible_refusal(clause))
        add_answers(edit answers, found.filter(answer => not answer.is_yes))
      } else if may_be_refused(clause, found) {
        reading.unclear.push(written)
        withdraw_yeses(edit answers, possible_refusal(clause))
      } else {
        add_answers(edit answers, found)
      }
    } else {
      reading.unclear.push(written)
      withdraw_yeses(edit answers, possible_refusal(clause))
    }
  }

  // Each yes that's left came after any no to it. It only stands if it's exact and the no is
  // sweeping, as in "nothing but newsletters by email".
  for answer in answers.sorted_by(answer => (answer.is_exact, not answer.is_yes)) {
    for permission in answer.permissions { reading.wishes.answer(permission, answer.is_yes) }
  }

  Reading { ..reading, says_yes: answers.any(answer => answer.is_yes) }
}

// A no beats any yes that comes before it.
fn add_answers(edit answers: List<Answer>, found: [Answer]) {
  for answer in found {
    if not answer.is_yes { withdraw_yeses(edit answers, answer.permissions) }
    answers.push(answer)
  }
}

fn withdraw_yeses(edit answers: List<Answer>, refused: [Permission]) {
  for edit earlier in answers {
    if earlier.is_yes {
      earlier.permissions.retain(permission => not refused.has(permission))
    }
  }
}

// What a clause that's set aside may be refusing. A form is still filled in from the other clauses,
// and mustn't keep a yes to that.
fn possible_refusal(clause: Clause) -> List<Permission> {
  plain = clause.phrasing.plain
  rest = clause.phrasing.after_nothing() else plain
  named = known_words(if rest.cut(' ').0 is "until" | "else" { rest } else { plain })
  if not clause.follows_a_no() and not named.has(:no) { return [] }
  all_permissions.filter(permission => {
    named.has(:everything)
      or named.has(:topic(permission.topic))
      or named.has(:channel(permission.channel))
  })
}

fn clauses(sentence: Str) -> List<Clause> {
  letters = "{sentence.lines().map(line => line.trim()).join("\n")};".char_list()
  var found = List<Clause>(), text = "", lead = Lead.no_refusal
  for at, letter in letters {
    if gap_at(letters.get(at - 1), letter, letters.get(at + 1)) is some(gap) {
      (halves, next) = clauses_between_gaps(unicode.trim(text.replace("&", " and ")), lead)
      if gap != :dash or next != :no_refusal {
        found.extend(halves)
        (text, lead) = ("", if gap == :stop { :no_refusal } else { next })
        continue
      }
    }

    text.push_char(letter)
  }

  found
}

// A stop ends a refusal, and a comma doesn't. A dash is a comma after a no, and otherwise nothing.
type Gap = stop | comma | dash

fn gap_at(before: Char?, mark: Char, after: Char?) -> Gap? {
  match mark {
    ';' | '!' => :stop
    ',' => :comma
    '.' if after is some(next) and (next == ' ' or unicode.is_letter(next)) => :stop
    '\n' => if before is some(',' | '-' | '–' | '—') { :comma } else { :stop }
    '-' | '–' | '—' if is_space(before) or is_space(after) => :dash
    else => none
  }
}

fn is_space(letter: Char?) -> Bool { letter is some(' ' | '\t' | '\n' | '\u{a0}') }

// Also gives the lead that they leave for the next clause.
fn clauses_between_gaps(text: Str, take lead: Lead) -> (List<Clause>, Lead) {
  var found = List<Clause>()
  for at, half in split_at_but(text) {
    if at > 0 or spelling.key(half.written).starts_with("yes") { lead = :no_refusal }
    found.push(Clause { phrasing: half, lead })
    if says_no(half) {
      lead = if words_in(half.plain) is some([:no]) { :bare_no } else { :refusal }
    }
  }

  (found, lead)
}

// The "nothing" of a pause isn't a no.
fn says_no(phrasing: Phrasing) -> Bool {
  plain = phrasing.plain
  (words_in(plain) else known_words(phrasing.after_nothing() else plain)).has(:no)
}

// In "no calls, texts or emails about appeals", the second clause would read as a yes by itself.
// So would that of "please don't send - appeals by post".
fn may_be_refused(clause: Clause, answers: [Answer]) -> Bool {
  yeses = answers.count(answer => answer.is_yes)
  if not clause.follows_a_no() or yeses == 0 { return false }
  if clause.lead == :bare_no { return true }
  words = (clause.phrasing.words else return true).filter(word => word is not :by | :about)
  yeses > 1 or words[..min(2, words.size)].any(word => word is :both | :either | :slash)
}

// "Everything but appeals by post" stays whole, since its second half would read as a yes.
fn split_at_but(text: Str) -> List<Phrasing> {
  (first, some(second)) = text.cut_text(" but ") else return [Phrasing(text)]
  (before, after) = (Phrasing(first), Phrasing(second))
  words = spelling.key(first).words().map(word => Text(word))
  sweeping = words.find_last_where(word => word is "everything" | "anything" | "all")
    else return [before, after]
  is_exception = sweeping == words.size - 1 or (has_a_yes(after) and not says_no(before))
  if is_exception { [Phrasing(text)] } else { [before, after] }
}

// A cross or a question mark may reverse the words beside it, so it isn't dropped as punctuation.
fn has_symbol(clause: Str) -> Bool {
  for letter in clause.chars {
    is_harmless = letter is ' ' | '\t' | '\r' | '\u{a0}' | '.' | ':' | '-' | '–' | '/' | '\'' | '‘'
      | '’' | '"' | '“' | '”'
    if not is_harmless and not unicode.is_word_char(letter) { return true }
  }

  false
}

fn pause_in(phrasing: Phrasing, on: Date, order: DateOrder) -> Date? {
  words = (try phrasing.after_nothing()).words().list()
  match words {
    ["until", ..] => dates.read_upcoming(words[1..], on, order: order)
    ["month"] => on.plus_months(1)
    ["year"] => on.plus_months(12)
    [count, "months"] => on.plus_months(try vocabulary.number_in(count))
    [count, "weeks"] => on.plus_days(7 * try vocabulary.number_in(count))
    else => none
  }
}
