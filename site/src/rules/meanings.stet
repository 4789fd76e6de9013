// What one clause asks for. It doesn't guess: a clause that has an unknown word in it, or that
// could mean two things, is unclear.
import time { Date }
import unicode
import ./answers { Answer, answers_in }
import ./clauses { Clause }
import ./dates { DateOrder }
import ./permission { Permission, all_permissions }
import ./phrasing { Phrasing }
import ./statement { Envelope, Pace }
import ./vocabulary { known_words }

// A doubtful clause has a yes that's left out, for following a no. Its own refusals still count.
pub type Meaning =
  | empty
  | pause(until: Date)
  | pace(Pace)
  | envelope(Envelope)
  | answers(List<Answer>)
  | doubtful(refusals: List<Answer>)
  | unclear

// The officer checks what a form reads, but not what a list does, so there any yes that follows a
// no is doubtful.
pub fn meaning_of(clause: Clause, on: Date, order: DateOrder, is_from_list: Bool) -> Meaning {
  phrasing = clause.phrasing
  if has_symbol(phrasing.written) { return :unclear }
  if phrasing.plain is "" | "yes" { return :empty }
  if pause_in(phrasing, on, order) is some(until) { return :pause(until) }
  if vocabulary.pace_in(phrasing.plain) is some(pace) { return :pace(pace) }
  if vocabulary.envelope_in(phrasing.plain) is some(envelope) { return :envelope(envelope) }

  found = answers_in(phrasing) else return :unclear
  yeses = found.count(answer => answer.is_yes)
  if yeses == 0 or not clause.follows_a_no() { return :answers(found) }
  if is_from_list { return :doubtful(found.filter(answer => not answer.is_yes)) }
  if yeses > 1 or may_continue_refusal(clause) { :unclear } else { :answers(found) }
}

// In "no calls, texts or emails about appeals", the second clause would read as a yes by itself.
// So would that of "please don't send - appeals by post".
fn may_continue_refusal(clause: Clause) -> Bool {
  if clause.lead == :bare_no { return true }
  words = (clause.phrasing.words() else return true).filter(word => word is not :by | :about)
  words[..min(2, words.size)].any(word => word is :both | :either | :slash)
}

// What a clause that's doubtful or unclear may be refusing. A form is still filled in from the
// other clauses, and mustn't keep a yes to that.
pub fn possible_refusal(clause: Clause) -> List<Permission> {
  plain = clause.phrasing.plain
  rest = clause.phrasing.after_nothing() else plain
  named = known_words(if rest.cut(' ').0 is "until" | "else" { rest } else { plain })
  if not clause.follows_a_no() and not named.has(:no) { return [] }
  all_permissions.filter(permission => {
    named.has(:everything)
      or named.has(:topic(permission.topic))
      or named.has(:channel(permission.channel))
  })
}

// A cross or a question mark may reverse the words beside it, so it isn't dropped as punctuation.
fn has_symbol(clause: Str) -> Bool {
  for letter in clause.chars {
    is_harmless = letter is ' ' | '\t' | '\r' | '\u{a0}' | '.' | ':' | '-' | '–' | '/' | '\'' | '‘'
      | '’' | '"' | '“' | '”'
    if not is_harmless and not unicode.is_word_char(letter) { return true }
  }

  false
}

fn pause_in(phrasing: Phrasing, on: Date, order: DateOrder) -> Date? {
  words = (try phrasing.after_nothing()).words().list()
  match words {
    ["until", ..] => dates.read_upcoming(words[1..], on, order: order)
    ["month"] => on.plus_months(1)
    ["year"] => on.plus_months(12)
    [count, "months"] => on.plus_months(try vocabulary.number_in(count))
    [count, "weeks"] => on.plus_days(7 * try vocabulary.number_in(count))
    else => none
  }
}
