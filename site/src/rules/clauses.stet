// Cutting a sentence into clauses, and noting which of them follow a no.
import unicode
import ./answers { has_a_yes }
import ./phrasing { Phrasing }
import ./spelling
import ./vocabulary { known_words, words_in }

// The last no before a clause, if only commas have come between them. A bare one names nothing.
pub type Lead = no_refusal | refusal | bare_no

pub data Clause { phrasing: Phrasing, lead: Lead }

pub fn Clause.follows_a_no(self) -> Bool { @lead != :no_refusal }

pub fn clauses_in(sentence: Str) -> List<Clause> {
  letters = "{sentence.lines().map(line => line.trim()).join("\n")};".char_list()
  var found = List<Clause>(), text = "", lead = Lead.no_refusal
  for at, letter in letters {
    if gap_at(letters.get(at - 1), letter, letters.get(at + 1)) is some(gap) {
      (halves, next) = clauses_between_gaps(unicode.trim(text.replace("&", " and ")), lead)
      if gap != :dash or next != :no_refusal {
        found.extend(halves)
        (text, lead) = ("", if gap == :stop { :no_refusal } else { next })
        continue
      }
    }

    text.push_char(letter)
  }

  found
}

// A stop ends a refusal, and a comma doesn't. A dash is a comma after a no, and otherwise nothing.
type Gap = stop | comma | dash

fn gap_at(before: Char?, mark: Char, after: Char?) -> Gap? {
  match mark {
    ';' | '!' => :stop
    ',' => :comma
    '.' if after is some(next) and (next == ' ' or unicode.is_letter(next)) => :stop
    '\n' => if before is some(',' | '-' | '–' | '—') { :comma } else { :stop }
    '-' | '–' | '—' if is_space(before) or is_space(after) => :dash
    else => none
  }
}

fn is_space(letter: Char?) -> Bool { letter is some(' ' | '\t' | '\n' | '\u{a0}') }

// Also gives the lead that they leave for the next clause.
fn clauses_between_gaps(text: Str, take lead: Lead) -> (List<Clause>, Lead) {
  var found = List<Clause>()
  for at, half in split_at_but(text) {
    if lead != :no_refusal and (at > 0 or spelling.key(half.written).starts_with("yes")) {
      lead = :no_refusal
    }

    found.push(Clause { phrasing: half, lead })
    if says_no(half) {
      lead = if words_in(half.plain) is some([:no]) { :bare_no } else { :refusal }
    }
  }

  (found, lead)
}

// The "nothing" of a pause isn't a no.
fn says_no(phrasing: Phrasing) -> Bool {
  plain = phrasing.plain
  (words_in(plain) else known_words(phrasing.after_nothing() else plain)).has(:no)
}

// "Everything but appeals by post" stays whole, since its second half would read as a yes.
fn split_at_but(text: Str) -> List<Phrasing> {
  (first, some(second)) = text.cut_text(" but ") else return [Phrasing(text)]
  (before, after) = (Phrasing(first), Phrasing(second))
  words = spelling.key(first).words().map(word => Text(word))
  sweeping = words.find_last_where(word => word is "everything" | "anything" | "all")
    else return [before, after]
  is_exception = sweeping == words.size - 1 or (has_a_yes(after) and not says_no(before))
  if is_exception { [Phrasing(text)] } else { [before, after] }
}
