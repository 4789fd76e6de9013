// Reading dates as people write them.
import time { Date }
import ./spelling

// How to read a date such as 03/04/2026.
pub table DateOrder | label: Str {
  day_first         | "Day first: 03/04 is 3 April"
  month_first       | "Month first: 03/04 is 4 March"
}

const month_names: List<Text> = [
  "january", "february", "march", "april", "may", "june",
  "july", "august", "september", "october", "november", "december",
]

// Reads 2026-03-04, 4 March 2026, Mar 4th 2026 or 4/3/26. A time of day after it is ignored.
pub fn read(text: Str, order: DateOrder) -> Date? {
  [first, second, third] = spelling.key(without_time(text)).words().list() else return none
  if first.size == 4 and first.to_int() is some(year) {
    return Date.of(year, try second.to_int(), try third.to_int())
  }

  year = try year_of(third)
  if month_of(second) is some(month) { return Date.of(year, month, try day_of(first)) }
  if month_of(first) is some(month) { return Date.of(year, month, try day_of(second)) }
  match order {
    :day_first => Date.of(year, try second.to_int(), try first.to_int())
    :month_first => Date.of(year, try first.to_int(), try second.to_int())
  }
}

// Whether it begins with three numbers that are joined by slashes, and so is meant as a date.
pub fn begins_with_slashes(text: Str) -> Bool {
  [first, second, rest] = text.split_n('/', 3).map(part => part.trim()) else return false
  is_all_digits(first) and is_all_digits(second) and is_all_digits(rest.first_bytes(1))
}

// With full stops and no four-digit year, it may be a mail server's status code, such as 5.7.27.
pub fn may_be_a_code(text: Str) -> Bool {
  day = without_time(text)
  day.count(".") >= 2
    and not spelling.key(day).words().list().any(word => word.size == 4 and is_all_digits(word))
}

fn is_all_digits(word: Str) -> Bool {
  not word.is_empty() and word.bytes.all(byte => byte.is_digit())
}

// Reads what follows "until": a season, a month, a day and a month, or a whole date. Without a
// year, it's the first such day after `from`.
pub fn read_upcoming(words: [Str], from: Date, order: DateOrder = :day_first) -> Date? {
  (month, day) = match words {
    [name] => (try (season_start(name) else month_of(name)), 1)
    [number, name] => (try month_of(name), try day_of(number))
    else => {
      date = try read(words.join(" "), order)
      return if date > from { date } else { none }
    }
  }

  if Date.of(from.year, month, day) is some(date) and date > from { return date }
  Date.of(from.year + 1, month, day)
}

fn without_time(text: Str) -> Str {
  colon = text.find(':') else return text
  if text.bytes[colon..].has(',') { return text }  // It's two dates, from two columns.
  gap = text[..colon].bytes.find_last_where(byte => byte is ' ' | 'T') else return text
  text[..gap]
}

fn year_of(word: Str) -> Int? {
  number = try word.to_int()
  match word.size {
    2 => 2000 + number
    4 => number
    else => none
  }
}

fn month_of(word: Str) -> Int? {
  if word.size < 3 { return none }
  try month_names.find_where(name => name.starts_with(word)) + 1
}

fn day_of(word: Str) -> Int? {
  for ending in ["st", "nd", "rd", "th"] {
    if word.strip_suffix(ending) is some(number) { return number.to_int() }
  }

  word.to_int()
}

// The seasons are the northern hemisphere's.
table season_start(word: Str) -> Int? {
  "spring"           => 3
  "summer"           => 6
  "autumn" or "fall" => 9
  "winter"           => 12
  else               => none
}
