import ./helpers { date, news_by_email, news_by_post, no, said, yes }
import ./statement { Wishes }

fn by_letter(on: Str) -> Evidence { Evidence { on: date(on), source: :letter } }

test "silence isn't permission" {
  expect standing([], news_by_email) == :unasked
  expect standing([yes("2026-01-01", [news_by_post])], news_by_email) == :unasked
}

test "the newest statement stands, in whatever order they were entered" {
  (first, second) = (yes("2025-12-31", [news_by_email]), no("2026-01-01", [news_by_email]))
  third = yes("2026-01-02", [news_by_email])
  expect standing([first, second], news_by_email) == :refused(by_letter("2026-01-01"))
  expect standing([second, first], news_by_email) == :refused(by_letter("2026-01-01"))
  expect standing([third, second, first], news_by_email) == :granted(by_letter("2026-01-02"))
}

test "a no beats a yes from the same day" {
  both = [yes("2026-01-01", [news_by_email]), no("2026-01-01", [news_by_email])]
  expect standing(both, news_by_email) is :refused(_)
  expect standing(both.reversed(), news_by_email) is :refused(_)
}

test "a statement that's struck out counts for nothing" {
  wishes = Wishes { refused: [news_by_email], quiet_until: date("2027-01-01"), pace: :yearly }
  mistake = Statement { ..said("2026-02-01", wishes), is_struck_out: true }
  statements = [yes("2026-01-01", [news_by_email]), mistake]
  expect standing(statements, news_by_email) == :granted(by_letter("2026-01-01"))
  expect quiet_until(statements) is none and pace(statements) == :usual
}

test "a newer wish replaces an older one, and a statement that doesn't mention it leaves it" {
  older = Wishes { quiet_until: date("2027-01-01"), pace: :yearly, envelope: :separate }
  newer = Wishes { quiet_until: date("2026-03-01"), pace: :monthly }
  statements = [said("2026-02-01", newer), said("2026-01-01", older), yes("2026-02-02", [])]
  expect quiet_until(statements) == date("2026-03-01")
  expect pace(statements) == :monthly and envelope(statements) == :separate
}

test "of two wishes from the same day, the more cautious stands" (is_reversed: Bool) {
  bold = Wishes { quiet_until: date("2026-03-01"), pace: :monthly, envelope: :shared }
  cautious = Wishes { quiet_until: date("2026-04-01"), pace: :quarterly, envelope: :separate }
  var statements = [said("2026-01-01", bold), said("2026-01-01", cautious)]
  if is_reversed { statements.reverse() }
  expect quiet_until(statements) == date("2026-04-01")
  expect pace(statements) == :quarterly and envelope(statements) == :separate
}

test "what stands against a yes is a no, and against a no a yes" {
  both = [news_by_email, news_by_post]
  statements = [yes("2026-01-01", both), no("2026-02-01", [news_by_post])]
  for (is_yes, on, permission) in [
    (true, "2026-02-01", news_by_post),
    (false, "2026-01-01", news_by_email),
  ] {
    found = standing_against(statements, both, is_yes)
    expect found.keys() == [by_letter(on)] and found.values() == [[permission]]
  }
}
