import ./helpers { date, details, news_by_email, news_by_post, newsletter, no, said, yes }
import ./permission { Permission }
import ./standing { Evidence }
import ./statement { Statement, Wishes }

const agreed = yes("2026-01-01", [news_by_email, news_by_post])
const first_of_june = Timing { day: date("2026-06-01"), last_contact: none, rest_days: 14 }

fn ann(statements: List<Statement>) -> Person {
  Person { id: 0, details: details("Ann", "ann@example.org", address: "4 Mill Lane"), statements }
}

fn outcome(person: Person, channels: List<Channel>, timing: Timing = first_of_june) -> Outcome {
  decide(person, newsletter(channels), timing, Map())
}

fn contacted_on(day: Str) -> Timing { Timing { ..first_of_june, last_contact: date(day) } }

test "each person gets the campaign's first channel that they allow and have details for" {
  expect outcome(ann([agreed]), [:email, :post]) is :included(Delivery { channel: :email, .. })
  expect outcome(ann([agreed]), [:post, :email]) is :included(Delivery { to: "4 Mill Lane", .. })

  post_only = ann([agreed, no("2026-02-01", [news_by_email])])
  expect outcome(post_only, [:email, :post]) is :included(Delivery { channel: :post, .. })
  no_email = Person { ..ann([agreed]), details: details("Ann", address: "4 Mill Lane") }
  expect outcome(no_email, [:email, :post]) is :included(Delivery { channel: :post, .. })
}

test "someone with no usable channel is given the most useful reason" {
  expect outcome(ann([]), [:email]) == :excluded(:never_agreed)
  appeals = yes("2026-01-01", [Permission { topic: :appeals, channel: :email }])
  expect outcome(ann([appeals]), [:email]) == :excluded(:never_agreed)

  refusal = no("2026-02-01", [news_by_email])
  evidence = Evidence { on: date("2026-02-01"), source: :letter }
  expect outcome(ann([refusal]), [:post, :email]) == :excluded(:refused(evidence))
  expect outcome(ann([agreed, refusal]), [:email]) == :excluded(:other_channel(:post))

  by_text = yes("2026-01-01", [Permission { topic: :newsletters, channel: :text }])
  expect outcome(ann([agreed, by_text]), [:text]) == :excluded(:no_details(:text))
}

test "a closed record gets nothing" {
  expect outcome(Person { ..ann([agreed]), closure: :died }, [:email]) == :excluded(:closed(:died))
}

test "a pause ends on the day that it names" {
  until_tomorrow = said("2026-02-01", Wishes { quiet_until: date("2026-06-02") })
  expect outcome(ann([agreed, until_tomorrow]), [:email]) == :excluded(:paused(date("2026-06-02")))
  until_today = said("2026-02-01", Wishes { quiet_until: date("2026-06-01") })
  expect outcome(ann([agreed, until_today]), [:email]) is :included(_)
}

test "the charity's rest of 14 days is over on the 14th day" {
  expect outcome(ann([agreed]), [:email], contacted_on("2026-05-18")) is :included(_)
  expect outcome(ann([agreed]), [:email], contacted_on("2026-05-19"))
    == :excluded(:too_soon(date("2026-05-19"), 14))
}

test "the longer of the person's gap and the charity's applies" {
  monthly = ann([agreed, said("2026-02-01", Wishes { pace: :monthly })])
  expect outcome(monthly, [:email], contacted_on("2026-05-02")) is :included(_)
  expect outcome(monthly, [:email], contacted_on("2026-05-03")) is :excluded(:too_soon(_, 30))
  long_rest = Timing { ..contacted_on("2026-05-02"), rest_days: 60 }
  expect outcome(monthly, [:email], long_rest) is :excluded(:too_soon(_, 60))
}

test "a mailing that's dated in the future, as after a wrong clock, counts as recent" {
  expect outcome(ann([agreed]), [:email], contacted_on("2030-01-01")) is :excluded(:too_soon(_, _))
}
