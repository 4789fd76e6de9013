import messages
import ./rules/helpers { date, details, notice }
import ./sample { arun, tom }

with Intl = messages.English {}

const today = date("2027-03-01")
const opt_outs_by_email = Terms { kind: :opt_out, channel: :email, dated: date("2027-02-01") }

fn previewed(book: Book, text: Str, terms: Terms = opt_outs_by_email) -> Preview {
  preview(book, reports.read(text, terms.channel).rows, terms, today)
}

test "each row keeps its number, and says why it changes nothing" {
  var book = sample.book(today)
  (kept, cleared) =
    (notice(:opt_out, "a@b.org", "2027-02-01"), notice(:opt_out, "c@b.org", "2027-02-01"))
  book.take_report([kept, cleared, notice(:bounce, "zoe@b.org", "2027-02-01")], today)
  book.clear_notices(:opt_out, cleared.inbox.key)
  found = previewed(
    book,
    "Email\nzoe.b.org,,Zoe\nzoe@b.org\n\nA@b.org\nc@b.org\nZOE@b.org\na@b.org,c@b.org",
  )
  expect found.rows.map(row => "{row.number} {row.address}: {row.notes.join("|")}") == [
    "1 zoe.b.org, Zoe: None of its cells is an email address.",
    "2 zoe@b.org: Feb 1, 2027: No to everything by email, for anyone who’s given this email address",
    "3 a@b.org: This opt-out of Feb 1, 2027 was recorded before, so it changes nothing.",
    "4 c@b.org: This opt-out of Feb 1, 2027 was recorded before and then cleared, so it changes nothing.",
    "5 zoe@b.org: It repeats row 2, so it changes nothing.",
    "6 a@b.org, c@b.org: It has more than one email address.",
  ]
  expect found.fresh == [notice(:opt_out, "zoe@b.org", "2027-02-01")]
}

test "a newer yes is only said to stand if no other row withdraws it" {
  book = sample.book(today)
  expect previewed(book, "ben@example.org").rows[0].notes == [
    "Feb 1, 2027: No to everything by email, for Ben Sutherland",
    "Ben Sutherland said yes on Feb 3, 2027 (web form), which stands for newsletters and events by email",
  ]
  expect previewed(book, "ben@example.org,\nben@example.org,3/2/2027").rows[0].notes.size == 1
}

test "an opt-out names who was sent a mailing at the address, and a bounce only who has it" {
  var book = sample.book(today)
  book.update(arun, details("Arun Nair"))
  book.update(tom, details("Tom Hale", "arun@example.org"))
  expect previewed(book, "arun@example.org").rows[0].notes == [
    "Feb 1, 2027: No to everything by email, for Tom Hale and Arun Nair",
    "Arun Nair no longer has this email address, but was sent a mailing there",
  ]
  expect previewed(book, "arun@example.org", Terms {
    ..opt_outs_by_email,
    kind: :bounce,
  }).rows[0].notes == ["Feb 1, 2027: Bounced, so no email will be sent here for Tom Hale"]
}
