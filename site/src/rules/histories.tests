// Plays random histories through a book and through the plain model, and compares their lists after
// every step.
import csv
import json
import time { Date }
import ../exports
import ./address { Address }
import ./book { Book }
import ./campaign { Campaign, Mailing }
import ./helpers { date, details, notice }
import ./household_lines
import ./importing { Choice }
import ./letters
import ./list_rows
import ./model { Card, Days, Fate, Few, Groups, Member, Model, Plan, Row, Said, Spot, Wish }
import ./notices { Kind }
import ./permission { Channel, Permission, all_permissions }
import ./person { Closure, Details }
import ./reports
import ./signups { Signup, Terms }
import ./statement { Statement, Wishes }

// This counts round however many people there are.
type Who = Int where 0 <= it <= 5

type Rows = List<Row> where it.size <= 6

// Each row has an address and how many weeks ago it was, of which there are few so that rows
// repeat.
type ReportRows = List<(Few, Few)> where it.size <= 4

type Step =
  | say(Who, Wish, days_ago: Days)
  | strike_out(Who, nth_latest: Few, is_struck_out: Bool)
  | close(Who, Closure?)
  | change_details(Who, Card, Groups)
  | move(from: Few, to: Few)
  | set_line(home: Few, wording: Few?)
  | paste(Rows)
  | paste_again
  | report(Kind, by_text: Bool, ReportRows)
  | clear(Kind, Spot)
  | set_rest(Days)
  | pass(Days)
  | send(Plan)
  | reload

const names: List<Text> = ["Ann Lee", "Bo Lee", "Cy Fox", "Di Fox"]

// A detail has two spellings, of which the second is `is_odd`.
fn home_line(home: Few, is_odd: Bool) -> Text {
  if is_odd { "{home + 1} MILL LANE as12dw" } else { "{home + 1} Mill Lane, AS1 2DW" }
}

// The name, the email address, the phone number and the address.
fn cells_of(card: Card, is_odd: Bool) -> List<Text> {
  name = "{if card.has_title { "Dr " } else { "" }}{names[card.name]}"
  [
    if is_odd { name.upper_ascii() } else { name },
    card.email.map(email => "{if is_odd { "BOX" } else { "box" }}{email}@example.org") else "",
    card.phone.map(phone => "{if is_odd { "+44 7700" } else { "07700" }} 90010{phone}") else "",
    card.home.map(home => home_line(home, is_odd)) else "",
  ]
}

fn details_of(card: Card, groups: Groups, is_odd: Bool) -> Details {
  cells = cells_of(card, is_odd)
  Details { ..details(cells[0], cells[1], cells[2], cells[3]), groups: group_names(groups) }
}

fn address(home: Few, is_odd: Bool) -> Address {
  Address.read(home_line(home, is_odd)) else panic("that's blank")
}

fn group_names(groups: Groups) -> List<Text> {
  var found = List<Text>()
  if groups.members { found.push("Members") }
  if groups.donors { found.push("Donors") }
  found
}

fn day(number: Int) -> Date {
  date("2026-01-01").plus_days(number) else panic("that's too far off")
}

fn permission(is_appeal: Bool, by_post: Bool) -> Permission {
  Permission {
    topic: if is_appeal { :appeals } else { :events },
    channel: if by_post { :post } else { :email },
  }
}

fn statement(wish: Wish, on: Int) -> Statement {
  wishes = match wish {
    :yes(appeal, post) => Wishes { granted: [permission(appeal, post)] }
    :no(appeal, post) => Wishes { refused: [permission(appeal, post)] }
    :everything => Wishes { granted: all_permissions }
    :nothing => Wishes { refused: all_permissions }
    :pause(days) => Wishes { quiet_until: day(on + days) }
    :monthly => Wishes { pace: :monthly }
    :usual => Wishes { pace: :usual }
    :own_letter => Wishes { envelope: :separate }
    :shared_letter => Wishes { envelope: :shared }
  }

  Statement { on: day(on), source: :letter, wishes }
}

// A row says `:nothing` by a No under Consent, which outranks its words.
fn words_for(wish: Wish, on: Int) -> Text {
  match wish {
    :yes(appeal, post) => phrase(permission(appeal, post))
    :no(appeal, post) => "no {phrase(permission(appeal, post))}"
    :everything | :nothing => "everything by email or post"
    :pause(days) => "nothing until {day(on + days)}"
    :monthly => "at most once a month"
    :usual => "as often as usual"
    :own_letter => "a letter of my own"
    :shared_letter => "a joint letter"
  }
}

fn phrase(asked: Permission) -> Text { "{asked.topic.name} by {asked.channel.name}" }

fn campaign_of(plan: Plan, today: Date) -> Campaign {
  Campaign {
    id: 0,
    name: "Test",
    topic: permission(plan.is_appeal, true).topic,
    channels: [plan.prefers_post, not plan.prefers_post].map(
      by_post => permission(plan.is_appeal, by_post).channel
    ),
    groups: group_names(plan.groups),
    planned_for: today,
  }
}

// `sent` has what the model expected of each mailing, on the day that it went.
data Pair {
  book: Book,
  model: Model = Model {},
  sent: List<Expected> = [],
  sent_plans: List<Plan> = [],
  last_list: List<Row> = [],
}

// `downloads` has the rows for the printer and then for the mailer: who's named, and where it goes.
data Expected { list: List<(Int, Fate)>, envelopes: List<List<Int>>, downloads: List<(Text, Fate)> }

// Ann and Bo live together, and Bo has no email address. Everyone begins by agreeing to everything,
// so that a short history has something to take away.
fn willing_pair() -> Pair {
  var pair = Pair { book: Book("Friends of the Wren") }
  for who, (card, groups) in [
    (Card { name: 0, email: 0, home: 0 }, Groups { members: true, donors: true }),
    (Card { name: 1, phone: 1, home: 0 }, Groups { members: true }),
    (Card { name: 2, email: 2, home: 2 }, Groups {}),
  ] {
    _ = pair.book.add(details_of(card, groups, who % 2 == 1))
    pair.model.members.push(Member { card, groups })
    pair.say(who, :everything, 0)
  }

  pair
}

fn Pair.say(edit self, who: Int, wish: Wish, on: Int) {
  @book.record(who, statement(wish, on), day(@model.today))
  @model.members[who].said.push(Said { wish, day: on })
}

fn Pair.change_details(edit self, who: Int, card: Card, groups: Groups) {
  changed = details_of(card, groups, who % 2 == 1)
  if @model.owner_of(card.email) is some(owner) and owner != who {
    expect @book.update(who, changed) fails :email_taken(_)
    return
  }

  @book.update(who, changed)
  @model.give_details(who, card)
  @model.members[who].groups = groups
}

fn Pair.set_line(edit self, home: Few, wording: Few?) {
  text = wording.map(number => "HOUSEHOLD {number}")
  line = household_lines.read_line(" {text else ""} ")
  if not @model.is_lived_in(home) {
    expect @book.set_line(address(home, true), line) fails :no_such_household
    return
  }

  @book.set_line(address(home, true), line)
  @model.lines[home] = text
}

// The rows go in as text, so that reading them is compared too.
fn Pair.paste(edit self, rows: [Row]) {
  var text = "Name\tEmail\tMobile\tAddress\tPhone\tDate\tConsent\tWishes"
  for at, row in rows {
    on = @model.today - row.days_ago
    consent = if row.wish == :nothing { "No" } else { "Yes" }
    landline = cells_of(Card { ..row.card, phone: row.landline }, at % 2 == 0)[2]
    cells =
      cells_of(row.card, at % 2 == 1) + [landline, "{day(on)}", consent, words_for(row.wish, on)]
    text.add("\n{cells.join("\t")}")
    if row.runs_on and row.wish is :no(_, _) { text.add(", everything by email or post") }
  }

  today = day(@model.today)
  terms = Terms { title: "Fair", signed_on: today, topics: [], channels: [] }
  var list = List<Signup>(), choices = Map<Int, Choice>()
  for at, line in list_rows.read(text).rows {
    if not rows[at].is_readable() {
      expect signups.read(line, terms, today) fails :unclear_wishes(_)
      continue
    }

    if rows[at].answer == :someone_new { choices[list.size] = :someone_new }
    if rows[at].answer is :same_as(who) { choices[list.size] = :same_as(who) }
    list.push(signups.read(line, terms, today))
  }

  owners = importing.run(edit @book, list, choices, today).map(step => match step.effect {
    :added(id) | :recorded(id) | :already_recorded(id) => some(id)
    :held_back => none
  })

  expect owners == @model.import_list(rows)
  @last_list = rows
}

fn spelling_of(spot: Spot, is_odd: Bool) -> Text {
  cells = cells_of(Card { name: 0, email: spot.number, phone: spot.number }, is_odd)
  cells[if spot.is_phone { 2 } else { 1 }]
}

fn Pair.report(edit self, kind: Kind, by_text: Bool, rows: [(Few, Few)]) {
  var text = "Signed up,Address,When"
  for at, (number, weeks_ago) in rows {
    (spot, on) = (Spot { is_phone: by_text, number }, @model.today - 7 * weeks_ago)
    text.add("\n{day(0)},{spelling_of(spot, at % 2 == 0)},{day(on)} 09:30")
    @model.report(kind == :bounce, spot, on)
  }

  today = day(@model.today)
  terms = reports.Terms { kind, channel: if by_text { :text } else { :email }, dated: none }
  lines = reports.read(text, terms.channel).rows
  @book.take_report(lines.map(cells => reports.read_row(cells, terms, today)), today)
}

fn Pair.send(edit self, plan: Plan) {
  today = day(@model.today)
  expected = expected_of(@model, plan)
  list = @book.list_for(campaign_of(plan, today), today)
  id = @book.add_draft(campaign_of(plan, today))
  if expected.list.all(((_, fate)) => fate == :left_out) {
    expect @book.send(id, list, today) fails :nobody_included
    return
  }

  @book.send(id, list, today)
  @model.send(plan)
  @sent.push(expected)
  @sent_plans.push(plan)
}

fn Pair.play(edit self, step: Step) {
  count = @model.members.size
  match step {
    :say(who, wish, days_ago) => @say(who % count, wish, @model.today - days_ago)
    :strike_out(who, nth_latest, is_struck_out) => {
      edit said = @model.members[who % count].said
      position = said.size - 1 - nth_latest % said.size
      said[position].is_struck_out = is_struck_out
      @book.set_struck_out(who % count, position, is_struck_out)
    }
    :close(who, closure) => {
      @book.set_closure(who % count, closure)
      @model.members[who % count].is_closed = closure is not none
    }
    :change_details(who, card, groups) => @change_details(who % count, card, groups)
    :move(from, to) => {
      @book.move_household(address(from, false), address(to, true))
      @model.move(from, to)
    }
    :set_line(home, wording) => @set_line(home, wording)
    :paste(rows) => @paste(rows)
    :paste_again => @paste(copy @last_list)
    :report(kind, by_text, rows) => @report(kind, by_text, rows)
    :clear(kind, spot) => {
      @book.clear_notices(kind, notice(kind, spelling_of(spot, false), "2026-01-01").inbox.key)
      @model.clear(kind == :bounce, spot)
    }
    :set_rest(days) => (@book.rest_days, @model.rest_days) = (days, days)
    :pass(days) => @model.today += days
    :send(plan) => @send(plan)
    :reload => @book = json.decode<Book>(json.encode(@book))
  }
}

fn expected_of(model: Model, plan: Plan) -> Expected {
  (list, envelopes) = (model.list(plan), model.envelopes(plan))
  var downloads = List<(Text, Fate)>()
  for named in envelopes {
    home = model.members[named[0]].card.home else panic("a letter has an address")
    line = model.line_on_letter(named[0], plan) else addressee(model, named)
    downloads.push((line, :posted(home)))
  }

  for (who, fate) in list {
    if fate is :emailed(_) { downloads.push((addressee(model, [who]), fate)) }
  }

  Expected { list, envelopes, downloads }
}

fn addressee(model: Model, named: [Int]) -> Text {
  var line = ""
  for at, who in named {
    if at > 0 {
      line.add(if at == named.size - 1 { " & " } else { ", " })
    }

    line.add(cells_of(model.members[who].card, true)[0])
  }

  line
}

// Reads a destination back into the model's numbers.
fn fate_of(channel: Channel, to: Str) -> Fate {
  for n in 0..=3 {
    if channel == :email and to.lower_ascii() == "box{n}@example.org" { return :emailed(n) }
    if channel == :post and [false, true].any(is_odd => to == home_line(n, is_odd)) {
      return :posted(n)
    }
  }

  panic("nobody gave that destination")
}

fn is_spelling_of(held: Details, card: Card) -> Bool {
  cells = [
    held.name,
    held.destination(:email) else "",
    held.phone else "",
    held.address?.line else "",
  ]
  (usual, odd) = (cells_of(card, false), cells_of(card, true))
  [0, 1, 2, 3].all(at => cells[at] == usual[at] or cells[at] == odd[at])
}

fn read_back(mailing: Mailing) -> Expected {
  var downloads = List<(Text, Fate)>()
  for channel in [Channel.post, :email] {
    for cells in csv.rows(exports.channel_sheet(mailing, channel), ',')[1..] {
      downloads.push((cells[0].upper_ascii(), fate_of(channel, cells[1])))
    }
  }

  Expected {
    list: mailing.entries.map(entry => match entry.outcome {
      :included(delivery) => (entry.person, fate_of(delivery.channel, delivery.to))
      :excluded(_) => (entry.person, Fate.left_out)
    }),
    envelopes: letters.combine(mailing.entries)
      .values()
      .map(letter => letter.named.map(entry => entry.person)),
    downloads,
  }
}

fn Pair.compare(self, groups: Groups) {
  today = day(@model.today)
  for (is_appeal, prefers_post) in [(false, false), (false, true), (true, false), (true, true)] {
    for plan in [Groups {}, groups].map(aim => Plan { is_appeal, prefers_post, groups: aim }) {
      expect read_back(@book.forecast(campaign_of(plan, today), today)) == expected_of(@model, plan)
    }
  }

  expect @book.people.size == @model.members.size
  for who, member in @model.members {
    person = @book.people[who]
    expect is_spelling_of(person.details, member.card)
      and person.statements.size == member.said.size
  }

  for home in 0..=3 {
    expect @book.lines.get(address(home, false).key) == @model.lines[home]
  }

  expect @book.sent.map(mailing => read_back(mailing)) == @sent
  for at, mailing in @book.sent {
    expect @book.since_withdrawn(mailing, today).map(entry => entry.person)
      == @model.stale(@sent_plans[at], @sent[at].list)
  }
}

test "every list agrees with the model, and a sent one stays as it went" (
  steps: List<Step>,
  groups: Groups,
) {
  var pair = willing_pair()
  for step in steps {
    pair.play(step)
    pair.compare(groups)
  }
}

// These are the steps that move addresses and opt-outs about, which a longer menu seldom combines.
type AddressStep =
  | report(Kind, by_text: Bool, (Few, Few))
  | clear(Kind, Spot)
  | change_details(Who, Card)
  | sign_up(Card, days_ago: Days)
  | strike_out(Who, nth_latest: Few)
  | send

test "opt-outs and bounces agree with the model, as addresses change hands" (
  steps: List<AddressStep>,
) {
  var pair = willing_pair()
  pair.play(:set_rest(0))
  for step in steps {
    pair.play(match step {
      :report(kind, by_text, row) => :report(kind, by_text, [row])
      :clear(kind, spot) => :clear(kind, spot)
      :change_details(who, card) => :change_details(who, card, Groups {})
      :sign_up(card, days_ago) => :paste([
        Row {
          card,
          landline: none,
          wish: :everything,
          runs_on: false,
          days_ago,
          answer: :someone_new,
        },
      ])
      :strike_out(who, nth_latest) => :strike_out(who, nth_latest, true)
      :send => :send(Plan { is_appeal: false, prefers_post: false, groups: Groups {} })
    })

    pair.compare(Groups {})
  }
}

// These are the steps that decide where a line is, and whether a letter carries it.
type HouseholdStep =
  | set_line(home: Few, wording: Few?)
  | move(from: Few, to: Few)
  | move_alone(Who, home: Few?)
  | say(Who, Wish)
  | close(Who, Closure?)
  | send(Plan)
  | pass(Days)

test "lines agree with the model, as people move and change their minds" (
  steps: List<HouseholdStep>,
  groups: Groups,
) {
  var pair = willing_pair()
  for home in [0, 2] { pair.set_line(home, home) }
  for step in steps {
    pair.play(match step {
      :set_line(home, wording) => :set_line(home, wording)
      :move(from, to) => :move(from, to)
      :move_alone(who, home) => {
        member = pair.model.members[who % 3]
        :change_details(who, Card { ..member.card, home }, member.groups)
      }
      :say(who, wish) => :say(who, wish, 0)
      :close(who, closure) => :close(who, closure)
      :send(plan) => :send(plan)
      :pass(days) => :pass(days)
    })

    pair.compare(groups)
  }
}
