// Plays random histories through a book and through a plain model of the brief, and compares the
// list of each mailing. The model counts days as numbers, and shares no code with the rules.
import time { Date }
import ./book { Book }
import ./campaign { Campaign }
import ./helpers { date, details }
import ./letters
import ./permission { Permission, all_permissions }
import ./statement { Statement, Wishes }

type Who = Int where 0 <= it <= 2
type Days = Int where 0 <= it <= 35

type Wish =
  | yes(is_appeal: Bool, by_post: Bool)
  | no(is_appeal: Bool, by_post: Bool)
  | pause(Days)
  | monthly
  | usual

type Step = say(Who, Wish, days_ago: Days) | pass(Days) | send(is_appeal: Bool, prefers_post: Bool)

data Said { who: Who, wish: Wish, day: Int }
data Model { today: Int = 100, said: List<Said> = [], contacts: List<(Who, Int)> = [] }

// Ann and Bo live together, and Bo has no email address.
const names: List<Text> = ["Ann", "Bo", "Cy"]

// Goes through what they said in order of date, with each day's most cautious wish last.
fn Model.would_get(self, who: Who, is_appeal: Bool, by_post: Bool) -> Bool {
  var has_agreed = true, quiet_until = 0, gap = 14
  for said in @said
      .filter(said => said.who == who)
      .sorted_by(said => (said.day, caution(said.wish))) {
    match said.wish {
      :yes(appeal, post) => if (appeal, post) == (is_appeal, by_post) { has_agreed = true }
      :no(appeal, post) => if (appeal, post) == (is_appeal, by_post) { has_agreed = false }
      :pause(days) => quiet_until = said.day + days
      :monthly => gap = 30
      :usual => gap = 14
    }
  }

  has_rested = @contacts.all(((other, day)) => other != who or @today - day >= gap)
  has_agreed and has_rested and @today >= quiet_until and (by_post or names[who] != "Bo")
}

fn caution(wish: Wish) -> Int {
  match wish {
    :yes(_, _) | :usual => 0
    :no(_, _) | :monthly => 1
    :pause(days) => days
  }
}

fn day(number: Int) -> Date {
  date("2026-01-01").plus_days(number) else panic("that's too far off")
}

fn permission(is_appeal: Bool, by_post: Bool) -> Permission {
  Permission {
    topic: if is_appeal { :appeals } else { :events },
    channel: if by_post { :post } else { :email },
  }
}

fn statement(wish: Wish, on: Int) -> Statement {
  wishes = match wish {
    :yes(appeal, post) => Wishes { granted: [permission(appeal, post)] }
    :no(appeal, post) => Wishes { refused: [permission(appeal, post)] }
    :pause(days) => Wishes { quiet_until: day(on + days) }
    :monthly => Wishes { pace: :monthly }
    :usual => Wishes { pace: :usual }
  }

  Statement { on: day(on), source: :letter, wishes }
}

// Everyone begins by agreeing to everything, so that a short history has something to take away.
fn willing_book() -> Book {
  var book = Book("Friends of the Wren")
  _ = book.add(details("Ann", "ann@example.org", address: "4 Mill Lane, AS1 2DW"))
  _ = book.add(details("Bo", address: "4 MILL LANE as12dw"))
  _ = book.add(details("Cy", "cy@example.org", address: "The Barn"))
  wishes = Wishes { granted: all_permissions }
  for who in 0..3 {
    book.record(who, Statement { on: day(0), source: :letter, wishes }, day(0))
  }

  book
}

fn send_and_compare(edit book: Book, edit model: Model, is_appeal: Bool, prefers_post: Bool) {
  choices = [prefers_post, not prefers_post]
  expected =
    [0, 1, 2].map(who => choices.first_where(by_post => model.would_get(who, is_appeal, by_post)))
  campaign = Campaign {
    id: 0,
    name: "Test",
    topic: permission(is_appeal, true).topic,
    channels: choices.map(by_post => permission(is_appeal, by_post).channel),
    planned_for: day(model.today),
  }

  list = book.list_for(campaign, day(model.today))
  expect list.map(entry => if entry.outcome is :included(way) {
    some(way.channel == :post)
  } else {
    none
  }) == expected

  households: List<List<Int>> = [[0, 1], [2]]
  envelopes = households.map(
    home => home.filter(who => expected[who] == true).map(who => names[who]).join(" & ")
  )
  expect letters.combine(list).values().map(letter => letter.addressee())
    == envelopes.filter(named => named != "")

  if expected.all(way => way is none) { return }
  book.send(book.add_draft(campaign), list, day(model.today))
  for who in 0..3 {
    if expected[who] is not none { model.contacts.push((who, model.today)) }
  }
}

test "every mailing agrees with the model" (steps: List<Step>) {
  var book = willing_book(), model = Model {}
  for step in steps {
    match step {
      :say(who, wish, days_ago) => {
        book.record(who, statement(wish, model.today - days_ago), day(model.today))
        model.said.push(Said { who, wish, day: model.today - days_ago })
      }
      :pass(days) => model.today += days
      :send(is_appeal, prefers_post) =>
        send_and_compare(edit book, edit model, is_appeal, prefers_post)
    }
  }
}
