// A plain model of the brief and README.md, which histories.tests compares with the real book. It
// shares no code with the rules: days and details are numbers, so there's nothing to spell or
// parse.

pub type Days = Int where 0 <= it <= 35
pub type Few = Int where 0 <= it <= 3

pub type Wish =
  | yes(is_appeal: Bool, by_post: Bool)
  | no(is_appeal: Bool, by_post: Bool)
  | everything
  | nothing
  | pause(Days)
  | monthly
  | usual
  | own_letter
  | shared_letter

pub data Groups { members: Bool = false, donors: Bool = false }

pub data Card {
  name: Few,
  has_title: Bool = false,
  email: Few? = none,
  phone: Few? = none,
  home: Few? = none,
}

pub data Member {
  card: Card,
  groups: Groups = Groups {},
  is_closed: Bool = false,
  said: List<Said> = [],
}

pub data Said { wish: Wish, day: Int, is_struck_out: Bool = false, is_from_list: Bool = false }

pub data Plan { is_appeal: Bool, prefers_post: Bool, groups: Groups }
pub type Fate = emailed(email: Few) | posted(home: Few) | left_out

pub data Model {
  today: Int = 100,
  rest_days: Int = 14,
  members: List<Member> = [],
  contacts: List<(Int, Int)> = [],
}

data Stance {
  has_agreed: Bool = false,
  quiet_until: Int = 0,
  gap: Int = 0,
  wants_own_letter: Bool = false,
}

// Goes through what they said in order of date, with each day's most cautious wish last.
fn Member.stance(self, is_appeal: Bool, by_post: Bool) -> Stance {
  var stance = Stance {}
  for said in @said
      .filter(said => not said.is_struck_out)
      .sorted_by(said => (said.day, caution(said.wish))) {
    match said.wish {
      :yes(appeal, post) => if (appeal, post) == (is_appeal, by_post) { stance.has_agreed = true }
      :no(appeal, post) => if (appeal, post) == (is_appeal, by_post) { stance.has_agreed = false }
      :everything => stance.has_agreed = true
      :nothing => stance.has_agreed = false
      :pause(days) => stance.quiet_until = said.day + days
      :monthly => stance.gap = 30
      :usual => stance.gap = 0
      :own_letter => stance.wants_own_letter = true
      :shared_letter => stance.wants_own_letter = false
    }
  }

  stance
}

fn caution(wish: Wish) -> Int {
  match wish {
    :yes(_, _) | :everything | :usual | :shared_letter => 0
    :no(_, _) | :nothing | :monthly | :own_letter => 1
    :pause(days) => days
  }
}

fn Model.fate(self, who: Int, plan: Plan) -> Fate {
  member = @members[who]
  for by_post in [plan.prefers_post, not plan.prefers_post] {
    stance = member.stance(plan.is_appeal, by_post)
    has_rested =
      @contacts.all(((other, day)) => other != who or @today - day >= max(@rest_days, stance.gap))
    if member.is_closed or not stance.has_agreed or not has_rested or @today < stance.quiet_until {
      continue
    }

    if by_post and member.card.home is some(home) { return :posted(home) }
    if not by_post and member.card.email is some(email) { return :emailed(email) }
  }

  :left_out
}

// Everyone whom a campaign considers, and what becomes of them.
pub fn Model.list(self, plan: Plan) -> List<(Int, Fate)> {
  var list = List<(Int, Fate)>()
  for who, member in @members {
    is_in_group = (plan.groups.members and member.groups.members)
      or (plan.groups.donors and member.groups.donors)
    if is_in_group or plan.groups == Groups {} { list.push((who, @fate(who, plan))) }
  }

  list
}

// Who's named on each envelope.
pub fn Model.envelopes(self, plan: Plan) -> List<List<Int>> {
  var envelopes = List<List<Int>>()
  for (who, fate) in @list(plan) {
    if fate is not :posted(_) { continue }
    if envelopes.find_where(named => @share_a_letter(named[0], who)) is some(at) {
      envelopes[at].push(who)
    } else {
      envelopes.push([who])
    }
  }

  envelopes
}

fn Model.share_a_letter(self, one: Int, other: Int) -> Bool {
  @members[one].card.home == @members[other].card.home
    and [one, other].all(who => not @members[who].stance(false, true).wants_own_letter)
}

pub fn Model.send(edit self, plan: Plan) {
  for (who, fate) in @list(plan) {
    if fate != :left_out { @contacts.push((who, @today)) }
  }
}

// Those on a sent list who wouldn't now get the same thing at the same place, rests aside.
pub fn Model.stale(self, plan: Plan, list: [(Int, Fate)]) -> List<Int> {
  rested = Model { ..self, contacts: [] }
  list
    .filter(((who, fate)) => {
      same_way = Plan { ..plan, prefers_post: fate is :posted(_) }
      fate != :left_out and rested.fate(who, same_way) != fate
    })
    .map(((who, _)) => who)
}

pub fn Model.move(edit self, from: Few, to: Few) {
  for edit member in @members {
    if member.card.home == from { member.card.home = to }
  }
}

pub fn Model.owner_of(self, email: Few?) -> Int? {
  @members.find_where(member => email is not none and member.card.email == email)
}

// What the officer says, if a row asks who it's from.
pub type Answer = leave_out | someone_new | same_as(Few)

// If it `runs_on`, a no is followed by a comma and a yes, which counts for nothing. The card's
// phone is a mobile, and the `landline` is only kept if there's none.
pub data Row {
  card: Card,
  landline: Few?,
  wish: Wish,
  runs_on: Bool,
  days_ago: Days,
  answer: Answer,
}

// A pause has to end after the day on which it was asked for.
pub fn Row.is_readable(self) -> Bool { @wish != :pause(0) }

// Gives the person whom each readable row was taken to be from, or none if it was held back.
pub fn Model.import_list(edit self, rows: [Row]) -> List<Int?> {
  var owners = List<Int?>()
  first_new = @members.size
  for row in rows.filter(row => row.is_readable()) {
    owner = @whose(row, first_new)
    if owner is some(who) { @take_row(who, row) }
    owners.push(owner)
  }

  owners
}

// For someone new, this is the place after the last member.
fn Model.whose(self, row: Row, first_new: Int) -> Int? {
  email_owner = @owner_of(row.card.email)
  var namesakes_at_home = List<Int>(), offered = List<Int>()
  for who, member in @members {
    is_alike = member.card.name == row.card.name
    is_namesake = is_alike and member.card.has_title == row.card.has_title
    is_at_home = (member.card.phone is not none
        and [row.card.phone, row.landline].has(member.card.phone))
      or (row.card.home is not none and member.card.home == row.card.home)
    if is_namesake and email_owner == who { return who }
    if is_namesake and is_at_home { namesakes_at_home.push(who) }
    if is_alike or email_owner == who or (is_at_home and who < first_new) { offered.push(who) }
  }

  if namesakes_at_home.size == 1 and email_owner is none { return namesakes_at_home[0] }
  if offered.is_empty() { return @members.size }
  match row.answer {
    :someone_new if email_owner is none => @members.size
    :same_as(who) if offered.has(who) => who
    else => none
  }
}

fn Model.take_row(edit self, who: Int, row: Row) {
  if who == @members.size { @members.push(Member { card: row.card }) }
  said = Said { wish: row.wish, day: @today - row.days_ago, is_from_list: true }
  is_email_free = @owner_of(row.card.email) is none
  edit member = @members[who]
  if member.said.any(other => Said { ..other, is_struck_out: false } == said) { return }
  member.said.push(said)
  if member.card.email is none and is_email_free { member.card.email = row.card.email }
  if member.card.phone is none { member.card.phone = row.card.phone }
  if member.card.phone is none { member.card.phone = row.landline }
  if member.card.home is none { member.card.home = row.card.home }
}
