// A plain model of the brief and README.md, which histories.tests compares with the real book. It
// shares no code with the rules: days and details are numbers, so there's nothing to spell or
// parse.

pub type Days = Int where 0 <= it <= 35
pub type Few = Int where 0 <= it <= 3

pub type Wish =
  | yes(is_appeal: Bool, by_post: Bool)
  | no(is_appeal: Bool, by_post: Bool)
  | everything
  | nothing
  | pause(Days)
  | monthly
  | usual
  | own_letter
  | shared_letter

pub data Groups { members: Bool = false, donors: Bool = false }

pub data Card {
  name: Few,
  has_title: Bool = false,
  email: Few? = none,
  phone: Few? = none,
  home: Few? = none,
}

pub data Member {
  card: Card,
  groups: Groups = Groups {},
  is_closed: Bool = false,
  said: List<Said> = [],
}

// An opt-out is a `:nothing` that only covers its address's channel.
pub data Said {
  wish: Wish,
  day: Int,
  is_struck_out: Bool = false,
  is_from_list: Bool = false,
  opted_out_at: Spot? = none,
}

// The email address or the phone number that has this number.
pub data Spot { is_phone: Bool, number: Few }

data Reported { is_bounce: Bool, spot: Spot, day: Int }

pub data Plan { is_appeal: Bool, prefers_post: Bool, groups: Groups }
pub type Fate = emailed(email: Few) | posted(home: Few) | left_out

pub data Model {
  today: Int = 100,
  rest_days: Int = 14,
  members: List<Member> = [],
  contacts: List<(Int, Int)> = [],
  emailed: List<(Int, Spot)> = [],
  ever_reported: List<Reported> = [],
  remembered: List<Reported> = [],
  lines: List<Text?> = [none, none, none, none],  // There's a place for each home.
}

data Stance {
  has_agreed: Bool = false,
  quiet_until: Int = 0,
  gap: Int = 0,
  wants_own_letter: Bool = false,
}

// Goes through what they said in order of date, with each day's most cautious wish last.
fn Member.stance(self, is_appeal: Bool, by_post: Bool) -> Stance {
  var stance = Stance {}
  for said in @said
      .filter(said => not said.is_struck_out)
      .sorted_by(said => (said.day, caution(said.wish))) {
    if said.opted_out_at is some(spot) and (spot.is_phone or by_post) { continue }
    match said.wish {
      :yes(appeal, post) => if (appeal, post) == (is_appeal, by_post) { stance.has_agreed = true }
      :no(appeal, post) => if (appeal, post) == (is_appeal, by_post) { stance.has_agreed = false }
      :everything => stance.has_agreed = true
      :nothing => stance.has_agreed = false
      :pause(days) => stance.quiet_until = said.day + days
      :monthly => stance.gap = 30
      :usual => stance.gap = 0
      :own_letter => stance.wants_own_letter = true
      :shared_letter => stance.wants_own_letter = false
    }
  }

  stance
}

fn caution(wish: Wish) -> Int {
  match wish {
    :yes(_, _) | :everything | :usual | :shared_letter => 0
    :no(_, _) | :nothing | :monthly | :own_letter => 1
    :pause(days) => days
  }
}

fn Model.fate(self, who: Int, plan: Plan) -> Fate {
  member = @members[who]
  for by_post in [plan.prefers_post, not plan.prefers_post] {
    stance = member.stance(plan.is_appeal, by_post)
    has_rested =
      @contacts.all(((other, day)) => other != who or @today - day >= max(@rest_days, stance.gap))
    if member.is_closed or not stance.has_agreed or not has_rested or @today < stance.quiet_until {
      continue
    }

    if by_post and member.card.home is some(home) { return :posted(home) }
    has_bounced =
      @remembered.any(row => row.is_bounce and not row.spot.is_phone and member.has(row.spot))
    if not by_post and not has_bounced and member.card.email is some(email) {
      return :emailed(email)
    }
  }

  :left_out
}

// Everyone whom a campaign considers, and what becomes of them.
pub fn Model.list(self, plan: Plan) -> List<(Int, Fate)> {
  var list = List<(Int, Fate)>()
  for who, member in @members {
    is_in_group = (plan.groups.members and member.groups.members)
      or (plan.groups.donors and member.groups.donors)
    if is_in_group or plan.groups == Groups {} { list.push((who, @fate(who, plan))) }
  }

  list
}

// Who's named on each envelope.
pub fn Model.envelopes(self, plan: Plan) -> List<List<Int>> {
  var envelopes = List<List<Int>>()
  for (who, fate) in @list(plan) {
    if fate is not :posted(_) { continue }
    if envelopes.find_where(named => @share_a_letter(named[0], who)) is some(at) {
      envelopes[at].push(who)
    } else {
      envelopes.push([who])
    }
  }

  envelopes
}

fn Model.share_a_letter(self, one: Int, other: Int) -> Bool {
  @members[one].card.home == @members[other].card.home
    and [one, other].all(who => not @members[who].stance(false, true).wants_own_letter)
}

// The line on the letter that this member is on, if it doesn't have the names.
pub fn Model.line_on_letter(self, who: Int, plan: Plan) -> Text? {
  home = try @members[who].card.home
  if @members[who].stance(false, true).wants_own_letter { return none }
  for other, member in @members {
    if member.card.home == home
        and @fate(other, Plan { ..plan, prefers_post: true }) != :posted(home) {
      return none
    }
  }

  @lines[home]
}

pub fn Model.is_lived_in(self, home: Int) -> Bool {
  @members.any(member => member.card.home == home)
}

fn Model.forget_empty_homes(edit self) {
  for home in 0..=3 {
    if not @is_lived_in(home) { @lines[home] = none }
  }
}

pub fn Model.send(edit self, plan: Plan) {
  for (who, fate) in @list(plan) {
    if fate != :left_out { @contacts.push((who, @today)) }
    if fate is :emailed(number) { @emailed.push((who, Spot { is_phone: false, number })) }
  }
}

fn Member.has(self, spot: Spot) -> Bool {
  spot.number == if spot.is_phone { @card.phone } else { @card.email }
}

fn Member.opt_out(edit self, row: Reported) {
  if row.is_bounce or @said.any(said => said.opted_out_at == row.spot and said.day == row.day) {
    return
  }

  @said.push(Said { wish: :nothing, day: row.day, opted_out_at: row.spot })
}

pub fn Model.report(edit self, is_bounce: Bool, spot: Spot, day: Int) {
  row = Reported { is_bounce, spot, day }
  if @ever_reported.has(row) { return }
  @ever_reported.push(row)
  @remembered.push(row)
  for who, edit member in @members {
    if member.has(spot) or @emailed.has((who, spot)) { member.opt_out(row) }
  }
}

pub fn Model.clear(edit self, is_bounce: Bool, spot: Spot) {
  @remembered.retain(row => (row.is_bounce, row.spot) != (is_bounce, spot))
}

pub fn Model.give_details(edit self, who: Int, card: Card) {
  edit member = @members[who]
  before = copy member
  member.card = card
  for row in @remembered {
    if member.has(row.spot) and not before.has(row.spot) { member.opt_out(row) }
  }

  if before.card.home is some(home) and card.home != home { @lines[home] = none }
}

// Those on a sent list who wouldn't now get the same thing at the same place, rests aside.
pub fn Model.stale(self, plan: Plan, list: [(Int, Fate)]) -> List<Int> {
  rested = Model { ..self, contacts: [] }
  list
    .filter(((who, fate)) => {
      same_way = Plan { ..plan, prefers_post: fate is :posted(_) }
      fate != :left_out and rested.fate(who, same_way) != fate
    })
    .map(((who, _)) => who)
}

pub fn Model.move(edit self, from: Few, to: Few) {
  if from == to or not @is_lived_in(from) { return }
  @lines[to] = if @is_lived_in(to) { none } else { @lines[from] }
  for edit member in @members {
    if member.card.home == from { member.card.home = to }
  }

  @forget_empty_homes()
}

pub fn Model.owner_of(self, email: Few?) -> Int? {
  @members.find_where(member => email is not none and member.card.email == email)
}

// What the officer says, if a row asks who it's from.
pub type Answer = leave_out | someone_new | same_as(Few)

// If it `runs_on`, a no is followed by a comma and a yes, which counts for nothing. The card's
// phone is a mobile, and the `landline` is only kept if there's none.
pub data Row {
  card: Card,
  landline: Few?,
  wish: Wish,
  runs_on: Bool,
  days_ago: Days,
  answer: Answer,
}

// A pause has to end after the day on which it was asked for.
pub fn Row.is_readable(self) -> Bool { @wish != :pause(0) }

// Gives the person whom each readable row was taken to be from, or none if it was held back.
pub fn Model.import_list(edit self, rows: [Row]) -> List<Int?> {
  var owners = List<Int?>()
  first_new = @members.size
  for row in rows.filter(row => row.is_readable()) {
    owner = @whose(row, first_new)
    if owner is some(who) { @take_row(who, row) }
    owners.push(owner)
  }

  owners
}

// For someone new, this is the place after the last member.
fn Model.whose(self, row: Row, first_new: Int) -> Int? {
  email_owner = @owner_of(row.card.email)
  var namesakes_at_home = List<Int>(), offered = List<Int>()
  for who, member in @members {
    is_alike = member.card.name == row.card.name
    is_namesake = is_alike and member.card.has_title == row.card.has_title
    is_at_home = (member.card.phone is not none
        and [row.card.phone, row.landline].has(member.card.phone))
      or (row.card.home is not none and member.card.home == row.card.home)
    if is_namesake and email_owner == who { return who }
    if is_namesake and is_at_home { namesakes_at_home.push(who) }
    if is_alike or email_owner == who or (is_at_home and who < first_new) { offered.push(who) }
  }

  if namesakes_at_home.size == 1 and email_owner is none { return namesakes_at_home[0] }
  if offered.is_empty() { return @members.size }
  match row.answer {
    :someone_new if email_owner is none => @members.size
    :same_as(who) if offered.has(who) => who
    else => none
  }
}

fn Model.take_row(edit self, who: Int, row: Row) {
  if who == @members.size {
    @members.push(Member { card: Card { name: row.card.name, has_title: row.card.has_title } })
  }

  said = Said { wish: row.wish, day: @today - row.days_ago, is_from_list: true }
  if @members[who].said.any(other => Said { ..other, is_struck_out: false } == said) { return }
  var card = copy @members[who].card
  if card.email is none and @owner_of(row.card.email) is none { card.email = row.card.email }
  if card.phone is none { card.phone = row.card.phone }
  if card.phone is none { card.phone = row.landline }
  if card.home is none { card.home = row.card.home }
  @give_details(who, card)
  @members[who].said.push(said)
}
