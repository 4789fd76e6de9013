// Building a campaign's list, which has one entry for each person that it considers.
import time { Date, days_between }
import ./bounces { Bounces }
import ./campaign { Campaign, Entry, Mailing, Outcome }
import ./decision { RestDays, Timing, decide }
import ./household_lines { Line, Lines }
import ./person { Person, PersonId }
import ./standing { has_agreed }

pub spec fn has_reached(mailing: Mailing, id: PersonId) -> Bool {
  any entry in mailing.entries { entry.person == id and entry.is_included() }
}

// The day of the latest mailing that each person was included in. Being left out isn't contact.
pub fn last_contacts(sent: [Mailing]) -> Map<PersonId, Date> {
  claim every mailing in sent {
    every entry in mailing.entries {
      if entry.is_included() { result.get(entry.person) is some(day) and day >= mailing.on }
    }
  }

  claim every id, day in result {
    any mailing in sent { mailing.on == day and has_reached(mailing, id) }
  }

  var days = Map<PersonId, Date>()
  for mailing in sent { note_contacts(edit days, mailing) }
  days
}

fn note_contacts(edit days: Map<PersonId, Date>, mailing: Mailing) {
  claim every id, day in old days { days.get(id) is some(now) and now >= day }
  claim every entry in mailing.entries {
    if entry.is_included() { days.get(entry.person) is some(day) and day >= mailing.on }
  }

  claim every id, day in days {
    (old days).get(id) == day or (day == mailing.on and has_reached(mailing, id))
  }

  for entry in mailing.entries {
    if not entry.is_included() { continue }
    if days.get(entry.person) is some(day) and day >= mailing.on { continue }
    days[entry.person] = mailing.on
  }
}

// Someone who lives at this address couldn't be sent the campaign's letter.
pub spec fn has_bar(
  key: Text,
  people: [Person],
  campaign: Campaign,
  day: Date,
  contacts: Map<PersonId, Date>,
  rest_days: RestDays,
) -> Bool {
  any person in people {
    timing = Timing { day, last_contact: contacts.get(person.id), rest_days }
    person.details.address?.key == key
      and not decision.could_be_written_to(person, campaign, timing)
  }
}

pub fn build_list(
  people: [Person],
  campaign: Campaign,
  day: Date,
  sent: [Mailing],
  rest_days: RestDays,
  bounces: Bounces,
  lines: Lines,
) -> List<Entry> {
  proved require every at, person in people { person.id == at }

  // Everyone who's considered appears exactly once, and nobody else appears.
  claim every person in people {
    result.count(entry => entry.person == person.id)
      == if campaign.considers(person) { 1 } else { 0 }
  }

  claim every entry in result {
    0 <= entry.person < people.size
      and entry.name == people[entry.person].details.name
      and entry.outcome == decide(
        people[entry.person],
        campaign,
        Timing { day, last_contact: last_contacts(sent).get(entry.person), rest_days },
        bounces,
      )
  }

  // A letter is for the household that the book has them in.
  claim every entry in result {
    if entry.outcome is :included(delivery) and delivery.channel == :post {
      person = people[entry.person]
      person.details.address?.key == delivery.household_key()
        and delivery.envelope == standing.envelope(person.statements)
    }
  }

  // A shared letter has its household's line exactly when everyone there could be sent it. Nothing
  // else has a line.
  claim every entry in result {
    if entry.outcome is :included(delivery)
        and delivery.channel == :post
        and delivery.envelope == :shared
        and not has_bar(
          delivery.household_key(),
          people,
          campaign,
          day,
          last_contacts(sent),
          rest_days,
        ) {
      entry.addressed_as == lines.get(delivery.household_key())
    } else {
      entry.addressed_as is none
    }
  }

  // Nobody is contacted without their agreement, or sooner than they or the charity would like.
  claim every entry in result {
    if entry.outcome is :included(delivery) {
      person = people[entry.person]
      has_agreed(person.statements, campaign.by(delivery.channel))
        and person.details.destination(delivery.channel) == delivery.to
        and person.closure is none
        and not decision.is_paused(person, day)
    }
  }

  claim every entry in result {
    every mailing in sent {
      if entry.is_included() and has_reached(mailing, entry.person) {
        days_between(mailing.on, day) >= rest_days
          and days_between(mailing.on, day) >= standing.pace(people[entry.person].statements).days
      }
    }
  }

  contacts = last_contacts(sent)
  unfit = unfit_lines(lines, people, campaign, day, contacts, rest_days)
  var entries = List<Entry>()
  for at, person in people {
    invariant every other in people {
      entries.count(entry => entry.person == other.id)
        == if other.id < at and campaign.considers(other) { 1 } else { 0 }
    }

    if not campaign.considers(person) { continue }
    timing = Timing { day, last_contact: contacts.get(person.id), rest_days }
    outcome = decide(person, campaign, timing, bounces)
    addressed_as = line_for(outcome, lines, unfit)
    entries.push(Entry { person: person.id, name: person.details.name, outcome, addressed_as })
  }

  entries
}

// A line may name anyone who lives there, whether or not the campaign considers them. So it's unfit
// for a letter that one of them couldn't be sent. This gives the keys of those lines.
fn unfit_lines(
  lines: Lines,
  people: [Person],
  campaign: Campaign,
  day: Date,
  contacts: Map<PersonId, Date>,
  rest_days: RestDays,
) -> Set<Text> {
  claim every key, _ in lines {
    result.has(key) == has_bar(key, people, campaign, day, contacts, rest_days)
  }

  var unfit = Set<Text>()
  for person in people {
    address = person.details.address else continue
    if not lines.has(address.key) { continue }
    timing = Timing { day, last_contact: contacts.get(person.id), rest_days }
    if not decision.could_be_written_to(person, campaign, timing) { unfit.add(address.key) }
  }

  unfit
}

fn line_for(outcome: Outcome, lines: Lines, unfit: Set<Text>) -> Line? {
  :included(delivery) = outcome else return none
  if delivery.channel != :post or delivery.envelope == :separate { return none }
  key = delivery.household_key()
  if unfit.has(key) { none } else { lines.get(key) }
}
