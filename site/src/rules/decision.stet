// Whether one person gets one campaign: by which channel if they do, and why not if they don't.
import time { Date, days_between }
import ./bounces { Bounces, bounced_on }
import ./campaign { Campaign, Delivery, Outcome, Reason }
import ./permission { Channel }
import ./person { Person }
import ./standing { has_agreed }

// The charity's own least gap between two mailings to anyone, in days.
pub type RestDays = Int where 0 <= it <= 365, "Enter a number from 0 to 365."

// The facts about timing that a decision needs.
pub data Timing { day: Date, last_contact: Date?, rest_days: RestDays }

spec fn could_use(person: Person, campaign: Campaign, channel: Channel) -> Bool {
  has_agreed(person.statements, campaign.by(channel))
    and person.details.destination(channel) is not none
}

pub spec fn can_use(
  person: Person,
  campaign: Campaign,
  channel: Channel,
  bounces: Bounces,
) -> Bool {
  could_use(person, campaign, channel) and bounced_on(bounces, person.details, channel) is none
}

spec fn is_available(person: Person, timing: Timing) -> Bool {
  person.closure is none and not is_paused(person, timing.day) and has_rested(person, timing)
}

pub spec fn is_paused(person: Person, day: Date) -> Bool {
  standing.quiet_until(person.statements) is some(until) and day < until
}

pub spec fn has_rested(person: Person, timing: Timing) -> Bool {
  if timing.last_contact is some(last) {
    days_between(last, timing.day) >= timing.rest_days
      and days_between(last, timing.day) >= standing.pace(person.statements).days
  }
}

// What has to be so for a reason to be given.
pub spec fn is_true_of(
  reason: Reason,
  person: Person,
  campaign: Campaign,
  timing: Timing,
  bounces: Bounces,
) -> Bool {
  said = person.statements
  match reason {
    :closed(closure) => person.closure == closure
    :refused(evidence) => any channel in campaign.channels {
      standing.standing(said, campaign.by(channel)) == :refused(evidence)
    }
    :never_agreed => every channel in campaign.channels {
      standing.standing(said, campaign.by(channel)) == :unasked
    }
    :other_channel(channel) =>
      has_agreed(said, campaign.by(channel)) and not campaign.channels.has(channel)
    :no_details(channel) =>
      has_agreed(said, campaign.by(channel)) and person.details.destination(channel) is none
    :paused(until) => standing.quiet_until(said) == until and timing.day < until
    :too_soon(last, _) => timing.last_contact == last and not has_rested(person, timing)
    :bounced(channel, on) => bounced_on(bounces, person.details, channel) == on
      and campaign.channels.has(channel)
      and could_use(person, campaign, channel)
  }
}

pub fn decide(person: Person, campaign: Campaign, timing: Timing, bounces: Bounces) -> Outcome {
  claim (result is :included(_))
    == (is_available(person, timing)
      and any channel in campaign.channels { can_use(person, campaign, channel, bounces) })
  claim if result is :included(delivery) {
    campaign.channels.has(delivery.channel)
      and has_agreed(person.statements, campaign.by(delivery.channel))
      and person.details.destination(delivery.channel) == delivery.to
      and bounced_on(bounces, person.details, delivery.channel) is none
      and delivery.envelope == standing.envelope(person.statements)
      and if delivery.channel == :post { delivery.household == person.details.address?.key }
  }

  // No channel that the campaign prefers would have done.
  claim if result is :included(delivery) {
    any at in 0..campaign.channels.size {
      campaign.channels[at] == delivery.channel and every earlier in 0..at {
        not can_use(person, campaign, campaign.channels[earlier], bounces)
      }
    }
  }

  claim if result is :excluded(reason) { is_true_of(reason, person, campaign, timing, bounces) }

  // A bounce is the reason exactly when nothing else keeps them out.
  claim if result is :excluded(reason) {
    (reason is :bounced(_, _))
      == (is_available(person, timing)
        and any channel in campaign.channels { could_use(person, campaign, channel) })
  }

  if person.closure is some(closure) { return :excluded(:closed(closure)) }
  var first_bounce: Reason? = none
  for channel in campaign.channels {
    delivery = delivery_by(channel, person, campaign) else continue
    if reason_to_wait(person, timing) is some(reason) { return :excluded(reason) }
    on = bounced_on(bounces, person.details, channel) else return :included(delivery)
    if first_bounce is none { first_bounce = :bounced(channel, on) }
  }

  :excluded(first_bounce else why_no_channel(person, campaign))
}

fn delivery_by(channel: Channel, person: Person, campaign: Campaign) -> Delivery? {
  :granted(basis) = standing.standing(person.statements, campaign.by(channel)) else return none
  to = try person.details.destination(channel)
  household = if channel == :post { person.details.address?.key } else { none }
  Delivery { channel, to, basis, envelope: standing.envelope(person.statements), household }
}

// Whether a letter about this campaign may be addressed to them, whichever channel they'd be given.
pub fn could_be_written_to(person: Person, campaign: Campaign, timing: Timing) -> Bool {
  claim result
    == (is_available(person, timing) and has_agreed(person.statements, campaign.by(:post)))

  person.closure is none
    and allows(person, campaign, :post)
    and reason_to_wait(person, timing) is none
}

// Why someone can't be sent anything at all on this day, whatever they have agreed to.
pub fn reason_to_wait(person: Person, timing: Timing) -> Reason? {
  if standing.quiet_until(person.statements) is some(until) and timing.day < until {
    return :paused(until)
  }

  last = try timing.last_contact
  gap_days = max(Int(timing.rest_days), standing.pace(person.statements).days)
  if days_between(last, timing.day) < gap_days { :too_soon(last, gap_days) } else { none }
}

// The reasons that the charity could do something about come first.
fn why_no_channel(person: Person, campaign: Campaign) -> Reason {
  proved require every channel in campaign.channels { not could_use(person, campaign, channel) }
  claim result is not :bounced(_, _)
  claim every timing: Timing {
    every bounces: Bounces { is_true_of(result, person, campaign, timing, bounces) }
  }

  for channel in campaign.channels {
    if allows(person, campaign, channel) { return :no_details(channel) }
  }

  for channel in Channel.all {
    if allows(person, campaign, channel) { return :other_channel(channel) }
  }

  for channel in campaign.channels {
    if standing.standing(person.statements, campaign.by(channel)) is :refused(evidence) {
      return :refused(evidence)
    }
  }

  :never_agreed
}

fn allows(person: Person, campaign: Campaign, channel: Channel) -> Bool {
  standing.standing(person.statements, campaign.by(channel)) is :granted(_)
}
