// How the rules' answers are put into words.
import locale
import time { Date }
import ./rules/book { Problem }
import ./rules/campaign { Campaign, Reason }
import ./rules/permission { Channel, Permission, Topic }
import ./rules/person { Details }
import ./rules/standing { Evidence }
import ./rules/statement { Statement }

// Such as "a, b and c".
pub fn series(items: [Text], joiner: Str = "and") -> Text {
  if items.size <= 1 { return items.join("") }
  "{items[..items.size - 1].join(", ")} {joiner} {items[items.size - 1]}"
}

// Such as "a, b, c, d and 20 others".
pub fn first_few(names: [Text]) -> Text {
  if names.size <= 5 { return series(names) }
  "{names[..4].join(", ")} and {(names.size - 4).with_commas()} others"
}

// Such as "newsletters and events by email; appeals by post".
pub fn permissions(listed: [Permission]) -> Text {
  var topics_by = Map<List<Channel>, List<Text>>()
  for topic in Topic.all {
    channels = Channel.all.filter(channel => listed.has(Permission { topic, channel }))
    if not channels.is_empty() { topics_by.get_or_insert(channels, []).push(topic.name) }
  }

  topics_by
    .map((channels, topics) => {
      about = if topics.size == Topic.all.size { "everything" } else { series(topics) }
      if channels.size == Channel.all.size { return about }
      "{about} by {series(channels.map(channel => Text(channel.name)), joiner: "or")}"
    })
    .join("; ")
}

// A line for each kind of thing that a statement asks for.
pub fn wishes(said: Statement) -> List<Text> {
  var lines = List<Text>()
  asked = said.wishes
  if not asked.granted.is_empty() { lines.push("Yes to {permissions(asked.granted)}") }
  if not asked.refused.is_empty() { lines.push("No to {permissions(asked.refused)}") }
  if asked.quiet_until is some(day) {
    lines.push(if day > said.on { "Nothing until {locale.date(day)}" } else { "Ends their pause" })
  }

  if asked.pace is some(pace) { lines.push(pace.label) }
  if asked.envelope is some(envelope) { lines.push(envelope.label) }
  lines
}

pub fn contact_details(details: Details) -> Text {
  [Channel.email, :phone, :post].filter_map(channel => details.destination(channel)).join(" · ")
}

pub fn reason(why: Reason) -> Text {
  match why {
    :closed(closure) => "Record closed: {closure.label.lower_ascii()}"
    :refused(refusal) => "Said no on {evidence(refusal)}"
    :never_agreed => "Has never agreed to this"
    :other_channel(channel) => "Agreed by {channel.name}, which this campaign doesn’t use"
    :no_details(channel) => "Agreed by {channel.name}, but there’s no {channel.detail}"
    :paused(until) => "Asked for nothing until {locale.date(until)}"
    :too_soon(last, gap_days) =>
      "Contacted on {locale.date(last)}, so resting until {days_after(last, gap_days)}"
    :bounced(channel, on) => "{channel.label} bounced on {locale.date(on)}"
  }
}

// Such as "4 Mar 2026 (phone call)".
pub fn evidence(of: Evidence) -> Text { "{locale.date(of.on)} ({of.source.label.lower_ascii()})" }

// Such as "4 Mar 2026 (phone call), which stands for appeals by post".
pub fn what_stands(said: Evidence, stands_for: [Permission]) -> Text {
  "{evidence(said)}, which stands for {permissions(stands_for)}"
}

fn days_after(day: Date, days: Int) -> Text {
  if day.plus_days(days) is some(later) { locale.date(later) } else { "further notice" }
}

pub fn problem(what: Problem) -> Text {
  match what {
    :email_taken(owner) => "{owner} already has that email address."
    :dated_in_future => "A statement can’t be dated in the future."
    :no_such_person => "That supporter is no longer in this book."
    :no_such_household => "Nobody lives at that address any more."
    :no_such_draft => "That campaign has already been sent or discarded."
    :not_due => "That campaign isn’t due yet."
    :list_changed => "The list changed while you were deciding. Please look it over again."
    :nobody_included => "Nobody is on the list."
    :book_unread => "The saved book can’t be read, so nothing was changed."
    :book_replaced => "The book was replaced in another tab, so nothing was changed."
  }
}

// Such as "Appeals for Members and Donors, by post, or else email".
pub fn plan(campaign: Campaign) -> Text {
  channels = campaign.channels.map(channel => channel.name).join(", or else ")
  audience = if campaign.groups.is_empty() { "everyone" } else { series(campaign.groups) }
  "{campaign.topic.label} for {audience}, by {channels}"
}
