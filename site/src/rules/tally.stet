// The figures that sum up a recipient list.
import ./campaign { Entry, Reason }
import ./letters
import ./permission { Channel }

// A reason for being left out, without its particulars.
pub table Cause | label: Str {
  too_soon      | "Contacted too recently"
  paused        | "Asked for a pause"
  refused       | "Said no"
  never_agreed  | "Never agreed"
  other_channel | "Wants another channel"
  no_details    | "Missing details"
  bounced       | "Email or text bounced"
  closed        | "Record closed"
}

pub table cause_of(reason: Reason) -> Cause {
  :too_soon(_, _)   => :too_soon
  :paused(_)        => :paused
  :refused(_)       => :refused
  :never_agreed     => :never_agreed
  :other_channel(_) => :other_channel
  :no_details(_)    => :no_details
  :bounced(_, _)    => :bounced
  :closed(_)        => :closed
}

pub data Tally { considered: Int, included: Int, left_out: Int, letters: Int }

pub fn tally(entries: [Entry]) -> Tally {
  claim result.included + result.left_out == result.considered == entries.size

  Tally {
    considered: entries.size,
    included: entries.count(entry => entry.is_included()),
    left_out: entries.count(entry => not entry.is_included()),
    letters: letters.combine(entries).size,
  }
}

pub fn reached_by(entries: [Entry], channel: Channel) -> List<Entry> {
  entries.filter(entry => entry.outcome is :included(delivery) and delivery.channel == channel)
}

pub fn left_out_for(entries: [Entry], cause: Cause) -> List<Entry> {
  entries.filter(entry => entry.outcome is :excluded(reason) and cause_of(reason) == cause)
}
