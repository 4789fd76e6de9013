// A campaign is a plan to contact people. Once it's sent, it becomes a mailing with a fixed list.
import json { Json }
import time { Date }
import ./household_lines { Line }
import ./permission { Channel, Permission, Topic }
import ./person { Closure, Person, PersonId }
import ./spelling
import ./standing { Evidence }
import ./statement { Envelope }

pub type CampaignId = Int

pub data Campaign is Json {
  key id: CampaignId,
  name: Text,
  topic: Topic,
  // In order of preference. Each person gets the first that they allow and have details for.
  channels: List<Channel>,
  // With no groups, everyone in the book is considered.
  groups: List<Text> = [],
  planned_for: Date,
}

pub fn Campaign.considers(self, person: Person) -> Bool {
  @groups.is_empty() or @groups.any(group => person.details.groups.has(group))
}

pub fn Campaign.by(self, channel: Channel) -> Permission { Permission { topic: @topic, channel } }

pub data Delivery is Json {
  channel: Channel,
  to: Text,
  // The yes that allowed it.
  basis: Evidence,
  envelope: Envelope,
  // For post, the address's key when the list was built. It's saved so that a sent mailing keeps
  // its envelopes, even if what counts as one address changes.
  household: Text? = none,
}

// A mailing that was saved with no households went out in envelopes by each address's spelling.
pub fn Delivery.household_key(self) -> Text { @household else spelling.key(@to) }

pub type Reason =
  | closed(Closure)
  | refused(Evidence)
  | never_agreed
  | other_channel(Channel)  // They allow the topic, but only by channels that aren't being used.
  | no_details(Channel)
  | paused(until: Date)
  | too_soon(last_contact: Date, gap_days: Int)
  | bounced(channel: Channel, on: Date)

pub Reason is Json

pub type Outcome = included(Delivery) | excluded(Reason)
pub Outcome is Json

// One line of a recipient list. It has its own copy of the name and the address, so that a sent
// list doesn't follow later changes to the person.
pub data Entry is Json {
  key person: PersonId,
  name: Text,
  outcome: Outcome,
  // The line that their household's letter carries in place of the names.
  addressed_as: Line? = none,
}

pub fn Entry.is_included(self) -> Bool { @outcome is :included(_) }

pub data Mailing is Json { campaign: Campaign, on: Date, entries: List<Entry> }
