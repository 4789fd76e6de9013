// The inboxes that no campaign may use.
import time { Date }
import ./inbox { InboxKey, key_for }
import ./notices { Notice }
import ./permission { Channel }
import ./person { Details }

// The day of each inbox's latest bounce, among those that aren't cleared.
pub type Bounces = Map<InboxKey, Date>

pub fn latest_bounces(notices: [Notice]) -> Bounces {
  claim every notice in notices {
    if notice.kind == :bounce and not notice.is_cleared {
      result.get(notice.inbox.key) is some(day) and day >= notice.on
    }
  }

  claim every key, day in result {
    any notice in notices {
      notice.is_about(:bounce, key) and not notice.is_cleared and notice.on == day
    }
  }

  var days = Map<InboxKey, Date>()
  for notice in notices {
    if notice.kind != :bounce or notice.is_cleared { continue }
    if days.get(notice.inbox.key) is some(day) and day >= notice.on { continue }
    days[notice.inbox.key] = notice.on
  }

  days
}

pub fn bounced_on(bounces: Bounces, details: Details, channel: Channel) -> Date? {
  // Calls and post are untouched, even at a number whose texts bounce.
  claim if channel is :post | :phone { result is none }

  try bounces.get(try key_for(details, channel))
}
