// Drafts, their lists, and sending them.
part of book

// The book gives the campaign its id.
pub fn Book.add_draft(edit self, take campaign: Campaign) -> CampaignId {
  id = @next_campaign
  @drafts.push(Campaign { ..campaign, id })
  @next_campaign += 1
  id
}

pub fn Book.update_draft(edit self, take campaign: Campaign) {
  at = @drafts.find_where(draft => draft.id == campaign.id) else fail Problem.no_such_draft
  @drafts[at] = campaign
}

pub fn Book.discard_draft(edit self, id: CampaignId) { @drafts.retain(draft => draft.id != id) }

pub fn Book.bounces(self) -> Bounces { latest_bounces(@notices) }

pub fn Book.list_for(self, campaign: Campaign, day: Date) -> List<Entry> {
  claim every person in @people {
    result.count(entry => entry.person == person.id)
      == if campaign.considers(person) { 1 } else { 0 }
  }

  // Each decision takes account of this book's mailings, its rest between them and its bounces.
  claim every entry in result {
    last_contact = recipients.last_contacts(@sent).get(entry.person)
    timing = Timing { day, last_contact, rest_days: @rest_days }
    0 <= entry.person < @people.size
      and entry.outcome == decide(@people[entry.person], campaign, timing, @bounces())
  }

  // Nothing goes to an address that has bounced, until that's cleared.
  claim every entry in result {
    every notice in @notices {
      if entry.outcome is :included(delivery) and notice.kind == :bounce and not notice.is_cleared {
        inbox.key_of(delivery.channel, delivery.to) != notice.inbox.key
      }
    }
  }

  build_list(@people, campaign, day, @sent, @rest_days, @bounces(), @lines)
}

// Fixes a draft's list for good. `reviewed` is the list that the officer was looking at, which is
// out of date if another tab has changed the book since, or if midnight has passed.
pub fn Book.send(edit self, id: CampaignId, reviewed: [Entry], today: Date) {
  claim succeeds
    == ((old @drafts).first_where(draft => draft.id == id) is some(draft)
      and draft.planned_for <= today
      and reviewed == (old self).list_for(draft, today)
      and any entry in reviewed { entry.outcome is :included(_) })
  claim if fails { identical(self, old self) }
  claim if succeeds {
    @sent.size == old @sent.size + 1
      and @sent.last() is some(mailing)
      and mailing.campaign.id == id
      and (old @drafts).has(mailing.campaign)
      and mailing.on == today
      and mailing.entries == reviewed
      and mailing.entries == (old self).list_for(mailing.campaign, today)
      and every draft in @drafts { draft.id != id }
  }

  campaign = copy (@drafts.first_where(draft => draft.id == id) else fail Problem.no_such_draft)
  if campaign.planned_for > today { fail Problem.not_due }
  entries = @list_for(campaign, today)
  if entries != reviewed { fail Problem.list_changed }
  if not entries.any(entry => entry.is_included()) { fail Problem.nobody_included }
  @sent.push(Mailing { campaign, on: today, entries })
  @discard_draft(id)
}

// What a draft would be if it were sent on its planned day, or today if that has passed.
pub fn Book.forecast(self, campaign: Campaign, today: Date) -> Mailing {
  on = if campaign.planned_for > today { campaign.planned_for } else { today }
  Mailing { campaign, on, entries: @list_for(campaign, on) }
}

// The people on a sent list who couldn't be sent the same thing at the same place today, leaving
// aside how recently they were contacted.
pub fn Book.since_withdrawn(self, mailing: Mailing, today: Date) -> List<Entry> {
  claim every entry in result { mailing.entries.has(entry) and entry.is_included() }
  claim every entry in mailing.entries {
    if entry.outcome is :included(delivery) and @people.get(entry.person) is some(person) {
      result.has(entry)
        == (person.closure is not none
          or decision.is_paused(person, today)
          or not decision.can_use(person, mailing.campaign, delivery.channel, @bounces())
          or not person.details.is_reached_at(delivery.channel, delivery.to))
    }
  }

  timing = Timing { day: today, last_contact: none, rest_days: 0 }
  bounces = @bounces()
  mailing.entries.filter(entry => {
    :included(delivery) = entry.outcome else return false
    person = @people.get(entry.person) else return false
    same_again = Campaign { ..mailing.campaign, channels: [delivery.channel], groups: [] }
    decide(person, same_again, timing, bounces) is :excluded(_)
      or not person.details.is_reached_at(delivery.channel, delivery.to)
  })
}
