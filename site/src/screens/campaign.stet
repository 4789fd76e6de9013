// One campaign's list. A draft's follows the book as it changes, and a sent one's is fixed.
import locale
import widgets/tabs
import ../parts/crowd { Crowd }
import ../rules/campaign { CampaignId, Mailing }
import ../store
import ../wording
import ./campaign_actions { Downloads, DraftActions, Withdrawals }
import ./entry_tables { IncludedTable, LeftOutTable }
import ./envelopes { Envelopes }
import ./layout { Layout, NotFound }

table Part | label: Str {
  included | "Included"
  left_out | "Left out"
  letters  | "Letters"
}

view CampaignPage(id: CampaignId, edit show: Part = :included) at "/campaigns/{id}" in Layout {
  live sent = store.book.sent.first_where(mailing => mailing.campaign.id == id)
  live draft = store.book.drafts.first_where(campaign => campaign.id == id)
  live found = @sent else @draft.map(campaign => store.book.forecast(campaign, store.today))

  if @found is some(mailing) {
    <title>{mailing.campaign.name}</title>
    <Heading mailing={mailing} is_sent={@sent is not none}/>
    <Crowd entries={mailing.entries} channels={mailing.campaign.channels}/>
    <div class="stack">
      <tabs.Tabs
        id="parts"
        aria-label="The list"
        items={Part.all}
        selected={@show}
        on.select={@show = value}
      >
        view label(part) { {part.label} }
      </tabs.Tabs>
      <tabs.Panel id="parts">
        match @show {
          :included => <IncludedTable entries={mailing.entries}/>
          :left_out => <LeftOutTable entries={mailing.entries}/>
          // People may have moved since a list was sent, so its envelopes have no notes.
          :letters => <Envelopes
            entries={mailing.entries}
            neighbours={if @sent is none { store.book.people } else { [] }}
            lines={if @sent is none { store.book.lines } else { Map() }}
          />
        }
      </tabs.Panel>
    </div>
  } else {
    <NotFound>"There’s no such campaign"</NotFound>
  }
}

view Heading(mailing: Mailing, is_sent: Bool) {
  live considered = mailing.entries.size.with_noun("person", "people")

  <header>
    <hgroup>
      <h1>{mailing.campaign.name}</h1>
      <p>{wording.plan(mailing.campaign)}</p>
    </hgroup>
    if is_sent { <Downloads mailing={mailing}/> } else { <DraftActions forecast={mailing}/> }
  </header>
  <p class="stage">
    if is_sent {
      <span class="badge success">"Sent"</span>
      "{@considered} considered on {locale.date(mailing.on)}. This list will never change."
    } else {
      <span class="badge warning">"Draft"</span>
      "{@considered} considered for {locale.date(mailing.on)}. This list follows the book until it’s sent."
    }
  </p>
  if is_sent { <Withdrawals mailing={mailing}/> }
}
