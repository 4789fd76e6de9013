// The campaigns that are planned, and those that have gone.
import icons { Icon }
import ../parts/campaign_card { CampaignCard }
import ../store
import ./campaign_form { CampaignForm }
import ./layout { Layout }

view Campaigns() at "/campaigns" in Layout {
  <title>"Campaigns"</title>
  <header>
    <hgroup>
      <h1>"Campaigns"</h1>
      <p>"Open one to see who it reaches, and why the rest are left out."</p>
    </hgroup>
    <NewCampaignButton/>
  </header>
  <div class="stack drafts">
    <h2>"Drafts"</h2>
    <Drafts/>
  </div>
  <div class="stack sent">
    <h2>"Sent"</h2>
    if store.book.sent.is_empty() { <p class="muted">"Nothing has been sent yet."</p> }
    <ul class="cards">
      for _, mailing in reverse store.book.sent key mailing.campaign.id {
        <CampaignCard mailing={mailing} is_sent={true}/>
      }
    </ul>
  </div>
}

pub view Drafts() {
  if store.book.drafts.is_empty() { <p class="muted">"No campaigns are planned."</p> }
  <ul class="cards">
    for draft in store.book.drafts.sorted_by(draft => draft.planned_for) {
      <CampaignCard mailing={store.book.forecast(draft, store.today)} is_sent={false}/>
    }
  </ul>
}

view NewCampaignButton() {
  var is_open = false

  <button class="primary" on.click={@is_open = true}>
    <Icon name={icons.plus}/>"New campaign"
  </button>
  if @is_open {
    <CampaignForm key="new" draft={none} on.close={@is_open = false}/>
  }
}
