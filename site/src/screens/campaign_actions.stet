// What can be done with a campaign: a draft is edited, discarded or sent, and a sent one
// downloaded.
import browser
import icons { Icon }
import locale
import router
import widgets/dialog
import widgets/menus
import widgets/toasts
import ../exports
import ../rules/campaign { Campaign, Mailing }
import ../rules/tally
import ../store
import ../wording
import ./campaign_form { CampaignForm }

pub view DraftActions(forecast: Mailing) {
  var is_editing = false
  live draft = forecast.campaign

  <button class="ghost" on.click={discard(@draft)}>"Discard"</button>
  <button on.click={@is_editing = true}>"Edit"</button>
  if @draft.planned_for > store.today {
    <button class="primary" on.click={bring_forward(@draft)}>"Bring forward to today"</button>
  } else {
    <button
      class="primary"
      disabled={not forecast.entries.any(entry => entry.is_included())}
      on.click={send(forecast)}
    >
      <Icon name={icons.send}/>"Mark as sent"
    </button>
  }
  if @is_editing {
    <CampaignForm key={@draft.id} draft={@draft} on.close={@is_editing = false}/>
  }
}

action send(reviewed: Mailing) {
  skip if running

  included = tally.tally(reviewed.entries).included.with_noun("person", "people")
  is_sure = await dialog.confirm(
    "Mark “{reviewed.campaign.name}” as sent?",
    detail: "This locks the list for good, and counts as contacting {included} on {locale.date(reviewed.on)}. The page sends nothing itself, so download the list afterwards for your mailer or printer.",
    accept: "Lock the list",
  )

  if not is_sure { return }
  store.change(book => book.send(reviewed.campaign.id, reviewed.entries, store.today)) catch error {
    return toasts.show(wording.problem(error), kind: :error, duration: 15s)
  }

  toasts.show("The list is locked, and ready to download.", kind: :success)
}

action discard(draft: Campaign) {
  skip if running

  if await dialog.confirm("Discard “{draft.name}”?", accept: "Discard it", is_destructive: true) {
    store.change(book => book.discard_draft(draft.id)) catch error {
      return toasts.show(wording.problem(error), kind: :error)
    }

    router.replace("/campaigns")
  }
}

fn bring_forward(draft: Campaign) {
  store.change(book => book.update_draft(Campaign {
    ..draft,
    planned_for: store.today,
  })) catch error {
    toasts.show(wording.problem(error), kind: :error)
  }
}

pub view Downloads(mailing: Mailing) {
  fn download(part: Str, text: Str) {
    Files.download(File([text], exports.file_name(mailing, part)))
  }

  <menus.Menu class="primary">
    view label() { <Icon name={icons.download}/>"Download" }
    for channel in mailing.campaign.channels key channel {
      if tally.reached_by(mailing.entries, channel).is_empty() { continue }
      <menus.MenuItem on.click={download(channel.name, exports.channel_sheet(mailing, channel))}>
        "{channel.label} list"
      </menus.MenuItem>
    }
    <menus.MenuItem on.click={download("record", exports.record_sheet(mailing))}>
      "Full record, with reasons"
    </menus.MenuItem>
  </menus.Menu>
}

// A sent list never changes, so whoever downloads it later has to be told that it's out of date.
pub view Withdrawals(mailing: Mailing) {
  live names = store.book.since_withdrawn(mailing, store.today).map(entry => entry.name)

  if not @names.is_empty() {
    <p class="alert warning withdrawals">
      "Don’t reuse this list. {wording.first_few(@names)} couldn’t be sent the same thing today, or would need it sent to a different address or number."
    </p>
  }
}
