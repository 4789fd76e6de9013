// A campaign at a glance, with a bar that shows how its list divides.
import locale
import ../rules/campaign { Mailing }
import ../rules/tally
import ../store
import ../wording

pub view CampaignCard(mailing: Mailing, is_sent: Bool) {
  live campaign = mailing.campaign
  live included = mailing.entries.count(entry => entry.is_included())
  live left_out = mailing.entries.size - @included

  <li class="card campaign">
    <small class.due={not is_sent and mailing.on == store.today}>
      if is_sent {
        "Sent {locale.date(mailing.on)}"
      } else if mailing.on == store.today {
        "Due now"
      } else {
        "Planned for {locale.date(mailing.on)}"
      }
    </small>
    <h3><a href="/campaigns/{@campaign.id}">{@campaign.name}</a></h3>
    <p class="muted">{wording.plan(@campaign)}</p>
    <div class="bar" aria-hidden="true">
      for channel in @campaign.channels key channel {
        count = tally.reached_by(mailing.entries, channel).size
        if count > 0 {
          <span class="by-{channel.name}" style.flex-grow="{count}"></span>
        }
      }
      if @left_out > 0 { <span style.flex-grow="{@left_out}"></span> }
    </div>
    <p class="figures">
      <b>"{@included.with_commas()} included"</b>", {@left_out.with_commas()} left out"
    </p>
  </li>
}
