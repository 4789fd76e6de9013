// A campaign at a glance, with a bar that shows how its list divides.
import locale
import ../rules/campaign { Mailing }
import ../rules/tally
import ../store
import ../wording
import ./marks { ChannelIcon }

pub view CampaignCard(mailing: Mailing, is_sent: Bool) {
  live campaign = mailing.campaign
  live included = mailing.entries.count(entry => entry.is_included())
  live left_out = mailing.entries.size - @included
  live shares = @campaign.channels
    .map(channel => (channel, tally.reached_by(mailing.entries, channel).size))
    .filter(((_, count)) => count > 0)

  <li class="card campaign">
    <small class.due={not is_sent and mailing.on == store.today}>
      if is_sent {
        "Sent {locale.date(mailing.on)}"
      } else if mailing.on == store.today {
        "Due now"
      } else {
        "Planned for {locale.date(mailing.on)}"
      }
    </small>
    <h3><a href="/campaigns/{@campaign.id}">{@campaign.name}</a></h3>
    <p class="muted">{wording.plan(@campaign)}</p>
    <div class="bar" aria-hidden="true">
      for (channel, count) in @shares key channel {
        <span class="by-{channel.name}" style.flex-grow="{count}"></span>
      }
      if @left_out > 0 { <span style.flex-grow="{@left_out}"></span> }
    </div>
    <div class="row">
      <p class="figures">
        <b>"{@included.with_commas()} included"</b>", {@left_out.with_commas()} left out"
      </p>
      <span class="end"></span>
      for (channel, _) in @shares key channel {
        <span class="channel by-{channel.name}" title={channel.label}>
          <ChannelIcon channel={channel}/>
        </span>
      }
    </div>
  </li>
}
