// The small pictures that stand for channels, permissions and statuses.
import icons { Icon }
import ../rules/permission { Channel, Permission, Topic }
import ../rules/standing { Standing }
import ../rules/statement { Statement }
import ../rules/status { Status }

pub view ChannelIcon(channel: Channel) {
  match channel {
    :email => <Icon name={icons.at_sign}/>
    :post => <Icon name={icons.mail}/>
    :text => <Icon name={icons.message_square}/>
    :phone => <Icon name={icons.phone}/>
  }
}

// A mark for each channel, which shows where someone stands on one topic.
pub view TopicMarks(statements: [Statement], topic: Topic) {
  live standings = Channel.all.map(channel => {
    (channel, standing.standing(statements, Permission { topic, channel }))
  })

  <span class="marks" role="img" aria-label={describe(@standings)} title={describe(@standings)}>
    for (channel, found) in @standings key channel { <Mark channel={channel} found={found}/> }
  </span>
}

view Mark(channel: Channel, found: Standing) {
  match found {
    :granted(_) => <span class="mark yes by-{channel.name}"><ChannelIcon channel={channel}/></span>
    :refused(_) => <span class="mark no"><Icon name={icons.x}/></span>
    :unasked => <span class="mark unasked"></span>
  }
}

fn describe(standings: [(Channel, Standing)]) -> Text {
  var parts = List<Text>()
  for (channel, found) in standings {
    if found is :granted(_) { parts.push("{channel.label}: yes") }
    if found is :refused(_) { parts.push("{channel.label}: no") }
  }

  if parts.is_empty() { "Not asked" } else { parts.join(", ") }
}

pub view MarksKey() {
  <div class="marks-key muted">
    for channel in Channel.all {
      <span>
        <span class="mark yes by-{channel.name}"><ChannelIcon channel={channel}/></span>
        "Yes by {channel.name}"
      </span>
    }
    <span><span class="mark no"><Icon name={icons.x}/></span>"Said no"</span>
    <span><span class="mark unasked"></span>"Not asked"</span>
  </div>
}

pub view StatusBadge(status: Status) {
  <span
    class="status"
    class.success={status == :reachable}
    class.warning={status is :resting | :paused}
    class.danger={status == :unreachable}
  >
    {status.label}
  </span>
}
