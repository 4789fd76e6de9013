// Planning a campaign, or changing a draft.
import router
import time { Date }
import extra/sortable { Sortable }
import ../parts/form_dialog { FormDialog, merge }
import ../parts/marks { ChannelIcon }
import ../parts/pickers { GroupsField }
import ../rules/campaign { Campaign }
import ../rules/permission { Channel, Topic }
import ../rules/spelling
import ../store
import ../wording

const usual_channels: List<Channel> = [:email, :post]

fn merge_drafts(opened: Campaign, typed: Campaign, saved: Campaign) -> Campaign {
  Campaign {
    id: saved.id,
    name: merge(opened.name, typed.name, saved.name),
    topic: merge(opened.topic, typed.topic, saved.topic),
    channels: merge(opened.channels, typed.channels, saved.channels),
    groups: merge(opened.groups, typed.groups, saved.groups),
    planned_for: merge(opened.planned_for, typed.planned_for, saved.planned_for),
  }
}

// With no draft, it adds one.
pub view CampaignForm(draft: Campaign?, on.close) {
  var name = draft?.name else ""
  var topic = draft?.topic else Topic.newsletters
  var planned_for: Date? = draft?.planned_for else store.today
  var groups: List<Text> = draft?.groups else []
  var ticked: List<Channel> = draft?.channels else usual_channels
  var order: List<Channel> = @ticked + Channel.all.filter(channel => not @ticked.has(channel))
  var first_draft: Campaign? = draft
  var problem: Text? = none

  live campaign = Campaign {
    id: draft?.id else 0,
    name: spelling.tidy(@name),
    topic: @topic,
    channels: @order.filter(channel => @ticked.has(channel)),
    groups: @groups,
    planned_for: @planned_for else store.today,
  }

  live entries = store.book.forecast(@campaign, store.today).entries

  fn tick(channel: Channel, is_ticked: Bool) {
    @ticked.retain(other => other != channel)
    if is_ticked { @ticked.push(channel) }
  }

  fn save() {
    if @campaign.name.is_empty() {
      @problem = "Give the campaign a name."
    } else if @ticked.is_empty() {
      @problem = "Tick at least one channel."
    } else if @planned_for is none {
      @problem = "Choose the day on which it will go out."
    } else if @first_draft is some(opened) and draft is some(saved) {
      store.change(book => book.update_draft(merge_drafts(opened, @campaign, saved)))
      on.close()
    } else {
      router.push("/campaigns/{store.change(book => book.add_draft(@campaign))}")
    }
  }

  <FormDialog
    title={if draft is none { "New campaign" } else { "Edit campaign" }}
    accept="Save"
    problem={@problem}
    on.submit={save() catch error { @problem = wording.problem(error) }}
    on.close={on.close()}
  >
    <label>"Campaign name" <input autofocus autocomplete="off" value={edit @name}/></label>
    <div class="fields">
      <label>
        "Topic"
        <select value={edit @topic}>
          for choice in Topic.all { <option value={choice.name}>{choice.label}</option> }
        </select>
      </label>
      <label>"Goes out on" <input type="date" value={edit @planned_for}/></label>
    </div>
    <div class="field">
      <span>"Channels, in order of preference"</span>
      <Sortable
        items={@order}
        id={channel => channel}
        name={channel => channel.label}
        label="Channels"
        by_handle_only={true}
        on.move={value.apply(edit @order, channel => channel)}
      >
        view row(channel) {
          <label>
            <input
              type="checkbox"
              checked={@ticked.has(channel)}
              on.change={tick(channel, checked)}
            />
            <span class="channel by-{channel.name}">
              <ChannelIcon channel={channel}/>{channel.label}
            </span>
          </label>
        }
      </Sortable>
      <small class="muted">"Each person gets the first ticked channel that they allow."</small>
    </div>
    <GroupsField
      label="Only these groups"
      hint="Leave this empty to consider everyone."
      allows_new={false}
      groups={edit @groups}
    />
    <p class="effect" role="status">
      "This would reach {@entries.count(entry => entry.is_included()).with_commas()} of {@entries.size.with_noun("person", "people")}."
    </p>
  </FormDialog>
}
