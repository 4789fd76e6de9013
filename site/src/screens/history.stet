// All that a supporter has said and all the mailings that considered them, newest first.
import icons { Icon }
import locale
import time { Date }
import widgets/dialog
import widgets/toasts
import ../parts/marks { ChannelIcon }
import ../rules/campaign { CampaignId, Mailing, Outcome }
import ../rules/person { Person }
import ../rules/standing
import ../rules/statement { Statement }
import ../store
import ../wording

type Event = statement(position: Int) | mailing(id: CampaignId, name: Text, outcome: Outcome)

fn events_of(person: Person, sent: [Mailing]) -> List<(Date, Event)> {
  var events = List<(Date, Event)>()
  for mailing in sent {
    entry = mailing.entries.first_where(entry => entry.person == person.id) else continue
    events.push((mailing.on, :mailing(mailing.campaign.id, mailing.campaign.name, entry.outcome)))
  }

  for position, said in person.statements { events.push((said.on, :statement(position))) }
  events.sorted_by(((on, _)) => on).reversed()
}

pub view History(person: Person) {
  live events = events_of(person, store.book.sent)

  <section class="card stack">
    <h2>"History"</h2>
    if @events.is_empty() {
      <p class="muted">"Nothing yet. They won’t be contacted until a yes has been recorded."</p>
    }
    <ol class="timeline">
      for i, (on, event) in @events key i {
        <li>
          <time>{locale.date(on)}</time>
          match event {
            :statement(position) => if person.statements.get(position) is some(said) {
              <Said person={person} position={position} said={said}/>
            }
            :mailing(id, name, outcome) => <Considered id={id} name={name} outcome={outcome}/>
          }
        </li>
      }
    </ol>
  </section>
}

view Said(person: Person, position: Int, said: Statement) {
  live overruled = standing.overruled(said, person.statements)
  live what = "{said.source.label.lower_ascii()} of {locale.date(said.on)}"

  action set_struck_out(is_struck_out: Bool) {
    skip if running

    (id, at) = (person.id, position)
    is_sure = if is_struck_out {
      await dialog.confirm(
        "Strike out this statement?",
        detail: "Do this only if it was entered by mistake. It stays in the history but stops counting, so an older answer may stand again. If they have changed their mind, record a new statement.",
        accept: "Strike out",
        is_destructive: true,
      )
    } else {
      await dialog.confirm(
        "Reinstate this statement?",
        detail: "It will count as it did before, and {person.details.name} may then be contacted again.",
        accept: "Reinstate it",
        is_destructive: true,
      )
    }

    if not is_sure { return }
    store.change(book => book.set_struck_out(id, at, is_struck_out)) catch error {
      toasts.show(wording.problem(error), kind: :error)
    }
  }

  <span class="bullet spoken"><Icon name={icons.quote}/></span>
  <div class="said" class.struck={said.is_struck_out}>
    <b>
      {said.source.label} if not said.reference.is_empty() { ": {said.reference}" }
    </b>
    if not said.words.is_empty() { <q>{said.words}</q> }
    for line in wording.wishes(said) { <p>{line}</p> }
    if not @overruled.is_empty() {
      <p class="warning">"Since overruled for {wording.permissions(@overruled)}"</p>
    }
  </div>
  if said.is_struck_out {
    <button class="ghost small" aria-label="Reinstate the {@what}" on.click={set_struck_out(false)}>
      "Reinstate"
    </button>
  } else {
    <button class="ghost small" aria-label="Strike out the {@what}" on.click={set_struck_out(true)}>
      "Strike out"
    </button>
  }
}

view Considered(id: CampaignId, name: Str, outcome: Outcome) {
  match outcome {
    :included(delivery) => {
      <span class="bullet by-{delivery.channel.name}">
        <ChannelIcon channel={delivery.channel}/>
      </span>
      <div>
        <a href="/campaigns/{id}">{name}</a>
        <p>"Sent by {delivery.channel.name} to {delivery.to}"</p>
      </div>
    }
    :excluded(reason) => {
      <span class="bullet"><Icon name={icons.minus}/></span>
      <div><a href="/campaigns/{id}">{name}</a><p>"Left out. {wording.reason(reason)}"</p></div>
    }
  }
}
