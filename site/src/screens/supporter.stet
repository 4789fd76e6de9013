// One supporter's page: where they stand, how to reach them and their history.
import avatar { Avatar }
import icons { Icon }
import locale
import ../parts/marks { StatusBadge }
import ../parts/matrix { Matrix }
import ../rules/bounces { bounced_on }
import ../rules/decision { Timing }
import ../rules/inbox { mailer_channels }
import ../rules/person { Person, PersonId }
import ../rules/recipients { last_contacts }
import ../rules/standing { Standing }
import ../rules/status
import ../store
import ../wording
import ./history { History }
import ./layout { Layout, NotFound }
import ./person_form { PersonForm }
import ./statement_form { StatementForm }

view Supporter(id: PersonId) at "/supporters/{id}" in Layout {
  if store.book.people.get(id) is some(person) {
    <Profile key={id} person={person}/>
  } else {
    <NotFound>"There’s no such supporter"</NotFound>
  }
}

view Profile(person: Person) {
  var is_recording = false
  var is_editing = false

  <title>{person.details.name}</title>
  <header>
    <Avatar name={person.details.name} class="portrait"/>
    <hgroup>
      <h1>{person.details.name}</h1>
      <Today person={person}/>
    </hgroup>
    <button on.click={@is_editing = true}>"Edit details"</button>
    <button class="primary" on.click={@is_recording = true}>
      <Icon name={icons.quote}/>"Record a statement"
    </button>
  </header>
  if @is_editing {
    <PersonForm person={person} on.close={@is_editing = false}/>
  }
  if @is_recording {
    <StatementForm person={person} on.close={@is_recording = false}/>
  }
  <div class="two-columns">
    <div class="stack">
      <section class="card stack">
        <h2>"What they have agreed to"</h2>
        <Matrix label="Permissions">
          view cell(permission) {
            <Answer found={standing.standing(person.statements, permission)}/>
          }
        </Matrix>
      </section>
      <History person={person}/>
    </div>
    <Facts person={person}/>
  </div>
}

view Today(person: Person) {
  live timing = Timing {
    day: store.today,
    last_contact: last_contacts(store.book.sent).get(person.id),
    rest_days: store.book.rest_days,
  }

  live bounces = store.book.bounces()

  <p class="today row">
    <StatusBadge status={status.status(person, @timing, @bounces)}/>
    if person.closure is some(closure) {
      <span>{closure.label}</span>
    } else if decision.reason_to_wait(person, @timing) is some(reason) {
      <span>{wording.reason(reason)}</span>
    }
    for channel in mailer_channels key channel {
      on = bounced_on(@bounces, person.details, channel) else continue
      <span class="badge danger">{wording.reason(:bounced(channel, on))}</span>
    }
  </p>
}

view Answer(found: Standing) {
  match found {
    :granted(evidence) => <div class="tile yes" title={evidence.source.label}>
      <b>"Yes"</b>
      <small>{locale.date(evidence.on)}</small>
    </div>
    :refused(evidence) => <div class="tile no" title={evidence.source.label}>
      <b>"No"</b>
      <small>{locale.date(evidence.on)}</small>
    </div>
    :unasked => <div class="tile unasked"><small>"Not asked"</small></div>
  }
}

view Facts(person: Person) {
  live details = person.details
  live housemates = store.book.people.filter(other => {
    other.id != person.id and @details.address is some(address) and other.details.lives_at(address)
  })

  <aside class="card stack">
    <h2>"Details"</h2>
    <dl class="facts">
      <Fact label="Email" text={@details.destination(:email) else ""}/>
      <Fact label="Phone" text={@details.phone else ""}/>
      <Fact label="Address" text={@details.address?.line else ""}/>
      if not @housemates.is_empty() {
        <div>
          <dt>"Lives with"</dt>
          for other in @housemates {
            <dd><a href="/supporters/{other.id}">{other.details.name}</a></dd>
          }
        </div>
      }
      <Fact label="Groups" text={@details.groups.join(", ")}/>
      <Fact label="How often" text={standing.pace(person.statements).label}/>
      <Fact label="Letters" text={standing.envelope(person.statements).label}/>
    </dl>
  </aside>
}

view Fact(label: Str, text: Str) {
  <div>
    <dt>{label}</dt>
    if text.is_empty() { <dd class="muted">"None"</dd> } else { <dd>{text}</dd> }
  </div>
}
