// The opt-outs and bounces that the book remembers, and clearing them.
import fields
import icons { Icon }
import locale
import time { Date }
import extra/data_table { DataTable, FilterOption }
import widgets/dialog
import widgets/toasts
import ../parts/marks { ChannelIcon }
import ../rules/book { Book }
import ../rules/inbox { Inbox, InboxKey, mailer_channels }
import ../rules/notices { Kind }
import ../rules/opt_outs
import ../rules/permission { Channel }
import ../rules/person { PersonId }
import ../store
import ../wording
import ./layout { Layout }

// All of one address's opt-outs, or all of its bounces. The `former` owners have the statement that
// one of these made, but not the address.
data Case {
  kind: Kind,
  inbox: Inbox,
  dates: List<Date> = [],
  owners: List<PersonId>,
  former: List<PersonId> = [],
}

fn cases_in(book: Book) -> List<Case> {
  (owners, holders) = (opt_outs.owners(book.people, []), statement_holders(book))
  var cases = Map<(Kind, InboxKey), Case>()
  for notice in book.notices {
    if notice.is_cleared { continue }
    (kind, inbox) = (notice.kind, notice.inbox)
    first = Case { kind, inbox, owners: owners.get(inbox.key) else [] }
    edit case = cases.get_or_insert((kind, copy inbox.key), first)
    case.dates.push(notice.on)
    if kind == :bounce { continue }
    for id in holders.get((inbox.line, notice.on)) else [] {
      if not case.owners.has(id) and not case.former.has(id) { case.former.push(id) }
    }
  }

  cases.values()
}

// Who has each opt-out's statement, by its address and its date.
fn statement_holders(book: Book) -> Map<(Text, Date), List<PersonId>> {
  var holders = Map<(Text, Date), List<PersonId>>()
  for person in book.people {
    for said in person.statements {
      if said.source != :mailers_report { continue }
      holders.get_or_insert((said.reference, said.on), []).push(person.id)
    }
  }

  holders
}

// `spellings` lets a search find a number as the book has it, as well as how the mailer wrote it.
data Row {
  position: Int,
  address: Text,
  spellings: Text,
  kind: Kind,
  channel: Channel,
  latest: Date?,
  dates: Text,
  whose: Text,
}

pub Row is fields.Fields

fn row_of(position: Int, case: Case, book: Book) -> Row {
  channel = case.inbox.channel()
  Row {
    position,
    address: case.inbox.line,
    spellings: case.owners.filter_map(id => book.people[id].details.destination(channel)).join(" "),
    kind: case.kind,
    channel,
    latest: case.dates.max_by(day => day),
    dates: case.dates.sorted().reversed().map(day => locale.date(day)).join(", "),
    whose: (case.owners + case.former).map(id => book.people[id].details.name).join(", "),
  }
}

fn columns() -> List<data_table.Column> {
  kinds = Kind.all.map(kind => FilterOption { value: kind.name, label: kind.label })
  channels =
    mailer_channels.map(channel => FilterOption { value: channel.name, label: channel.label })
  [
    data_table.column("address", "Address", cell_class: "wrap", also_shows: ["spellings"]),
    data_table.column("kind", "Kind", options: kinds, cell_class: "card-top"),
    data_table.column("channel", "Channel", options: channels),
    data_table.column("latest", "Dates", cell_class: "wrap", also_shows: ["dates"]),
    data_table.column("whose", "Whose", cell_class: "wrap"),
    data_table.actions_column("Clear", width: 90),
  ]
}

view OptOutsAndBounces() at "/opt-outs" in Layout {
  live cases = cases_in(store.book)
  live rows =
    List.filled_by(@cases.size, position => row_of(position, @cases[position], store.book))
  live table = data_table.table(
    @rows,
    row => "{row.kind.name} {row.address}",
    columns(),
    default_sort: "-latest",
  )

  <title>"Opt-outs and bounces"</title>
  <header>
    <hgroup>
      <h1>"Opt-outs and bounces"</h1>
      <p>"What your mailer has reported. Each is remembered until you clear it."</p>
    </hgroup>
    <a class="button primary" href="/opt-outs/report">
      <Icon name={icons.clipboard_paste}/>"Paste a mailer’s report"
    </a>
  </header>
  <DataTable table={@table} label="Opt-outs and bounces" empty="There are no opt-outs or bounces.">
    view cell(row, field) {
      case = @cases.get(row.position) else return
      match field {
        "address" => "{row.address}"
        "kind" => <span
          class="badge"
          class.danger={row.kind == :opt_out}
          class.warning={row.kind == :bounce}
        >
          {row.kind.label}
        </span>
        "channel" => <span class="channel by-{row.channel.name}">
          <ChannelIcon channel={row.channel}/>{row.channel.label}
        </span>
        "latest" => "{row.dates}"
        "whose" => <Owners case={case}/>
        else => <button
          class="small"
          aria-label="Clear the {row.kind.many} for {row.address}"
          on.click={clear(case.kind, case.inbox)}
        >
          "Clear"
        </button>
      }
    }
  </DataTable>
}

view Owners(case: Case) {
  if case.owners.is_empty() and case.former.is_empty() { <span class="muted">"Nobody"</span> }
  for id in case.owners + case.former {
    person = store.book.people.get(id) else continue
    <div>
      <a href="/supporters/{id}">{person.details.name}</a>
      if case.former.has(id) { <small class="muted">" (no longer has it)"</small> }
    </div>
  }
}

action clear(kind: Kind, inbox: Inbox) {
  skip if running

  detail = match kind {
    :opt_out => "Whoever is given this {inbox.channel().detail} from now on won’t get them. Statements that are already recorded stay."
    :bounce => "Campaigns may then be sent there by {inbox.channel().name} again."
  }

  is_sure = await dialog.confirm(
    "Clear the {kind.many} for {inbox.line}?",
    detail: detail,
    accept: "Clear them",
    is_destructive: true,
  )

  if not is_sure { return }
  store.change(book => book.clear_notices(kind, inbox.key)) catch error {
    toasts.show(wording.problem(error), kind: :error)
  }
}
