// Everyone in the book, and what each has agreed to.
import fields
import icons { Icon }
import locale
import time { Date }
import extra/data_table { DataTable, FilterOption, Query }
import ../parts/marks { MarksKey, StatusBadge, TopicMarks }
import ../rules/book { Book }
import ../rules/decision { Timing }
import ../rules/permission { Topic }
import ../rules/person { PersonId }
import ../rules/recipients { last_contacts }
import ../rules/status { Status }
import ../store
import ../wording
import ./layout { Layout }
import ./person_form { PersonForm }

data Row { id: PersonId, name: Text, groups: Text, details: Text, status: Status, last: Date? }
pub Row is fields.Fields

fn rows_of(book: Book, today: Date) -> List<Row> {
  (contacts, bounces) = (last_contacts(book.sent), book.bounces())
  book.people.map(person => {
    (details, last) = (person.details, contacts.get(person.id))
    timing = Timing { day: today, last_contact: last, rest_days: book.rest_days }
    Row {
      id: person.id,
      name: details.name,
      groups: details.groups.join(", "),
      details: wording.contact_details(details),
      status: status.status(person, timing, bounces),
      last,
    }
  })
}

fn columns() -> List<data_table.Column> {
  statuses = Status.all.map(status => FilterOption { value: status.name, label: status.label })
  [data_table.column("name", "Name", also_shows: ["groups", "details"])]
    + Topic.all.map(topic => data_table.column(topic.name, topic.label, has_data: false))
    + [
      data_table.column("status", "Status", options: statuses, cell_class: "card-top"),
      data_table.column("last", "Last contact"),
    ]
}

view Supporters(
  edit search: Text = "",
  edit filter: Text = "",
  edit sort: Text = "",
  edit page: Int = 1,
  edit page_size: Int = 50,
) at "/supporters" in Layout {
  var is_adding = false
  live query = Query {
    search: @search,
    filter: @filter,
    sort: @sort,
    page: @page,
    page_size: @page_size,
  }

  live rows = rows_of(store.book, store.today)
  live table = data_table.table(
    @rows,
    row => "{row.id}",
    columns(),
    @query,
    default_sort: "name",
    on.query: (@search, @filter, @sort, @page, @page_size) = value.parts(),
  )

  <title>"Supporters"</title>
  <header>
    <hgroup>
      <h1>"Supporters"</h1>
      <p>"{@rows.size.with_noun("person", "people")} in the book"</p>
    </hgroup>
    <button class="primary" on.click={@is_adding = true}>
      <Icon name={icons.user_plus}/>"Add a supporter"
    </button>
  </header>
  if @is_adding {
    <PersonForm key="new" person={none} on.close={@is_adding = false}/>
  }
  <MarksKey/>
  <DataTable
    table={@table}
    label="Supporters"
    empty="Nobody yet. Add a supporter, or import a sign-up list."
  >
    view cell(row, field) {
      if Topic.from_name(field) is some(topic) {
        if store.book.people.get(row.id) is some(person) {
          <TopicMarks statements={person.statements} topic={topic}/>
        }
      } else if field == "name" {
        <a class="row-link" href="/supporters/{row.id}">{row.name}</a>
        <small class="below muted">{row.groups}</small>
      } else if field == "status" {
        <StatusBadge status={row.status}/>
      } else {
        if row.last is some(day) { {locale.date(day)} } else { <span class="muted">"Never"</span> }
      }
    }
  </DataTable>
}
