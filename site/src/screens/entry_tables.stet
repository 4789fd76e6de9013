// A recipient list in full: who's on it, and who was left out.
import fields
import locale
import extra/data_table { DataTable, FilterOption }
import ../parts/marks { ChannelIcon }
import ../rules/campaign { Entry }
import ../rules/permission { Channel }
import ../rules/person { PersonId }
import ../rules/tally { Cause }
import ../wording

data IncludedRow { person: PersonId, name: Text, channel: Channel, to: Text, basis: Text }
pub IncludedRow is fields.Fields

data LeftOutRow { person: PersonId, name: Text, cause: Cause, why: Text }
pub LeftOutRow is fields.Fields

fn included_row(entry: Entry) -> IncludedRow? {
  :included(delivery) = entry.outcome else return none
  basis = "{delivery.basis.source.label}, {locale.date(delivery.basis.on)}"
  IncludedRow {
    person: entry.person,
    name: entry.name,
    channel: delivery.channel,
    to: delivery.to,
    basis,
  }
}

fn left_out_row(entry: Entry) -> LeftOutRow? {
  :excluded(reason) = entry.outcome else return none
  LeftOutRow {
    person: entry.person,
    name: entry.name,
    cause: tally.cause_of(reason),
    why: wording.reason(reason),
  }
}

pub view IncludedTable(entries: List<Entry>) {
  live channels =
    Channel.all.map(channel => FilterOption { value: channel.name, label: channel.label })
  live columns = [
    data_table.column("name", "Name"),
    data_table.column("channel", "Channel", options: @channels),
    data_table.column("to", "To", cell_class: "wrap"),
    data_table.column("basis", "Permission given", sortable: false),
  ]
  live rows = entries.filter_map(entry => included_row(entry))
  live table = data_table.table(@rows, row => "{row.person}", @columns, default_sort: "name")

  <DataTable table={@table} label="Included" empty="Nobody can be included.">
    view cell(row, field) {
      match field {
        "name" => <a class="row-link" href="/supporters/{row.person}">{row.name}</a>
        "channel" => <span class="channel by-{row.channel.name}">
          <ChannelIcon channel={row.channel}/>{row.channel.label}
        </span>
        else => "{@table.cell_text(row, field)}"
      }
    }
  </DataTable>
}

pub view LeftOutTable(entries: List<Entry>) {
  live causes = Cause.all.map(cause => FilterOption { value: cause.name, label: cause.label })
  live columns = [
    data_table.column("name", "Name"),
    data_table.column("cause", "Reason", options: @causes),
    data_table.column("why", "In detail", sortable: false, cell_class: "wrap"),
  ]
  live rows = entries.filter_map(entry => left_out_row(entry))
  live table = data_table.table(@rows, row => "{row.person}", @columns, default_sort: "cause,name")

  <DataTable table={@table} label="Left out" empty="Nobody is left out.">
    view cell(row, field) {
      match field {
        "name" => <a class="row-link" href="/supporters/{row.person}">{row.name}</a>
        "cause" => "{row.cause.label}"
        else => "{row.why}"
      }
    }
  </DataTable>
}
