// The addresses in the book, and who lives at each.
import fields
import extra/data_table { DataTable }
import widgets/toasts
import ../parts/form_dialog { FormDialog }
import ../parts/pickers { AddressField }
import ../rules/address { Address }
import ../rules/households { Household }
import ../rules/person { Person }
import ../rules/standing
import ../store
import ../wording
import ./layout { Layout }

data Row { position: Int, address: Text, names: Text, size: Int }
pub Row is fields.Fields

fn names_in(home: Household) -> List<Text> { home.members.map(person => person.details.name) }

view Households() at "/households" in Layout {
  var moving: Household? = none
  live homes = households.households(store.book.people)
  live rows = List.filled_by(@homes.size, position => {
    home = @homes[position]
    Row {
      position,
      address: home.address.line,
      names: names_in(home).join(", "),
      size: home.members.size,
    }
  })

  live columns = [
    data_table.column("address", "Address", cell_class: "wrap"),
    data_table.column("names", "Who lives there", sortable: false, cell_class: "wrap"),
    data_table.column("size", "People"),
    data_table.actions_column("Move", width: 90),
  ]
  live table = data_table.table(@rows, row => row.address, @columns, default_sort: "-size")

  <title>"Households"</title>
  <header>
    <hgroup>
      <h1>"Households"</h1>
      <p>"People at one address share a letter, which names only those who agreed to it."</p>
    </hgroup>
  </header>
  <DataTable table={@table} label="Households" empty="No supporter has an address yet.">
    view cell(row, field) {
      home = @homes.get(row.position) else return
      match field {
        "names" => <div class="row">
          for person in home.members { <Member person={person}/> }
        </div>
        "actions" => <button
          class="small"
          aria-label="Move {row.address}"
          on.click={@moving = home}
        >
          "Move"
        </button>
        else => "{@table.cell_text(row, field)}"
      }
    }
  </DataTable>
  if @moving is some(home) {
    <MoveForm key={home.address.key} home={home} on.close={@moving = none}/>
  }
}

view Member(person: Person) {
  <span class="member">
    <a href="/supporters/{person.id}">{person.details.name}</a>
    if person.closure is some(closure) {
      <span class="badge">{closure.label}</span>
    } else if standing.envelope(person.statements) == :separate {
      <span class="badge">"Own letter"</span>
    }
  </span>
}

view MoveForm(home: Household, on.close) {
  var line = home.address.line
  var problem: Text? = none

  fn save() {
    to = Address.read(@line) else {
      @problem = "Give the new address."
      return
    }

    living_there = store.book.people.filter(person => person.details.lives_at(home.address))
    if living_there.map(person => person.id) != home.members.map(person => person.id) {
      @problem = "This household was changed in another tab. Cancel, and look again."
      return
    }

    store.change(book => book.move_household(home.address, to))
    toasts.show("Moved to {to.line}.", kind: :success)
    on.close()
  }

  <FormDialog
    title="Move a household"
    accept="Save"
    problem={@problem}
    on.submit={save()}
    on.close={on.close()}
  >
    <p>
      "This moves {wording.series(names_in(home))}. To move just one person, edit their details."
    </p>
    <AddressField label="New address" address={edit @line}/>
  </FormDialog>
}
