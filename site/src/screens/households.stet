// The households in the book: who lives in each, how its letter is addressed, and moving it.
import fields
import extra/data_table { DataTable }
import widgets/toasts
import ../parts/form_dialog { FormDialog, merge }
import ../parts/pickers { AddressField }
import ../rules/address { Address }
import ../rules/book { Problem, is_lived_at }
import ../rules/household_lines { Line, TooLong, longest_line }
import ../rules/households { Household }
import ../rules/person { Person }
import ../rules/standing
import ../store
import ../wording
import ./layout { Layout }

data Row { position: Int, address: Text, names: Text, size: Int, line: Text }
pub Row is fields.Fields

fn names_in(home: Household) -> List<Text> { home.members.map(person => person.details.name) }

fn line_of(home: Household) -> Line? { store.book.lines.get(home.address.key) }

const changed_elsewhere = "This household was changed in another tab. Cancel, and look again."

fn has_changed(home: Household) -> Bool {
  living_there = store.book.people.filter(person => person.details.lives_at(home.address))
  living_there.map(person => person.id) != home.members.map(person => person.id)
}

view Households() at "/households" in Layout {
  var moving: Household? = none
  var naming: Household? = none
  live homes = households.households(store.book.people)
  live rows = List.filled_by(@homes.size, position => {
    home = @homes[position]
    Row {
      position,
      address: home.address.line,
      names: names_in(home).join(", "),
      size: home.members.size,
      line: line_of(home) else "",
    }
  })

  live columns = [
    data_table.column("address", "Address", cell_class: "wrap"),
    data_table.column("names", "Who lives there", sortable: false, cell_class: "wrap"),
    data_table.column("size", "People"),
    data_table.column("line", "Addressed as", cell_class: "wrap"),
    data_table.actions_column("Move", width: 90),
  ]
  live table = data_table.table(@rows, row => row.address, @columns, default_sort: "-size")

  <title>"Households"</title>
  <header>
    <hgroup>
      <h1>"Households"</h1>
      <p>"People at one address share a letter, which names only those who agreed to it."</p>
    </hgroup>
  </header>
  <DataTable table={@table} label="Households" empty="No supporter has an address yet.">
    view cell(row, field) {
      home = @homes.get(row.position) else return
      match field {
        "names" => <div class="row">
          for person in home.members { <Member person={person}/> }
        </div>
        "line" => <div class="addressed">
          verb = if row.line.is_empty() { "Add" } else { "Change" }
          if not row.line.is_empty() { <span>{row.line}</span> }
          <button
            class="small"
            aria-label="{verb} the line for {row.address}"
            on.click={@naming = home}
          >
            {verb}
          </button>
        </div>
        "actions" => <button
          class="small"
          aria-label="Move {row.address}"
          on.click={@moving = home}
        >
          "Move"
        </button>
        else => "{@table.cell_text(row, field)}"
      }
    }
  </DataTable>
  if @moving is some(home) {
    <MoveForm key={home.address.key} home={home} on.close={@moving = none}/>
  }
  if @naming is some(home) {
    <LineForm key={home.address.key} home={home} on.close={@naming = none}/>
  }
}

view Member(person: Person) {
  <span class="member">
    <a href="/supporters/{person.id}">{person.details.name}</a>
    if person.closure is some(closure) {
      <span class="badge">{closure.label}</span>
    } else if standing.envelope(person.statements) == :separate {
      <span class="badge">"Own letter"</span>
    }
  </span>
}

// The lines that a move would remove, in quotes.
fn lines_lost(home: Household, to: Address) -> List<Text> {
  if to.key == home.address.key or not is_lived_at(to, store.book.people) { return [] }
  [line_of(home), store.book.lines.get(to.key)].filter_map(line => line.map(text => "“{text}”"))
}

view MoveForm(home: Household, on.close) {
  var typed = home.address.line
  var problem: Text? = none
  live lost = if Address.read(@typed) is some(to) { lines_lost(home, to) } else { [] }

  fn save() {
    to = Address.read(@typed) else {
      @problem = "Give the new address."
      return
    }

    if has_changed(home) {
      @problem = changed_elsewhere
      return
    }

    store.change(book => book.move_household(home.address, to))
    toasts.show("Moved to {to.line}.", kind: :success)
    on.close()
  }

  <FormDialog
    title="Move a household"
    accept="Save"
    problem={@problem}
    on.submit={save()}
    on.close={on.close()}
  >
    <p>
      "This moves {wording.series(names_in(home))}. To move just one person, edit their details."
    </p>
    <AddressField label="New address" address={edit @typed}/>
    if not @lost.is_empty() {
      <p class="alert warning">
        "People already live there, so {wording.series(@lost)} won’t be kept."
      </p>
    }
  </FormDialog>
}

view LineForm(home: Household, on.close) {
  var opened: Line? = line_of(home)
  var typed: Text = line_of(home) else ""
  var problem: Text? = none

  fn save() {
    if has_changed(home) {
      @problem = changed_elsewhere
      return
    }

    line = merge(@opened, household_lines.read_line(@typed), line_of(home))
    store.change(book => book.set_line(home.address, line))
    on.close()
  }

  <FormDialog
    title="Address a household’s letter"
    accept="Save"
    problem={@problem}
    on.close={on.close()}
    on.submit={save() catch error {
      @problem = match error {
        TooLong(long) =>
          "A line can have at most {longest_line} characters, and this has {long.characters}."
        Problem(what) => wording.problem(what)
      }
    }}
  >
    <p>"For {wording.series(names_in(home))}, at {home.address.line}."</p>
    <label>
      "Addressed as"
      <input autofocus autocomplete="off" aria-label="Addressed as" value={edit @typed}/>
      <small>"Such as “Mr and Mrs MacLeod”. Leave it blank to use their names."</small>
    </label>
    <p class="effect">
      "A letter only carries this line if everyone who lives here could be sent it. If someone hasn’t agreed, is paused or resting, or has a closed record, it has the others’ names instead."
    </p>
  </FormDialog>
}
