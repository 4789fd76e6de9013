// The preview of a pasted list, where doubtful rows are settled before anything is saved.
import fields
import router
import extra/data_table { DataTable }
import widgets/toasts
import ../parts/pasting { Notes, SummaryBar, outcome_column }
import ../preview { Verdict }
import ../rules/importing { Choice }
import ../rules/list_rows { PastedList }
import ../rules/matching { Doubt }
import ../rules/person { Person }
import ../rules/signups { Terms }
import ../store
import ../wording

data Row { number: Int, name: Text, verdict: Verdict }
pub Row is fields.Fields

fn columns() -> List<data_table.Column> {
  [
    data_table.column("number", "Row"),
    data_table.column("name", "Name", cell_class: "wrap"),
    outcome_column(Verdict.all.map(verdict => (verdict.name, verdict.label))),
    data_table.column("notes", "What happens", cell_class: "wrap", has_data: false),
  ]
}

// The book in which some choices were made. Those whom the list adds have the ids after its people.
pub data Basis { edition: Text? = none, people: Int = 0 }

fn current_basis() -> Basis {
  Basis { edition: store.edition, people: store.book.people.size }
}

pub view ImportPreview(
  list: PastedList,
  terms: Terms,
  edit choices: Map<Int, Choice>,
  edit basis: Basis,
  edit may_ignore_columns: Bool,
  on.back,
  on.done,
) {
  live found = preview.preview(store.book, list.rows, terms, @choices, store.today)
  live ready = @found.rows.count(shown => shown.verdict.changes_book())
  live needs_tick = not list.ignored_columns.is_empty() and not @may_ignore_columns
  live rows =
    @found.rows.map(shown => Row { number: shown.number, name: shown.name, verdict: shown.verdict })
  live table = data_table.table(@rows, row => "{row.number}", columns())

  // The officer may add someone by hand, or restore a backup, and then come back to the list.
  task forget_stale_choices {
    restart on current_basis()

    (was, now, previews) = (copy @basis, current_basis(), copy @found.rows)
    for shown in previews {
      position = shown.position else continue
      choice = @choices.get(position) else continue
      is_stale = match choice {
        :same_as(id) => id >= was.people and now.people != was.people
        :someone_new => shown.doubt?.candidates.any(id => was.people <= id < now.people) == true
      }

      if is_stale or now.edition != was.edition { _ = @choices.swap_remove(position) }
    }

    @basis = now
  }

  fn choose(position: Int, choice: Choice?) {
    before = copy @found.added_by
    if choice is some(made) {
      @choices[position] = made
    } else {
      _ = @choices.swap_remove(position)
    }

    // This may have given a new person's id to someone else, so a row that chose it is asked again.
    now = copy @found.added_by
    @choices.retain((_, other) => not (other is :same_as(id) and before.get(id) != now.get(id)))
  }

  fn import_rows() {
    message = "Imported {@ready.with_commas()} of {list.rows.size.with_noun("row", "rows")}."
    has_leftovers = @found.rows.any(shown => shown.verdict is :undecided | :unreadable)
    _ = store.change(book => importing.run(edit book, @found.signups, @choices, store.today))
    toasts.show(message, kind: :success)

    // Rows that weren't imported stay in sight. Whoever was new a moment ago is now in the book.
    @choices.retain((_, choice) => choice != :someone_new)
    @basis = current_basis()
    if not has_leftovers {
      on.done()
      router.push("/supporters")
    }
  }

  <SummaryBar
    counts={Verdict.all.map(verdict => (verdict.label, @found.count(verdict)))}
    on.start_over={on.done()}
    on.back={on.back()}
  >
    <button
      class="primary"
      disabled={@ready == 0 or @needs_tick or not @found.must_decide.is_empty()}
      on.click={import_rows()}
    >
      "Import {@ready.with_noun("row", "rows")}"
    </button>
  </SummaryBar>
  if not @found.must_decide.is_empty() {
    undecided = @found.must_decide.map(number => "{@found.rows[number - 1].name} (row {number})")
    <p class="alert danger" role="alert">
      "First decide about {wording.first_few(undecided)}, who may have withdrawn a yes in this list."
    </p>
  }
  if list.rows.all(row => row.needs_headings) {
    <p class="alert danger" role="alert">
      "Nothing can be imported, since a column isn’t understood and may say who agreed. Add a line of headings, such as “Name, Email, Consent”, in place of any that the list has."
    </p>
  }
  if not list.ignored_columns.is_empty() {
    <div class="alert warning ignored">
      <p>
        "These columns will be ignored: {wording.series(list.ignored_columns.map(name => "“{name}”"))}. Check that they don’t hold a refusal, or the date of signing. Nothing is imported until you tick this."
      </p>
      <label>
        <input type="checkbox" checked={edit @may_ignore_columns}/>"These columns can be ignored"
      </label>
    </div>
  }
  <DataTable table={@table} label="Preview">
    view cell(row, field) {
      shown = @found.rows.get(row.number - 1) else return
      match field {
        "number" => "{shown.number}"
        "name" => <div>{shown.name}<small class="below muted">{shown.details}</small></div>
        "verdict" => <VerdictBadge verdict={shown.verdict}/>
        else => <Notes notes={shown.notes}>
          if shown.doubt is some(doubt) and shown.position is some(position) {
            <WhoIsIt
              label="Who is {shown.name}, in row {shown.number}?"
              doubt={doubt}
              people={@found.after.people}
              choice={@choices.get(position)}
              on.choose={choose(position, value)}
            />
          }
        </Notes>
      }
    }
  </DataTable>
}

view VerdictBadge(verdict: Verdict) {
  <span
    class="badge"
    class.success={verdict is :added | :recorded}
    class.danger={verdict is :refusal_stands | :unreadable}
    class.warning={verdict == :undecided}
  >
    {verdict.label}
  </span>
}

view WhoIsIt(label: Str, doubt: Doubt, people: List<Person>, choice: Choice?, on.choose: Choice?) {
  live chosen: Text = match choice {
    some(:same_as(id)) => "{id}"
    some(:someone_new) => "new"
    none => ""
  }

  <select
    aria-label={label}
    value={@chosen}
    on.change={on.choose(
      if value == "new" { :someone_new } else { value.to_int().map(id => Choice.same_as(id)) }
    )}
  >
    <option value="">"Looks familiar. Leave it out, or choose…"</option>
    for id in doubt.candidates {
      details = people[id].details
      <option value="{id}">"Same as {details.name} ({wording.contact_details(details)})"</option>
    }
    if doubt.may_be_new { <option value="new">"Someone new"</option> }
  </select>
}
