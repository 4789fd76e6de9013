// What the screens for a pasted list and for a pasted report have in common.
import extra/data_table { FilterOption }
import ../rules/dates { DateOrder }

pub view DateOrderField(label: Str, edit order: DateOrder) {
  <label>
    {label}
    <select value={edit @order}>
      for choice in DateOrder.all { <option value={choice.name}>{choice.label}</option> }
    </select>
  </label>
}

// `counts` has each outcome's label, and how many rows have it. `children` is the button that saves
// them.
pub view SummaryBar(counts: List<(Text, Int)>, on.start_over, on.back, children: view()) {
  <div class="card row summary">
    <dl class="row">
      for (label, count) in counts key label {
        if count > 0 {
          <div><dd>{count.with_commas()}</dd><dt>{label}</dt></div>
        }
      }
    </dl>
    <button class="ghost end" on.click={on.start_over()}>"Start over"</button>
    <button on.click={on.back()}>"Back"</button>
    children()
  </div>
}

// The column for a row's `verdict`. Each of `outcomes` is a name to filter by, and its label.
pub fn outcome_column(outcomes: [(Str, Str)]) -> data_table.Column {
  options = outcomes.map(((value, label)) => FilterOption { value, label })
  data_table.column("verdict", "Outcome", options: options, cell_class: "card-top")
}

// `children` is any question about the row.
pub view Notes(notes: List<Text>, children: view() = view() {}) {
  <div class="notes">
    for i, note in notes key i { <p>{note}</p> }
    children()
  </div>
}
