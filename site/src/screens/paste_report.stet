// Pasting the mailer's report of opt-outs or bounces, and its preview.
import fields
import router
import time { Date }
import extra/data_table { DataTable }
import widgets/toasts
import ../parts/pasting { DateOrderField, Notes, SummaryBar, outcome_column }
import ../report_preview { Verdict }
import ../rules/dates { DateOrder }
import ../rules/inbox { mailer_channels }
import ../rules/notices { Kind }
import ../rules/permission { Channel }
import ../rules/reports { Report, Terms }
import ../store
import ../wording
import ./layout { Layout }

// These outlast the screen, so that the officer can look someone up and come back. The kind is
// never assumed, since a report's rows look the same either way.
var text = ""
var kind: Kind? = none
var channel = Channel.email
var dated: Date? = none
var date_order = DateOrder.day_first
var previewed: (Report, Terms)? = none
var problem: Text? = none

fn start_over() {
  (@text, @kind, @channel, @dated, @date_order) = ("", none, :email, none, :day_first)
  (@previewed, @problem) = (none, none)
}

fn show_preview() {
  report = reports.read(@text, @channel) catch error {
    @problem = "The report can’t be read: {error}."
    return
  }

  if @text.is_blank() {
    @problem = "Paste a report first."
  } else if report.rows.is_empty() {
    @problem = "No {@channel.detail} was found. Each needs a cell to itself."
  } else if @kind is some(chosen) {
    terms = Terms { kind: chosen, channel: @channel, dated: @dated, date_order: @date_order }
    (@previewed, @problem) = ((report, terms), none)
    Window.scroll_into_view("report-heading")
  } else {
    @problem = "Say whether it lists opt-outs or bounces."
  }
}

view PasteReport() at "/opt-outs/report" in Layout {
  <title>"Paste a mailer’s report"</title>
  <header id="report-heading">
    <hgroup>
      <h1>"Paste a mailer’s report"</h1>
      <p>"You’ll see a preview first. It adds no supporter, and changes nobody’s details."</p>
    </hgroup>
  </header>
  if @previewed is some((report, terms)) {
    <ReportPreview report={report} terms={terms}/>
  } else {
    <form class="two-columns" on.submit={show_preview()}>
      <div class="card stack">
        <label for="report"><h2>"The report"</h2></label>
        <textarea
          id="report"
          class="pasted"
          spellcheck="false"
          placeholder="Email, Unsubscribed\nann@example.org, 4 March 2026"
          value={edit @text}
        ></textarea>
        <small class="muted">
          "Each row needs one email address, or for texts one phone number, in any column. Its latest date is used, and other cells are ignored."
        </small>
      </div>
      <TermsCard/>
    </form>
  }
}

view TermsCard() {
  <div class="card stack">
    <h2>"What’s in it"</h2>
    <label>
      "It lists"
      <select value={edit @kind}>
        <option value="">"Choose…"</option>
        for choice in Kind.all { <option value={choice.name}>"{choice.label}s"</option> }
      </select>
    </label>
    <label>
      "Sent by"
      <select value={edit @channel}>
        for choice in mailer_channels key choice {
          <option value={choice.name}>{choice.label}</option>
        }
      </select>
    </label>
    <label>
      "Report’s date"
      <input type="date" aria-label="Report’s date" value={edit @dated}/>
      <small>"For rows that have no date of their own."</small>
    </label>
    <DateOrderField label="Dates in the report" order={edit @date_order}/>
    if @problem is some(message) { <p class="alert danger" role="alert">{message}</p> }
    <button class="primary">"Preview"</button>
  </div>
}

data Row { number: Int, address: Text, verdict: Verdict, notes: Text }
pub Row is fields.Fields

fn columns() -> List<data_table.Column> {
  [
    data_table.column("number", "Row"),
    data_table.column("address", "Address", cell_class: "wrap"),
    outcome_column(Verdict.all.map(verdict => (verdict.name, verdict.label))),
    data_table.column("notes", "What happens", sortable: false, cell_class: "wrap"),
  ]
}

view ReportPreview(report: Report, terms: Terms) {
  live found = report_preview.preview(store.book, report.rows, terms, store.today)
  live rows = @found.rows.map(shown => Row {
    number: shown.number,
    address: shown.address,
    verdict: shown.verdict,
    notes: shown.notes.join(" "),
  })

  live table = data_table.table(@rows, row => "{row.number}", columns())

  fn record() {
    message =
      "Recorded {@found.fresh.size.with_commas()} of {report.rows.size.with_noun("row", "rows")}."
    has_leftovers = @found.rows.any(shown => shown.verdict == :unreadable)
    store.change(book => book.take_report(@found.fresh, store.today))
    toasts.show(message, kind: :success)

    // Rows that weren't recorded stay in sight.
    if not has_leftovers {
      start_over()
      router.push("/opt-outs")
    }
  }

  <SummaryBar
    counts={Verdict.all.map(verdict => (verdict.label, @found.count(verdict)))}
    on.start_over={start_over()}
    on.back={@previewed = none}
  >
    <button
      class="primary"
      disabled={@found.fresh.is_empty()}
      on.click={record() catch error { toasts.show(wording.problem(error), kind: :error) }}
    >
      "Record {@found.fresh.size.with_noun(terms.kind.one, terms.kind.many)}"
    </button>
  </SummaryBar>
  if not report.headings.is_empty() {
    <p class="muted headings">
      "The first line has no {terms.channel.detail}, so it’s taken for headings: “{report.headings.join(", ")}”."
    </p>
  }
  <DataTable table={@table} label="Preview">
    view cell(row, field) {
      shown = @found.rows.get(row.number - 1) else return
      match field {
        "number" => "{shown.number}"
        "address" => "{shown.address}"
        "verdict" => <span
          class="badge"
          class.success={shown.verdict == :matched}
          class.danger={shown.verdict == :unreadable}
        >
          {shown.verdict.label}
        </span>
        else => <Notes notes={shown.notes}/>
      }
    }
  </DataTable>
}
