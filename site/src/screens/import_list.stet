// Pasting a sign-up list, and saying what it asked people to agree to.
import icons { Icon }
import uploads
import ../parts/pasting { DateOrderField }
import ../rules/importing { Choice }
import ../rules/list_rows { PastedList }
import ../rules/permission { Channel, Topic }
import ../rules/signups { Terms }
import ../sample
import ../store
import ./import_preview { Basis, ImportPreview }
import ./layout { Layout }

const blank_terms = Terms { title: "", signed_on: none, topics: [], channels: [] }

// These outlast the screen, so that the officer can look someone up and come back.
var text = ""
var terms = blank_terms
var previewed: PastedList? = none
var choices = Map<Int, Choice>()
var basis = Basis {}
var may_ignore_columns = false
var problem: Text? = none

// The officer only vouched for the columns of the text as it was.
task ask_again_about_columns {
  restart on @text

  @may_ignore_columns = false
}

fn start_over() {
  (@text, @terms, @previewed, @problem) = ("", blank_terms, none, none)
}

fn show_preview() {
  list = list_rows.read(@text) catch error {
    @problem = "The list can’t be read: {error}."
    return
  }

  @problem = problem_with(list, @terms)
  if @problem is not none { return }
  (@previewed, @choices) = (list, Map())
  Window.scroll_into_view("import-heading")
}

fn problem_with(list: PastedList, given: Terms) -> Text? {
  if list.rows.is_empty() { return "Paste a list first." }
  if given.signed_on is none and list.rows.all(row => row.date.is_empty()) {
    return "Give the day on which the list was signed, since its rows have no dates."
  }

  needs_ticks = list.rows.all(row => row.wishes.is_empty() and not signups.says_no(row))
  if needs_ticks and (given.topics.is_empty() or given.channels.is_empty()) {
    return "Tick at least one topic and one channel that people signed up for."
  }

  none
}

action open_file(file: File) {
  restart if running

  if await Files.read_text(file) is some(contents) {
    (@text, @problem) = (contents, none)
  } else {
    @problem = "That file isn’t UTF-8 text. Save it as CSV, or copy its cells and paste them here."
  }
}

view ImportList() at "/import" in Layout {
  <title>"Import a sign-up list"</title>
  <header id="import-heading">
    <hgroup>
      <h1>"Import a sign-up list"</h1>
      <p>"You’ll see a preview first. An older yes never overrides a newer no."</p>
    </hgroup>
    <a class="button" href="/opt-outs/report">"Paste a mailer’s report"</a>
  </header>
  if @previewed is some(list) {
    <ImportPreview
      list={list}
      terms={@terms}
      choices={edit @choices}
      basis={edit @basis}
      may_ignore_columns={edit @may_ignore_columns}
      on.back={@previewed = none}
      on.done={start_over()}
    />
  } else {
    <form class="two-columns" on.submit={show_preview()}>
      <ListCard/>
      <TermsCard/>
    </form>
  }
}

view ListCard() {
  <uploads.DropZone class="card stack" on.files={for file in value { open_file(file) }}>
    <label for="list"><h2>"The list"</h2></label>
    <textarea
      id="list"
      class="pasted"
      spellcheck="false"
      placeholder="Name, Email, Date\nAnn Lee, ann@example.org, 4 March 2026"
      value={edit @text}
    ></textarea>
    <small class="muted">
      "Paste from a spreadsheet, or drop a CSV file. Headings can be Name, Email, Phone, Mobile, Address, Postcode, Date, Consent, Opt out and Wishes, which takes words such as “no appeals”."
    </small>
    <div class="row">
      <uploads.FileButton
        accept=".csv,.tsv,.txt"
        multiple={false}
        on.files={for file in value { open_file(file) }}
      >
        <Icon name={icons.file_up}/>"Open a file"
      </uploads.FileButton>
      if store.is_sample {
        <button type="button" on.click={(@text, @terms) = sample.sign_up_list(store.today)}>
          <Icon name={icons.sparkles}/>"Try an example"
        </button>
      }
    </div>
  </uploads.DropZone>
}

view TermsCard() {
  <div class="card stack">
    <h2>"What it asked"</h2>
    <label>"Where it’s from" <input placeholder="Summer fair" value={edit @terms.title}/></label>
    <label>
      "Signed on"
      <input type="date" aria-label="Signed on" value={edit @terms.signed_on}/>
      <small>"For rows that have no date of their own."</small>
    </label>
    <div class="ticks">
      <fieldset>
        <legend>"About"</legend>
        for topic in Topic.all {
          <Tick item={topic} label={topic.label} ticked={edit @terms.topics}/>
        }
      </fieldset>
      <fieldset>
        <legend>"By"</legend>
        for channel in Channel.all {
          <Tick item={channel} label={channel.label} ticked={edit @terms.channels}/>
        }
      </fieldset>
    </div>
    <DateOrderField label="Dates in the list" order={edit @terms.date_order}/>
    if @problem is some(message) { <p class="alert danger" role="alert">{message}</p> }
    <button class="primary">"Preview"</button>
  </div>
}

view Tick<T: Equal + Copy + Owned>(item: T, label: Str, edit ticked: List<T>) {
  fn set(is_ticked: Bool) {
    @ticked.retain(other => other != item)
    if is_ticked { @ticked.push(item) }
  }

  <label>
    <input type="checkbox" checked={@ticked.has(item)} on.change={set(checked)}/>{label}
  </label>
}
