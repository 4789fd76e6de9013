// The charity's own settings, and its backups.
import widgets/toasts
import ../rules/decision { RestDays }
import ../rules/spelling
import ../store
import ./backups { BackupButton, RestoreButton }
import ./layout { Layout }

view Settings() at "/settings" in Layout {
  <title>"Settings"</title>
  <header><h1>"Settings"</h1></header>
  <div class="stack settings">
    <CharityForm/>
    <section class="card stack">
      <h2>"Backups"</h2>
      <p>
        "The book is kept only in this browser, and nothing in it is sent anywhere. Clearing the browser’s data erases it, so take a backup often."
      </p>
      <div class="row"><BackupButton/><RestoreButton/></div>
    </section>
    <section class="card stack">
      <h2>"Start again"</h2>
      <div class="row">
        <button on.click={backups.start_empty_book()}>"Start an empty book"</button>
        <button on.click={backups.load_sample()}>"Load the sample charity"</button>
      </div>
    </section>
  </div>
}

view CharityForm() {
  var name = store.book.charity
  var rest_days: Int? = store.book.rest_days
  var problem: Text? = none

  // The form is still here when a backup or an empty book takes the place of this one.
  task follow_the_book {
    restart on store.book.charity, store.book.rest_days

    (@name, @rest_days) = (store.book.charity, store.book.rest_days)
  }

  fn save() {
    charity = spelling.tidy(@name)
    if charity.is_empty() {
      @problem = "Give the charity a name."
    } else if @rest_days is some(number) and RestDays.of(number) is some(days) {
      store.change(book => (book.charity, book.rest_days) = (charity, days))
      toasts.show("Settings saved.", kind: :success)
      @problem = none
    } else {
      @problem = "The rest has to be from 0 to 365 days."
    }
  }

  <form class="card stack" on.submit={save()}>
    <h2>"Your charity"</h2>
    <label>"Name" <input value={edit @name}/></label>
    <label>
      "Days of rest between mailings"
      <input
        inputmode="numeric"
        aria-label="Days of rest between mailings"
        value={edit @rest_days}
      />
      <small>
        "Nobody is contacted again sooner than this. A supporter can ask for a longer gap."
      </small>
    </label>
    if @problem is some(message) { <p class="alert danger" role="alert">{message}</p> }
    <button class="primary">"Save"</button>
  </form>
}
