// Taking a copy of the book, and replacing it with a copy, an empty book or the sample.
import browser
import icons { Icon }
import json
import router
import uploads
import widgets/dialog
import widgets/toasts
import ../rules/book { Book }
import ../rules/notices { Kind }
import ../sample
import ../store { Saved }
import ../wording

pub view BackupButton() {
  <button on.click={Files.download(File([store.backup()], "permission-book-{store.today}.json"))}>
    <Icon name={icons.download}/>"Download a backup"
  </button>
}

pub view RestoreButton() {
  <uploads.FileButton
    accept=".json"
    multiple={false}
    on.files={for file in value { restore(file) }}
  >
    <Icon name={icons.file_up}/>"Restore a backup"
  </uploads.FileButton>
}

action restore(file: File) {
  skip if running

  saved = json.try_decode<Saved>(await Files.read_text(file) else "")
    else return toasts.show("That file isn’t a backup of a permission book.", kind: :error)
  if await confirm_and_replace("Restore “{saved.book.charity}”?", saved) {
    toasts.show("The backup has been restored.", kind: :success)
  }
}

pub action start_empty_book() {
  skip if running

  if await confirm_and_replace("Start an empty book?", Saved { book: Book("Our charity") }) {
    router.push("/settings")
  }
}

pub action load_sample() {
  skip if running

  saved = Saved { book: sample.book(store.today), is_sample: true }
  if await confirm_and_replace("Load the sample charity?", saved) { router.push("/") }
}

fn confirm_and_replace(question: Str, next: Saved) -> Bool {
  if next.book.shared_email() is some(email) {
    toasts.show("Two supporters in that backup have the email address {email}.", kind: :error)
    return false
  }

  loop {
    detail = warning(next.book)
    is_sure = await dialog.confirm(
      question,
      detail: detail,
      accept: "Replace the book",
      is_destructive: true,
    )
    if not is_sure { return false }

    // If another tab has saved something meanwhile, there's more to lose than they agreed to.
    if warning(next.book) != detail { continue }
    store.replace_with(next)
    return true
  }
}

// An old backup lacks the refusals that have come in since, so the question counts what would go.
fn warning(next: Book) -> Text {
  if store.is_unreadable { return "This replaces the saved book that can’t be read." }
  if store.is_sample {
    return "This replaces the sample, and anything that you have added to it."
  }

  statements = store.book.people.sum(person => {
    person.statements.count(
      said => not (next.people.get(person.id) is some(kept) and kept.statements.has(said))
    )
  })

  closures = store.book.people.count(
    person => person.closure is not none and next.people.get(person.id)?.closure is none
  )

  people = store.book.people.size - next.people.size
  mailings = store.book.sent.count(mailing => not next.sent.has(mailing))
  var lost = List<Text>()
  if people > 0 { lost.push(people.with_noun("supporter", "supporters")) }
  if statements > 0 { lost.push(statements.with_noun("statement", "statements")) }
  if closures > 0 {
    lost.push(closures.with_noun("closure of a record", "closures of records"))
  }

  if mailings > 0 {
    lost.push(mailings.with_noun("sent mailing", "sent mailings"))
  }

  remembered =
    Set.of(next.notices.filter(notice => not notice.is_cleared).map(notice => notice.identity()))
  forgotten = store.book.notices.filter(
    notice => not notice.is_cleared and not remembered.has(notice.identity())
  )
  for kind in Kind.all {
    count = forgotten.count(notice => notice.kind == kind)
    if count > 0 { lost.push(count.with_noun(kind.one, kind.many)) }
  }

  if lost.is_empty() { return "This replaces the whole book." }
  "This replaces the whole book. You’ll lose {wording.series(lost)}, along with any refusals among them."
}

// This takes the place of every screen, which closes any form that was about the old book.
pub view Replaced() {
  <title>"The book was replaced"</title>
  <div class="card empty">
    <h1>"The book was replaced in another tab"</h1>
    <p>
      "Anything that you hadn’t saved here was about the old book, and wasn’t put in the new one."
    </p>
    <button class="primary" on.click={open_new_book()}>"Open the new book"</button>
  </div>
}

fn open_new_book() {
  store.open_new_edition()
  router.replace("/")
}

// This takes the place of every screen, so that nothing is saved over a book that might be rescued.
pub view Unreadable() {
  <title>"The book can’t be read"</title>
  <div class="card empty">
    <h1>"The saved book can’t be read"</h1>
    <p>
      "It may be damaged, or from a newer version of this page, or the browser may have refused to open it. Nothing has been changed, so try reloading first."
    </p>
    <div class="row">
      <button class="primary" on.click={download_raw_copy()}>"Download what was saved"</button>
      <RestoreButton/>
      <button on.click={start_empty_book()}>"Start an empty book"</button>
    </div>
  </div>
}

action download_raw_copy() {
  skip if running

  file = await store.raw_copy() else return toasts.show("It couldn’t be fetched.", kind: :error)
  bytes =
    await Files.read_bytes(file) else return toasts.show("It couldn’t be fetched.", kind: :error)
  Files.download(Files.from_bytes("permission-book-unreadable.json", "application/json", bytes))
}
