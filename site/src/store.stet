// The book that's open, which is saved in the browser, and today's date.
import json { Json }
import locale
import page
import storage
import time { Date }
import ./rules/book { Book, Problem }
import ./sample

// A book gets a new `edition` whenever it takes the place of another.
pub data Saved { book: Book, is_sample: Bool = false, edition: Text = "" }
pub Saved is Json

const shelf_name = "books"
const key = "current"

// The book is one record, so that a change is saved whole or not at all. Unlike a slot, a record
// may grow past 5 MB.
live shelf = storage.records<Saved>(shelf_name, shows_notice: false)

pub var today = read_today()

// Until something is saved, the page shows the sample.
live saved = @shelf.all.get(key) else Saved { book: sample.book(@today), is_sample: true }

pub live book = @saved.book
pub live is_sample = @saved.is_sample
pub live is_loading = @shelf.is_loading

// The officer has chosen another book, in place of one that the browser wouldn't read.
var has_given_up_reading = false

// A browser that has refused to read its storage may have a book in it all the same, or a newer
// one. Unsaved changes stay in sight, so that they can be downloaded.
pub live is_unreadable = @shelf.unreadable.has(key)
  or (@shelf.is_unavailable and @shelf.is_saved and not @has_given_up_reading)

pub live cannot_save = @shelf.has_failed or @shelf.is_unavailable

// The edition that this tab is working in. In any other, an id may mean someone else.
pub var edition: Text? = none
pub live is_replaced = @edition is some(opened) and opened != @saved.edition

task open_the_book {
  run while not @is_loading and not @is_unreadable

  if @edition is none { open_new_edition() }
}

pub fn open_new_edition() { @edition = @saved.edition }

fn read_today() -> Date {
  locale.local_date(Clock.now()) else panic("the clock is far out of range")
}

// A page that's left open overnight has to notice that pauses and rests have run out.
task follow_the_calendar {
  loop {
    await sleep(1m)
    @today = read_today()
  }
}

// If the change fails partway, none of it is kept.
pub fn change<R: Owned>(make_change: fn(edit Book) -> R fails Problem) -> R fails Problem {
  // The sample is standing in, and would be saved over the real book.
  if @is_loading or @is_unreadable { fail Problem.book_unread }
  if @is_replaced { fail Problem.book_replaced }

  var next = copy @saved
  answer = make_change(edit next.book)
  save(@saved.book, next)
  answer
}

// The claims in app.stet compare each book that's saved with the one that it takes the place of.
fn save(_was: Book, take next: Saved) { @shelf.set(key, next) }

// The one way in which a book's past can be lost, so app.stet claims that it's always confirmed.
pub fn replace_with(next: Saved) {
  @has_given_up_reading = @shelf.is_unavailable
  @shelf.set(key, Saved { ..next, edition: page.uuid() })
  open_new_edition()
}

pub fn backup() -> Text { json.encode(@saved) }

// What was saved, for someone to rescue if it can't be read.
pub fn raw_copy() -> File? {
  if await Storage.get_file("{shelf_name}/{key}") is :found(file) { file } else { none }
}
