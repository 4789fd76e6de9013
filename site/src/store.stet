// The book that's open, which is saved in the browser, and today's date.
import json { Json }
import locale
import storage
import time { Date }
import ./rules/book { Book }
import ./sample

pub data Saved { book: Book, is_sample: Bool = false }
pub Saved is Json

const key = "current"

// The book is one record, so that a change is saved whole or not at all. Unlike a slot, a record
// may grow past 5 MB.
live shelf = storage.records<Saved>("books")

pub var today = read_today()

// Until something is saved, the page shows the sample.
live saved = @shelf.all.get(key) else Saved { book: sample.book(@today), is_sample: true }

pub live book = @saved.book
pub live is_sample = @saved.is_sample
pub live is_loading = @shelf.is_loading

fn read_today() -> Date {
  locale.local_date(Clock.now()) else panic("the clock is far out of range")
}

// A page that's left open overnight has to notice that pauses and rests have run out.
task follow_the_calendar {
  loop {
    await sleep(1m)
    @today = read_today()
  }
}

// If the change fails partway, none of it is kept.
pub fn change<R: Owned, E>(make_change: fn(edit Book) -> R fails E) -> R fails E {
  var next = copy @saved
  answer = make_change(edit next.book)
  @shelf.set(key, next)
  answer
}
