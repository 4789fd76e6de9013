// Supporter Permission Book. The rules are in rules/, the saved book is in store.stet, and each
// screen has a file in screens/.
import calls { CallError }
import site
import widgets/dialog
import ./rules/book { Book, has_unique_emails }
import ./rules/past
import ./screens/addresses
import ./screens/campaign
import ./screens/campaigns
import ./screens/import_list
import ./screens/layout { Layout, NotFound }
import ./screens/overview
import ./screens/paste_report
import ./screens/reported
import ./screens/settings
import ./screens/supporter
import ./screens/supporters
import ./store

// The book is only ever replaced after the officer has said yes to a question.
claim before store.replace_with(_) { dialog.confirm returned true }

// No operation gives an email address a second owner, and nor does the book that they begin with.
claim before store.replace_with(next) { has_unique_emails(next.book.people) }

// Whatever function a screen passes to store.change, the book that's saved has the old one's past.
claim before store.save(was, now) {
  past.keeps_mailings(was.sent, now.book.sent)
    and past.keeps_statements(was.people, now.book.people)
}

// Nor can it strike out or reinstate a statement, or close or reopen a record, without naming it to
// the book's method for that.
claim before store.save(was, now) {
  every id, person in was.people {
    now.book.people.get(id) is some(kept) and every at, said in person.statements {
      kept.statements.get(at)?.is_struck_out == said.is_struck_out
        or Book.set_struck_out(id: id, position: at) called
    }
  }
}

claim before store.save(was, now) {
  every id, person in was.people {
    now.book.people.get(id) is some(kept)
      and (kept.closure == person.closure or Book.set_closure(id: id) called)
  }
}

// Striking out, reinstating and reopening may each let someone be contacted again, so they're only
// done after a yes to a question.
claim before Book.set_struck_out(_, _, _, _) { dialog.confirm returned true }

claim before Book.set_closure(_, _, closure) {
  if closure is none { dialog.confirm returned true }
}

const config = site.Config { language: "en-GB" }

view Missing(error: CallError) at else in Layout { <NotFound>{error.message}</NotFound> }
