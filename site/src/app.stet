// Supporter Permission Book. The rules are in rules/, the saved book is in store.stet, and each
// screen has a file in screens/.
import calls { CallError }
import site
import widgets/dialog
import ./rules/book { Book, has_unique_emails }
import ./rules/opt_outs { honours_opt_outs }
import ./rules/past
import ./screens/campaign
import ./screens/campaigns
import ./screens/households
import ./screens/import_list
import ./screens/layout { Layout, NotFound }
import ./screens/opt_outs_and_bounces
import ./screens/overview
import ./screens/paste_report
import ./screens/settings
import ./screens/supporter
import ./screens/supporters
import ./store

// The book is only ever replaced after the officer has said yes to a question.
claim before store.replace_with(_) { dialog.confirm returned true }

// No operation gives an email address a second owner, and nor does the book that they begin with.
claim before store.replace_with(next) { has_unique_emails(next.book.people) }

// Whatever function a screen passes to store.change, the book that's saved has the old one's past.
claim before store.save(was, now) {
  past.keeps_mailings(was.sent, now.book.sent)
    and past.keeps_statements(was.people, now.book.people)
    and past.keeps_notices(was.notices, now.book.notices)
}

// Nor can it strike out or reinstate a statement, or close or reopen a record, without naming it to
// the book's method for that.
claim before store.save(was, now) {
  every id, person in was.people {
    now.book.people.get(id) is some(kept) and every at, said in person.statements {
      kept.statements.get(at)?.is_struck_out == said.is_struck_out
        or Book.set_struck_out(id: id, position: at) called
    }
  }
}

claim before store.save(was, now) {
  every id, person in was.people {
    now.book.people.get(id) is some(kept)
      and (kept.closure == person.closure or Book.set_closure(id: id) called)
  }
}

// The same goes for clearing an opt-out or a bounce.
claim before store.save(was, now) {
  every at, notice in was.notices {
    now.book.notices.get(at)?.is_cleared == notice.is_cleared
      or Book.clear_notices(kind: notice.kind, key: notice.inbox.key) called
  }
}

// Nor can it give someone an address without that address's opt-outs.
claim before store.save(was, now) {
  if honours_opt_outs(was.people, was.notices) {
    honours_opt_outs(now.book.people, now.book.notices)
  }
}

// Striking out, reinstating, reopening and clearing may each let someone be contacted again, so
// they're only done after a yes to a question.
claim before Book.clear_notices(_, _, _) { dialog.confirm returned true }

claim before Book.set_struck_out(_, _, _, _) { dialog.confirm returned true }

claim before Book.set_closure(_, _, closure) {
  if closure is none { dialog.confirm returned true }
}

const config = site.Config { language: "en-GB" }

view Missing(error: CallError) at else in Layout { <NotFound>{error.message}</NotFound> }
