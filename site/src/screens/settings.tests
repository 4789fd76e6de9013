import test_tabs { BrowserTab, css, open_tab, role }
import ../sample { arun, issue_42, margaret, tom }
import ./helpers {
  add_by_hand, change_detail, choose_backup, mark_as_sent, record_report, record_statement,
  strike_out,
}

with test_tabs

fn start_empty(tab: BrowserTab) {
  tab.click("Start an empty book")
  tab.click("Replace the book")
}

test "a shorter rest brings back those who were contacted six days ago" {
  tab = open_tab("/settings")
  for days in ["", "-1", "366"] {
    tab.type("Days of rest between mailings", days)
    tab.click("Save")
    expect tab.is_visible("The rest has to be from 0 to 365 days.")
  }

  tab.type("Days of rest between mailings", "6")
  tab.click("Save")
  tab.visit("/campaigns/{issue_42}")
  expect tab.texts(css(".crowd h2")) == ["18 included", "8 left out"]
}

test "an empty book can be named, and each of its screens says what's missing" {
  tab = open_tab("/")
  tab.click("Start your own book")
  tab.click("Replace the book")
  tab.type("Name", "Friends of the Library")
  tab.click("Save")
  tab.visit("/")
  expect tab.texts(css("h1")) == ["Friends of the Library"] and tab.is_visible("The book is empty")
  expect not tab.is_visible("Start your own book")
  for (address, sentence) in [
    ("/supporters", "Nobody yet. Add a supporter, or import a sign-up list."),
    ("/households", "No supporter has an address yet."),
    ("/campaigns", "No campaigns are planned."),
  ] {
    tab.visit(address)
    expect tab.is_visible(sentence)
  }
}

test "a backup brings the book back, and an older one says what it would lose" {
  tab = open_tab("/settings")
  tab.click("Download a backup")
  backup = tab.downloads()[0].text().replace(`"is_sample":true`, `"is_sample":false`)
  start_empty(tab)
  choose_backup(tab, backup)
  tab.click("Replace the book")

  tab.visit("/campaigns/{issue_42}")
  expect tab.texts(css(".crowd h2")) == ["15 included", "11 left out"]
  mark_as_sent(tab)
  for person in [margaret, arun] { record_statement(tab, person, "no appeals") }

  choose_backup(tab, backup)
  expect tab.has_text(css("dialog"), "You’ll lose 2 statements and 1 sent mailing,")
  tab.click("Cancel")
  tab.visit("/campaigns")
  expect tab.count(css(".sent li")) == 4
}

test "a file that isn't a backup is refused" {
  tab = open_tab("/settings")
  choose_backup(tab, `{"book": 3}`)
  expect tab.is_visible("That file isn’t a backup of a permission book.")
}

test "a damaged book is offered as a download, and isn't saved over unasked" {
  tab = open_tab("/")
  tab.store_file("books/current", "\{ damaged".bytes)
  tab.visit("/supporters")
  expect tab.is_visible("The saved book can’t be read") and not tab.is_visible("Add a supporter")
  tab.click("Download what was saved")
  expect tab.downloads()[0].text() == "\{ damaged"
  start_empty(tab)
  expect tab.value("Name") == "Our charity"
}

test "a change that couldn't be saved is reported until one is" {
  tab = open_tab("/settings")
  tab.set_storage_full(true)
  tab.click("Save")
  expect tab.has_text(role(:alert), "couldn’t save")
  tab.set_storage_full(false)
  tab.click("Save")
  expect not tab.is_visible(css("main [role=alert]"))
}

// Makes the sample the charity's own book, and gives a backup of it.
fn adopt_sample(tab: BrowserTab) -> Text {
  tab.click("Download a backup")
  backup = tab.downloads()[0].text().replace(`"is_sample":true`, `"is_sample":false`)
  choose_backup(tab, backup)
  tab.click("Replace the book")
  backup
}

fn close_record(tab: BrowserTab) {
  change_detail(tab, margaret, "Record", "Closed: Asked to leave")
}

test "a backup that would reopen someone's record says so" {
  tab = open_tab("/settings")
  backup = adopt_sample(tab)
  close_record(tab)
  choose_backup(tab, backup)
  expect tab.has_text(css("dialog"), "You’ll lose 1 closure of a record,")
}

type Loss = supporter | statement | strike_out | closure | mailing | opt_out | bounce

test "nothing is lost to a backup unmentioned, even if it was saved while the question was open" {
  set_time_limit(120s)
  (loss, is_meanwhile) = (each(Loss.all), each(false, true))
  tab = open_tab("/settings")
  backup = adopt_sample(tab)
  if is_meanwhile { choose_backup(tab, backup) }
  words = make_something_to_lose(open_tab("/supporters/{tom}"), loss)
  if is_meanwhile { tab.click("Replace the book") } else { choose_backup(tab, backup) }
  expect tab.is_visible(css("dialog")) and tab.has_text(css("dialog"), "You’ll lose 1 {words},")
}

fn make_something_to_lose(tab: BrowserTab, loss: Loss) -> Text {
  match loss {
    :supporter => {
      add_by_hand(tab, "Una Fox")
      "supporter"
    }
    :statement => {
      for target in ["Record a statement", "Events by post: Not asked", "Record it"] {
        tab.click(target)
      }

      "statement"
    }
    :strike_out => {
      strike_out(tab, tom, "the letter of 30 May 2025")
      "statement"
    }
    :closure => {
      close_record(tab)
      "closure of a record"
    }
    :mailing => {
      tab.visit("/campaigns/{issue_42}")
      mark_as_sent(tab)
      "sent mailing"
    }
    :opt_out => {
      record_report(tab, "Opt-outs", "zoe@example.org", dated: "2027-02-20")
      "opt-out"
    }
    :bounce => {
      record_report(tab, "Bounces", "ben@example.org", dated: "2027-02-20")
      "bounce"
    }
  }
}

test "a backup that gives two people one email address is refused" {
  tab = open_tab("/settings")
  tab.click("Download a backup")
  choose_backup(tab, tab.downloads()[0].text().replace("arun@example.org", "novak@example.org"))
  expect tab.is_visible("Two supporters in that backup have the email address novak@example.org.")
  expect not tab.is_visible("Replace the book")
}

// The claim in app.stet would be met by the first yes.
test "a no to the second question keeps the book" {
  tab = open_tab("/settings")
  choose_backup(tab, adopt_sample(tab))
  close_record(open_tab("/"))
  for target in ["Replace the book", "Cancel"] { tab.click(target) }
  tab.visit("/supporters/{margaret}")
  expect tab.texts(css(".today span")) == ["Closed", "Asked to leave"]
}
