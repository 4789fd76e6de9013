// Short ways to write the values that the rules' tests need.
import time { Date }
import ./permission { Permission }
import ./statement { Statement, Wishes }

pub const news_by_email = Permission { topic: :newsletters, channel: :email }
pub const news_by_post = Permission { topic: :newsletters, channel: :post }

pub fn date(text: Str) -> Date { Date.parse(text) else panic("that isn't a date") }

pub fn said(on: Str, wishes: Wishes) -> Statement {
  Statement { on: date(on), source: :letter, wishes }
}

pub fn yes(on: Str, granted: List<Permission>) -> Statement { said(on, Wishes { granted }) }
pub fn no(on: Str, refused: List<Permission>) -> Statement { said(on, Wishes { refused }) }
