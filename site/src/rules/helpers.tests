// Short ways to write the values that the rules' tests need.
import time { Date }
import ./campaign { Campaign }
import ./inbox { Inbox }
import ./notices { Kind, Notice }
import ./permission { Channel, Permission }
import ./person { Details }
import ./statement { Statement, Wishes }

pub const news_by_email = Permission { topic: :newsletters, channel: :email }
pub const news_by_post = Permission { topic: :newsletters, channel: :post }

pub fn date(text: Str) -> Date { Date.parse(text) else panic("that isn't a date") }

pub fn said(on: Str, wishes: Wishes) -> Statement {
  Statement { on: date(on), source: :letter, wishes }
}

pub fn yes(on: Str, granted: List<Permission>) -> Statement { said(on, Wishes { granted }) }
pub fn no(on: Str, refused: List<Permission>) -> Statement { said(on, Wishes { refused }) }

pub fn details(name: Str, email: Str = "", phone: Str = "", address: Str = "") -> Details {
  Details.read(name, email, phone, address) catch _ { panic("those details are mistyped") }
}

pub fn newsletter(channels: List<Channel>, on: Str = "2026-06-01") -> Campaign {
  Campaign { id: 0, name: "Newsletter", topic: :newsletters, channels, planned_for: date(on) }
}

pub fn notice(kind: Kind, address: Str, on: Str) -> Notice {
  inbox = Inbox.read(:email, address) else Inbox.read(:text, address) else panic("that's mistyped")
  Notice { kind, inbox, on: date(on) }
}
