// What a supporter told the charity, on one day and in one way.
import json { Json }
import time { Date }
import ./permission { Permission }

pub table Source | label: Str {
  phone_call     | "Phone call"
  email          | "Email"
  letter         | "Letter"
  in_person      | "In person"
  web_form       | "Web form"
  sign_up_list   | "Sign-up list"
  mailers_report | "Mailer's report"
}

// How often someone is willing to hear from the charity.
pub table Pace | label: Str               | days: Int {
  usual        | "As often as usual"      | 0
  monthly      | "At most once a month"   | 30
  quarterly    | "At most once a quarter" | 91
  twice_a_year | "At most twice a year"   | 182
  yearly       | "At most once a year"    | 365
}

// Whether someone's name may share a letter with the others at their address.
pub table Envelope | label: Str {
  shared           | "Shares a household letter"
  separate         | "Wants a letter of their own"
}

// Whatever a statement doesn't mention stays as it was.
pub data Wishes is Json {
  granted: List<Permission> = [],
  refused: List<Permission> = [],
  // The first day on which they may be contacted again. The statement's own day ends a pause.
  quiet_until: Date? = none,
  pace: Pace? = none,
  envelope: Envelope? = none,
}

// True is a yes, false is a no, and none leaves the permission unmentioned.
pub fn Wishes.answer(edit self, permission: Permission, is_yes: Bool?) {
  @granted.retain(other => other != permission)
  @refused.retain(other => other != permission)
  if is_yes == true { @granted.push(permission) }
  if is_yes == false { @refused.push(permission) }
}

pub fn Wishes.answer_to(self, permission: Permission) -> Bool? {
  if @refused.has(permission) { return false }
  if @granted.has(permission) { true } else { none }
}

// Permissions are listed in the order in which they were said or ticked, which doesn't count.
pub fn Wishes.is_same_as(self, other: Wishes) -> Bool {
  @quiet_until == other.quiet_until
    and @pace == other.pace
    and @envelope == other.envelope
    and have_same_items(@granted, other.granted)
    and have_same_items(@refused, other.refused)
}

fn have_same_items(one: [Permission], other: [Permission]) -> Bool {
  one.all(item => other.has(item)) and other.all(item => one.has(item))
}

pub data Statement is Json {
  on: Date,
  source: Source,
  reference: Text = "",  // Which sign-up list it was, or which address opted out.
  words: Text = "",
  wishes: Wishes,
  // A statement that was entered by mistake stays in the book, but counts for nothing.
  is_struck_out: Bool = false,
}

pub fn Statement.grants(self, permission: Permission) -> Bool {
  not @is_struck_out and @wishes.granted.has(permission)
}

pub fn Statement.refuses(self, permission: Permission) -> Bool {
  not @is_struck_out and @wishes.refused.has(permission)
}

pub fn Statement.asks_for(self, envelope: Envelope) -> Bool {
  not @is_struck_out and @wishes.envelope == envelope
}
