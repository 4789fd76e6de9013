// What the mailer has reported about an inbox: that its owner opted out, or that it bounced.
import json { Json }
import time { Date }
import ./inbox { Inbox }

pub table Kind | label: Str | one: Str | many: Str {
  opt_out | "Opt-out" | "opt-out" | "opt-outs"
  bounce | "Bounce" | "bounce" | "bounces"
}

pub data Notice is Json {
  kind: Kind,
  inbox: Inbox,
  on: Date,
  // One that's cleared stays in the book, so that pasting its report again doesn't bring it back.
  is_cleared: Bool = false,
}
