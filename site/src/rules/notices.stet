// What the mailer has reported about an inbox: that its owner opted out, or that it bounced.
import json { Json }
import time { Date }
import ./inbox { Inbox, InboxKey }

pub table Kind | label: Str | one: Str  | many: Str {
  opt_out      | "Opt-out"  | "opt-out" | "opt-outs"
  bounce       | "Bounce"   | "bounce"  | "bounces"
}

pub data Notice is Json {
  kind: Kind,
  inbox: Inbox,
  on: Date,
  // One that's cleared stays in the book, so that pasting its report again doesn't bring it back.
  is_cleared: Bool = false,
}

pub fn Notice.is_about(self, kind: Kind, key: InboxKey) -> Bool {
  @kind == kind and @inbox.key == key
}

pub fn Notice.repeats(self, other: Notice) -> Bool {
  @on == other.on and @is_about(other.kind, other.inbox.key)
}

// What `repeats` compares, as a key for a table.
pub fn Notice.identity(self) -> (Kind, InboxKey, Date) { (@kind, @inbox.key, @on) }

// The rows of a report that repeat nothing in the book, and no earlier row.
pub fn unrepeated(report: [Notice], known: [Notice]) -> List<Notice> {
  claim every row in report {
    any other in known + result { row.repeats(other) }
  }

  claim every at, row in result {
    report.has(row) and every other in known + result[..at] { not row.repeats(other) }
  }

  var fresh = List<Notice>()
  for row in report {
    if not known.any(other => row.repeats(other)) and not fresh.any(other => row.repeats(other)) {
      fresh.push(row)
    }
  }

  fresh
}
