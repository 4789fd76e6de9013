// The spreadsheets that a sent mailing can be downloaded as.
import csv
import ./rules/campaign { Mailing }
import ./rules/letters
import ./rules/permission { Channel }
import ./rules/spelling
import ./rules/tally
import ./wording

// The file to hand to a mailer, with a row for each message or letter.
pub fn channel_sheet(mailing: Mailing, channel: Channel) -> Text {
  var rows: List<List<Text>> = [["Name", channel.label]]
  if channel == :post {
    for _, letter in letters.combine(mailing.entries) {
      rows.push([letter.addressee(), letter.address])
    }
  } else {
    for entry in tally.reached_by(mailing.entries, channel) {
      if entry.outcome is :included(delivery) { rows.push([entry.name, delivery.to]) }
    }
  }

  sheet(rows)
}

// The file to keep, with a row for everyone who was considered.
pub fn record_sheet(mailing: Mailing) -> Text {
  var rows: List<List<Text>> = [["Name", "Outcome", "Channel", "To", "Why"]]
  for entry in mailing.entries {
    match entry.outcome {
      :included(delivery) => {
        why = "Agreed on {wording.evidence(delivery.basis)}"
        rows.push([entry.name, "Included", delivery.channel.label, delivery.to, why])
      }
      :excluded(reason) => rows.push([entry.name, "Left out", "", "", wording.reason(reason)])
    }
  }

  sheet(rows)
}

pub fn file_name(mailing: Mailing, part: Str) -> Text {
  "{mailing.on}-{spelling.key(mailing.campaign.name).replace(" ", "-")}-{part}.csv"
}

// Names come from pasted lists, so any cell that a spreadsheet would run as a formula is marked.
// The first character tells Excel that the file is in UTF-8.
fn sheet(rows: [List<Text>]) -> Text {
  var writer = csv.Writer.for_people(',')
  for row in rows { writer.write_row(row) }
  "\u{feff}{writer.take_text()}"
}
