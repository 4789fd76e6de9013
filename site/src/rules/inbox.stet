// Somewhere that the mailer sends to: an email address, or a number for texts.
import email { Email }
import ./permission { Channel }
import ./person { Details, is_full_phone_number, phone_key }
import ./spelling

// Two spellings of one inbox have the same key.
pub type InboxKey = email(Text) | text(List<u8>)

pub type Inbox { pub readonly line: Text, pub readonly key: InboxKey }

pub const mailer_channels: List<Channel> = [:email, :text]

// The inbox that a message would go to. A letter or a call goes to none.
pub fn key_of(channel: Channel, destination: Str) -> InboxKey? {
  match channel {
    :email => :email(destination.lower_ascii())
    :text => :text(phone_key(destination))
    :post | :phone => none
  }
}

pub fn key_for(details: Details, channel: Channel) -> InboxKey? {
  key_of(channel, try details.destination(channel))
}

pub fn Inbox.read(channel: Channel, text: Str) -> Inbox? {
  var line = spelling.tidy(text)
  if channel == :email {
    line = "{try Email.read(line)}"
  } else if not is_full_phone_number(line) {
    return none
  }

  Inbox { key: try key_of(channel, line), line }
}

pub fn Inbox.channel(self) -> Channel {
  if @key is :email(_) { :email } else { :text }
}

// Only the line is saved.
pub Inbox is StandIn {
  fn stand_in(self) -> Text { @line }
  fn from_stand_in(take line: Text) -> Inbox? {
    Inbox.read(:email, line) else Inbox.read(:text, line)
  }
}

expect Inbox.read(:email, " ANN@Example.org\u{a0}")?.key == key_of(:email, "ann@example.org")
expect Inbox.read(:text, "447700900104")?.key == key_of(:text, "07700 900-104")
expect Inbox.read(:text, "7700 900104") is not none and Inbox.read(:text, "700 900104") is none
expect Inbox.read(:text, "ann@example.org") is none and Inbox.read(:phone, "07700 900104") is none
