// The things that a supporter can agree to or refuse: a topic, by a channel.
import json { Json }

pub table Topic | label: Str {
  newsletters   | "Newsletters"
  appeals       | "Appeals"
  events        | "Events"
  volunteering  | "Volunteering"
}

pub table Channel | label: Str | detail: Str {
  email           | "Email"    | "email address"
  post            | "Post"     | "postal address"
  text            | "Text"     | "phone number"
  phone           | "Phone"    | "phone number"
}

pub data Permission is Json { topic: Topic, channel: Channel }

// Every pairing of one of these topics with one of these channels.
pub fn pairings(topics: [Topic], channels: [Channel]) -> List<Permission> {
  claim every pair: Permission {
    result.has(pair) == (topics.has(pair.topic) and channels.has(pair.channel))
  }

  topics.flat_map(topic => channels.map(channel => Permission { topic, channel }))
}

pub const all_permissions = pairings(Topic.all, Channel.all)
