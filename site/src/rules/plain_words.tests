import ./helpers { date }
import ./permission { Channel, Topic, pairings }

const november = date("2026-11-10")

// Draws the answers with a group for each topic: newsletters, appeals, events and volunteering.
// Each group has a mark for email, post, text and phone.
fn marks(sentence: Str) -> Text {
  reading = read(sentence, november)
  expect reading.unclear.is_empty()
  Topic.all
    .map(
      topic => Channel.all
        .map(channel => {
          match reading.wishes.answer_to(Permission { topic, channel }) {
            some(true) => "y"
            some(false) => "n"
            none => "."
          }
        })
        .join("")
    )
    .join(" ")
}

test "the brief's own example" {
  sentence = "Newsletters by email, no appeals, nothing until spring."
  expect marks(sentence) == "y... nnnn .... ...."
  expect read(sentence, november).wishes.quiet_until == date("2027-03-01")
}

test "lists of topics and channels" {
  expect marks("News and events by post or e-mail please") == "yy.. .... yy.. ...."
  expect marks("newsletters by email and appeals by post") == "y... .y.. .... ...."
  expect marks("Text me about volunteering and no appeals") == ".... nnnn .... ..y."
  expect marks("Don’t call or text me") == "..nn ..nn ..nn ..nn"
  expect marks("‘news by post & appeals by text’") == ".y.. ..y. .... ...."
  expect marks("no appeals by phone") == ".... ...n .... ...."
  expect marks("no news by e-mail/e-mail") == "n... .... .... ...."
  expect marks("Yes to events by text") == ".... .... ..y. ...."
}

test "an exception holds, whichever side of the rule it's on" {
  expect marks("everything by email but no appeals") == "y... nnnn y... y..."
  expect marks("everything by email, but no appeals") == "y... nnnn y... y..."
  expect marks("no appeals; everything by email") == "y... nnnn y... y..."
  expect marks("nothing but newsletters by post") == "nynn nnnn nnnn nnnn"
  expect marks("no events by post, events by post") == ".... .... .n.. ...."
}

test "only one channel is a no to the others, and isn't itself a yes" {
  expect marks("email only") == ".nnn .nnn .nnn .nnn"
  expect marks("appeals by post only") == ".... nynn .... ...."
}

test "a pause isn't a refusal" {
  expect marks("Please don't contact me until June") == ".... .... .... ...."
  expect marks("Please do not contact me") == "nnnn nnnn nnnn nnnn"
  expect read("nothing for six months", november).wishes.quiet_until == date("2027-05-10")
  expect read("pause for 2 weeks", november).wishes.quiet_until == date("2026-11-24")
}

test "how often, and whose envelope" {
  wishes = read("No more than twice a year, a letter of my own", november).wishes
  expect wishes == Wishes { pace: :twice_a_year, envelope: :separate }
}

test "a clause that could mean two things is handed back, and changes nothing" {
  for clause in [
    "newsletters",
    "email is fine",
    "no",
    "no appeals until spring",
    "nothing until later",
    "no appeals and newsletters by email",
    "events or newsletters by post",
    "only newsletters by email",
    "appeals by post once a year",
    "don't stop the newsletter",
    "everything except appeals by post",
    "news by post events by email",
    "and",
    "✗",
    "appeals by post ❌",
    "appeals by post?",
    "Everything but appeals by post",
  ] {
    expect read(clause, november) == Reading { unclear: [clause] }
  }
}

test "a clause that begins with a no never gives a permission" (picks: List<u8>) {
  words = ["news", "appeals", "everything", "email", "post", "and", "or", "only", "no", "by"]
  sentence = picks.map(pick => words[pick % words.size]).join(" ")
  expect read("no {sentence}", november).wishes.granted.is_empty()
  wishes = read(sentence, november).wishes
  expect wishes.granted.all(permission => not wishes.refused.has(permission))
}

test "the rest of a refusal isn't read as a yes" {
  for (sentence, clause) in [
    ("No calls, texts or emails about appeals", "texts or emails about appeals"),
    ("Please stop the appeals, news and events by post", "news and events by post"),
    ("No raffles,\ncalls or texts about appeals", "calls or texts about appeals"),
    ("Nothing until June and no calls, texts or emails about news", "texts or emails about news"),
    ("No appeals. Nor calls about events", "Nor calls about events"),
    ("Everything by email and post but appeals by post", "appeals by post"),
    ("I get appeals by post, no more appeals please", "I get appeals by post"),
  ] {
    reading = read(sentence, november)
    expect reading.unclear.any(unclear => unclear.ends_with(clause))
    expect reading.wishes.granted.is_empty()
  }
}

const subject_words: List<Text> = [
  "news", "appeals", "events", "volunteering", "emails", "letters", "texts", "calls",
]

type Pick = Int where 0 <= it < subject_words.size

test "a refusal of a list gives no permission, however the list is written" (
  first: Pick,
  middle: List<Pick>,
  last: (Pick, Pick),
  about: Pick,
) {
  items = ([first] + middle + [last.0]).map(pick => subject_words[pick]).join(", ")
  for opening in ["No", "Don't send", "Please stop", "Never send me"] {
    for joint in [" or ", " and ", " nor ", " & ", "/", ", or ", ", and ", ", nor ", ". Nor "] {
      sentence = "{opening} {items}{joint}{subject_words[last.1]} about {subject_words[about]}"
      expect read(sentence, november).wishes.granted.is_empty()
    }
  }
}

test "a yes after a no is read if it can't be the rest of a list" {
  for gap in [". ", "; ", "\n", " but ", ", yes to "] {
    expect marks("No appeals{gap}news and events by post") == ".y.. nnnn .y.. ...."
  }

  expect marks("no appeals, news by email or post") == "yy.. nnnn .... ...."
  expect marks("nothing until June, news and events by post") == ".y.. .... .y.. ...."
  expect marks("Stop all appeals but I'd like to get news by post") == ".y.. nnnn .... ...."
}

const joints: List<Text> = [" or ", " nor ", "/", " or any "]

const topic_words: List<(Text, Topic)> = [
  ("newsletters", :newsletters), ("news", :newsletters), ("appeals", :appeals),
  ("fundraising appeals", :appeals), ("events", :events), ("volunteering", :volunteering),
]

const channel_words: List<(Text, Channel)> = [
  ("e-mail", :email), ("post", :post), ("letters", :post), ("text messages", :text),
  ("phone", :phone), ("phone calls", :phone),
]

type Picks = List<u8> where 1 <= it.size <= 3

const links: List<Text> = [
  " by ", " via ", " about ", " or ", " nor ", "/", " and ", " & ", " ", "-", ": ", " for ",
  " or by ", " or about ", " by or ", " about by ",
]

// Whatever else is between a topic and a channel, the speaker may be refusing each of them whole.
test "a refusal of topics and channels is narrowed to their pairs only by “by”, “via” or “about”" (
  topic_picks: Picks,
  channel_picks: Picks,
  joint_pick: u8,
) {
  joint = joints[joint_pick % joints.size]
  topics = topic_picks.map(pick => topic_words[pick % topic_words.size])
  channels = channel_picks.map(pick => channel_words[pick % channel_words.size])
  (what, how) = (topics.map(word => word.0).join(joint), channels.map(word => word.0).join(joint))
  pairs = Set.of(pairings(topics.map(word => word.1), channels.map(word => word.1)))
  for opening in ["No", "Please don't send me", "Stop"] {
    for link in links {
      for (sentence, is_clear) in [
        ("{opening} {what}{link}{how}", link is " by " | " via "),
        ("{opening} {how}{link}{what}", link == " about "),
      ] {
        reading = read(sentence, november)
        expect reading.wishes.granted.is_empty() and reading.unclear.is_empty() == is_clear
        expect Set.of(reading.wishes.refused) == if is_clear { pairs } else { Set() }
      }
    }
  }
}

test "a refusal of anything, or of a channel, isn't narrowed to that channel" {
  for joint in [" or ", " nor ", " and ", "/"] {
    for sentence in ["Don't send anything{joint}ring me", "No calls{joint}anything"] {
      expect read(sentence, november) == Reading { unclear: [sentence] }
    }
  }

  for sentence in ["Nothing by text or phone", "Don't call or text me anything"] {
    expect marks(sentence) == "..nn ..nn ..nn ..nn"
  }
}

test "an exception after “but” stays whole, even if it ends in a refusal that's loose" {
  sentence = "Everything by email but news by post and no appeals or calls"
  expect read(sentence, november) == Reading { unclear: [sentence] }
}

test "each refusal in a clause has to be clear" {
  for joint in [" and ", "/", " "] {
    expect marks("no appeals by post{joint}no calls about events") == ".... .n.. ...n ...."
  }

  for sentence in [
    "no appeals by post and no calls or events",
    "news/events by post and no appeals/calls",
    "no appeals events by post",
    "no appeals by post phone",
    "no appeals by post or",
  ] {
    expect read(sentence, november) == Reading { unclear: [sentence] }
  }
}

const refusals: List<Text> = [
  "No appeals", "no e-mail", "Don't call or text me", "Stop appeals by post", "Please pause",
  "news by text and no events", "no calls about events",
]

const others: List<Text> = [
  "Newsletters by email", "appeals by post", "everything by email", "events by text only",
  "email is fine", "texts or emails about appeals", "monthly", "nothing until 1.6.2027",
]

const some_wishes = refusals + others

fn picked(picks: [u8]) -> List<Text> { picks.map(pick => some_wishes[pick % some_wishes.size]) }

test "after a no, wishes are read the same with dashes between them as with commas" (
  refusal: u8,
  picks: Picks,
  is_from_list: Bool,
) {
  parts = [refusals[refusal % refusals.size]] + picked(picks)
  expected = read(parts.join(", "), november, is_from_list: is_from_list)
  for dash in [" - ", "- ", " -", " – ", " — ", "\u{a0}–\u{a0}", "\t-", " -- ", " -\n"] {
    expect read(parts.join(dash), november, is_from_list: is_from_list) == expected
  }
}

test "sentences are read the same with or without a space after each full stop" (
  picks: Picks,
  is_from_list: Bool,
) {
  expect read(picked(picks).join("."), november, is_from_list: is_from_list)
    == read(picked(picks).join(". "), november, is_from_list: is_from_list)
}

test "a dash is no comma before a no, or once the refusal has ended" {
  expect marks("Newsletters - by email - no appeals") == "y... nnnn .... ...."
  for gap in [". ", "\n- ", " but ", ", yes to ", " - yes to "] {
    expect marks("No appeals{gap}newsletters - by email") == "y... nnnn .... ...."
  }

  expect marks("nothing until June, newsletters - by email") == "y... .... .... ...."
}

test "a no that's cut off from what it refuses isn't read as a yes to that" {
  for gap in [" - ", ", "] {
    expect read("Please don't send{gap}appeals by post", november)
      == Reading { unclear: ["Please don't send", "appeals by post"] }
  }
}

// Each of these plainly refuses what's beside it, though not all of them are understood.
const endings: List<(Text, List<Permission>)> = [
  ("please pause", pairings(Topic.all, Channel.all)),
  ("please do not contact me", pairings(Topic.all, Channel.all)),
  ("please do not contact me again", pairings(Topic.all, Channel.all)),
  ("no more appeals please", pairings([:appeals], Channel.all)),
  ("no emails or letters", pairings(Topic.all, [:email, :post])),
  ("no news by email", pairings([:newsletters], [:email])),
  ("no appeals or emails", pairings([:appeals], Channel.all) + pairings(Topic.all, [:email])),
  ("appeals: no thanks", pairings([:appeals], Channel.all)),
  ("no more of your appeals", pairings([:appeals], Channel.all)),
  ("no calls, texts or emails about news", pairings([:newsletters], [:email, :text, :phone])),
  ("no events, appeals or news", pairings([:events, :appeals, :newsletters], Channel.all)),
]

test "words that end by refusing something never grant it" (picks: Picks, is_from_list: Bool) {
  for gap in [". ", ".", ", ", "; ", "\n", " - ", " but ", " and "] {
    for (ending, refused) in endings {
      sentence = "{picked(picks).join(". ")}{gap}{ending}"
      granted = read(sentence, november, is_from_list: is_from_list).wishes.granted
      expect (sentence, granted.filter(permission => refused.has(permission))) == (sentence, [])
    }
  }
}

test "a no takes away only the earlier yeses that it may be about" {
  expect marks("News and appeals by email. No appeals") == "y... nnnn .... ...."
  expect marks("News by email. Nothing but events by post") == "nnnn nnnn nynn nnnn"
  expect marks("News by email or text. Text only") == "nnyn nn.n nn.n nn.n"
  expect marks("Nothing but newsletters by email") == "ynnn nnnn nnnn nnnn"
  expect marks("News by email and text only") == "ynyn .... .... ...."
  for ending in ["no appeals or calls", "no raffles", "nothing else", "nothing until the fair"] {
    expect read("Newsletters by email, {ending}", november)
      == Reading { ..read("Newsletters by email", november), unclear: [ending] }
  }
}
