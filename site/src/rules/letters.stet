// Combining a list's letters, so that a household gets one envelope.
import ./campaign { Entry }
import ./household_lines { Line }
import ./person { PersonId }

// The people who have the same key go in one envelope. `owner` is someone who wants their own.
pub data EnvelopeKey { address: Text, owner: PersonId? }

pub data Letter { address: Text, named: List<Entry> }

pub fn envelope_key(entry: Entry) -> EnvelopeKey? {
  // Everyone who's included by post has a key, and only a wish for their own letter sets it apart
  // from a housemate's.
  claim (result is not none) == (entry.outcome is :included(delivery) and delivery.channel == :post)
  claim if result is some(key) and entry.outcome is :included(delivery) {
    key.address == delivery.household_key()
      and (key.owner is none) == (delivery.envelope == :shared)
  }

  :included(delivery) = entry.outcome else return none
  if delivery.channel != :post { return none }
  owner = if delivery.envelope == :separate { some(entry.person) } else { none }
  EnvelopeKey { address: delivery.household_key(), owner }
}

pub fn combine(entries: [Entry]) -> Map<EnvelopeKey, Letter> {
  // Everyone who's included by post is named once, on the letter for their address.
  claim every entry in entries {
    if envelope_key(entry) is some(key) { result.has(key) }
  }

  claim every key, letter in result {
    letter.named == entries.filter(entry => envelope_key(entry) == key)
  }

  claim every key, letter in result {
    letter.named.first()?.outcome is some(:included(delivery))
      and delivery.to == letter.address
      and delivery.household_key() == key.address
  }

  // A letter never names someone who was left out, or who's being reached in another way. Nor does
  // it put a second name beside that of someone who wants their own.
  claim every _, letter in result {
    every entry in letter.named {
      entries.has(entry)
        and entry.outcome is :included(delivery)
        and delivery.channel == :post
        and (delivery.envelope == :shared
          or letter.named.all(other => other.person == entry.person))
    }
  }

  var letters = Map<EnvelopeKey, Letter>()
  for at, entry in entries {
    invariant every done in entries[..at] {
      if envelope_key(done) is some(key) { letters.has(key) }
    }

    invariant every key, letter in letters {
      letter.named == entries[..at].filter(done => envelope_key(done) == key)
    }

    :included(delivery) = entry.outcome else continue
    key = envelope_key(entry) else continue
    letters.get_or_insert(key, Letter { address: delivery.to, named: [] }).named.push(entry)
  }

  letters
}

pub fn Letter.line(self) -> Line? { @named.first()?.addressed_as }

// What's written on the envelope: the household's line, or else the names. Each is in full, since a
// shared surname can't be picked out reliably.
pub fn Letter.addressee(self) -> Text {
  if @line() is some(line) { return line }
  names = @named.map(entry => entry.name)
  if names.size <= 2 { return names.join(" & ") }
  "{names[..names.size - 1].join(", ")} & {names[names.size - 1]}"
}
