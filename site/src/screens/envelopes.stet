// A list's letters, drawn as they will be addressed.
import icons { Icon }
import ../rules/campaign { Entry }
import ../rules/household_lines { Lines }
import ../rules/households
import ../rules/letters { EnvelopeKey, Letter }
import ../rules/person { Person }
import ../rules/tally

// Each envelope notes who else among `neighbours` lives there, and why they aren't named. It also
// says if its household has one of `lines` that it doesn't carry.
pub view Envelopes(entries: List<Entry>, neighbours: List<Person>, lines: Lines) {
  live combined = letters.combine(entries)
  live homes = Map.of(households.households(neighbours), home => (home.address.key, home.members))
  live entry_of = Map.of(entries, entry => (entry.person, entry))

  if @combined.is_empty() { <p class="empty">"Nothing is going by post."</p> }
  <ul class="cards">
    for key, letter in @combined {
      <li>
        <Envelope letter={letter}/>
        if key.owner is none and letter.line() is none and lines.get(key.address) is some(line) {
          <p class="unnamed">"“{line}” is left off, as not everyone there could be sent this."</p>
        }
        for other in @homes.get(key.address) else [] {
          if letter.named.any(entry => entry.person == other.id) { continue }
          <p class="unnamed">"Not {other.details.name}: {why_unnamed(@entry_of.get(other.id))}"</p>
        }
      </li>
    }
  </ul>
}

view Envelope(letter: Letter) {
  <div class="envelope">
    <span class="stamp"><Icon name={icons.bird}/></span>
    <address>
      <b>{letter.addressee()}</b>
      for i, line in letter.address.split_text(", ").list() key i { <span>{line}</span> }
    </address>
  </div>
}

fn why_unnamed(entry: Entry?) -> Text {
  match entry?.outcome {
    none => "outside this campaign’s groups"
    some(:excluded(reason)) => tally.cause_of(reason).label.lower_ascii()
    some(:included(delivery)) if delivery.channel == :post => "gets a separate letter"
    some(:included(delivery)) => "gets it by {delivery.channel.name}"
  }
}
