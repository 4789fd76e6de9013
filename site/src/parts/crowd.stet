// A picture of a list, with a token for each person, sorted by what happens to them.
import unicode
import ../rules/campaign { Entry }
import ../rules/letters { Letter }
import ../rules/permission { Channel }
import ../rules/tally { Cause }
import ./marks { ChannelIcon }

// A longer row is cut short, and the tables below the picture have the rest.
const most_tokens = 40

pub view Crowd(entries: List<Entry>, channels: List<Channel>) {
  live sums = tally.tally(entries)

  <div class="crowd">
    <section class="card included">
      <h2><b>{@sums.included.with_commas()}</b>" included"</h2>
      for channel in channels key channel {
        <div class="heap by-{channel.name}">
          reached = tally.reached_by(entries, channel)
          <h3>
            <ChannelIcon channel={channel}/>
            "{channel.label}: {reached.size.with_commas()}"
            if channel == :post and @sums.letters > 0 {
              ", in {@sums.letters.with_noun("letter", "letters")}"
            }
          </h3>
          if channel == :post {
            <Households entries={reached}/>
          } else {
            <Tokens entries={reached}/>
          }
        </div>
      }
    </section>
    <section class="card left-out">
      <h2><b>{@sums.left_out.with_commas()}</b>" left out"</h2>
      <div class="causes">
        for cause in Cause.all {
          left_out = tally.left_out_for(entries, cause)
          if left_out.is_empty() { continue }
          <div class="heap">
            <h3>"{cause.label}: {left_out.size.with_commas()}"</h3>
            <Tokens entries={left_out}/>
          </div>
        }
      </div>
    </section>
  </div>
}

view Tokens(entries: List<Entry>) {
  <div class="tokens">
    for entry in entries[..min(entries.size, most_tokens)] { <Token entry={entry}/> }
    <More count={entries.size - most_tokens}/>
  </div>
}

// The people who share a letter are boxed together.
view Households(entries: List<Entry>) {
  live all = letters.combine(entries).values()
  live shown: List<Letter> = @all[..min(@all.size, most_tokens / 2)]

  <div class="tokens">
    for i, letter in @shown key i {
      <div class="letter">
        for entry in letter.named { <Token entry={entry}/> }
      </div>
    }
    <More count={entries.size - @shown.sum(letter => letter.named.size)}/>
  </div>
}

view Token(entry: Entry) {
  <a href="/supporters/{entry.person}" title={entry.name} aria-label={entry.name}>
    {initials(entry.name)}
  </a>
}

view More(count: Int) {
  if count > 0 { <span>"and {count.with_commas()} more"</span> }
}

fn initials(name: Str) -> Text {
  firsts = name.words()
    .list()
    .filter_map(word => unicode.graphemes(word).list().first().map(letter => Text(letter)))
  match firsts {
    [first, .., last] => first + last
    else => firsts.join("")
  }
}
