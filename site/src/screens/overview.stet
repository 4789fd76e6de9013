// The first screen: somewhere to take down a statement, and how things stand today.
import locale
import text_search
import widgets/combobox { Combobox }
import ../parts/matrix { Matrix }
import ../rules/person { Person, PersonId }
import ../rules/statement { Statement }
import ../rules/status
import ../store
import ../wording
import ./campaigns { Drafts }
import ./layout { Layout }
import ./statement_form { StatementForm }

view Overview() at "/" in Layout {
  <title>{store.book.charity}</title>
  <header>
    <hgroup>
      <h1>{store.book.charity}</h1>
      <p>"Who may be contacted, about what, by which channel and how often."</p>
    </hgroup>
  </header>
  if store.book.people.is_empty() {
    <div class="card empty">
      <h2>"The book is empty"</h2>
      <p>"Nobody is contacted until they’re in the book and have said yes."</p>
      <div class="row">
        <a class="button primary" href="/import">"Import a sign-up list"</a>
        <a class="button" href="/supporters">"Add supporters by hand"</a>
      </div>
    </div>
  } else {
    <div class="halves">
      <WhoSaidWhat/>
      <Reach/>
    </div>
    <div class="stack drafts"><h2>"Coming up"</h2><Drafts/></div>
  }
}

view WhoSaidWhat() {
  var search = ""
  var speaker: PersonId? = none
  live matches = store.book.people
    .filter(
      person => text_search.contains(
        "{person.details.name} {wording.contact_details(person.details)}",
        @search,
      )
    )
    .map(person => person.id)

  <section class="card stack">
    <label for="speaker"><h2>"Has someone been in touch?"</h2></label>
    <Combobox
      id="speaker"
      placeholder="Type their name to record what they said"
      mode={:auto_highlight}
      no_options="Nobody in the book matches that."
      text={@search}
      options={@matches[..min(7, @matches.size)]}
      on.input={@search = value}
      on.pick={(@speaker, @search) = (value, "")}
    >
      view row(id) {
        details = (store.book.people.get(id) else return).details
        <span>
          {details.name}<small class="below muted">{wording.contact_details(details)}</small>
        </span>
      }
    </Combobox>
    <ul class="quotes">
      for i, (id, name, said) in latest_statements(store.book.people) key i {
        <li>
          if said.words.is_empty() {
            <p>{wording.wishes(said).join(". ")}</p>
          } else {
            <q>{said.words}</q>
          }
          <small class="muted">
            <a href="/supporters/{id}">{name}</a>
            " · {said.source.label}, {locale.date(said.on)}"
          </small>
        </li>
      }
    </ul>
  </section>
  if @speaker is some(id) and store.book.people.get(id) is some(person) {
    <StatementForm key={id} person={person} on.close={@speaker = none}/>
  }
}

fn latest_statements(people: [Person]) -> List<(PersonId, Text, Statement)> {
  var found = List<(PersonId, Text, Statement)>()
  for person in people {
    for said in person.statements {
      if not said.is_struck_out { found.push((person.id, person.details.name, said)) }
    }
  }

  found.sort_by(((_, _, said)) => said.on)
  found[max(0, found.size - 3)..].reversed()
}

view Reach() {
  live counts = status.reach(store.book, store.today)
  live total = store.book.people.size

  <section class="card stack">
    <hgroup>
      <h2>"Who you can contact today"</h2>
      <p>
        "Out of {@total.with_noun("supporter", "supporters")}, after refusals, pauses and rests."
      </p>
    </hgroup>
    <Matrix label="People who can be contacted today">
      view cell(permission) {
        count = @counts.get(permission) else 0
        <div class="tile reach" class.nobody={count == 0}>
          <span class="level" style.height="{100 * count / max(@total, 1)}%"></span>
          <b>{count.with_commas()}</b>
        </div>
      }
    </Matrix>
  </section>
}
