// Recording what a supporter said. Their words fill in the form, and the officer has the last say.
import time { Date }
import widgets/toasts
import ../parts/form_dialog { FormDialog }
import ../parts/matrix { Matrix }
import ../rules/permission { Permission }
import ../rules/person { Person }
import ../rules/plain_words
import ../rules/standing { Standing }
import ../rules/statement { Envelope, Pace, Source, Statement, Wishes }
import ../store
import ../wording

// What the officer has set by hand, which further typing doesn't disturb. In each part, the outer
// none means that the words decide, and the inner none that the officer has cleared it.
data Corrections {
  answers: Map<Permission, Bool?> = Map(),
  quiet_until: Date?? = none,
  pace: Pace?? = none,
  envelope: Envelope?? = none,
}

fn Corrections.applied_to(self, take wishes: Wishes) -> Wishes {
  for permission, answer in @answers { wishes.answer(permission, answer) }
  if @quiet_until is some(day) { wishes.quiet_until = day }
  if @pace is some(pace) { wishes.pace = pace }
  if @envelope is some(envelope) { wishes.envelope = envelope }
  wishes
}

pub view StatementForm(person: Person, on.close) {
  var words = ""
  var said_on: Date? = store.today
  var source = Source.phone_call
  var corrections = Corrections {}
  var ends_pause = false
  var has_tried = false

  live day = @said_on else store.today
  live reading = plain_words.read(@words, @day)
  live wishes = @corrections.applied_to(@reading.wishes)
  live statement = Statement {
    on: @day,
    source: @source,
    words: @words.trim(),
    wishes: if @ends_pause { Wishes { ..@wishes, quiet_until: @day } } else { @wishes },
  }

  live problem: Text? = if @said_on is none {
    "Give the date on which they said it."
  } else if @day > store.today {
    wording.problem(:dated_in_future)
  } else if not @ends_pause and @wishes.quiet_until is some(until) and until <= @day {
    "A pause has to end after the day on which they asked for it."
  } else if @statement.wishes == Wishes {} {
    "There’s nothing to record yet. Type what they said, or click a square."
  } else {
    none
  }

  fn save() {
    @has_tried = true
    if @problem is not none { return }
    store.change(book => book.record(person.id, @statement, store.today))
    toasts.show("Statement recorded.", kind: :success)
    on.close()
  }

  <FormDialog
    title="What did {person.details.name} say?"
    accept="Record it"
    problem={if @has_tried { @problem } else { none }}
    is_wide={true}
    on.submit={save()}
    on.close={on.close()}
  >
    <label>
      "In their words"
      <textarea
        class="words"
        autofocus
        placeholder="Newsletters by email, no appeals, nothing until spring"
        value={edit @words}
      ></textarea>
    </label>
    if @reading.unclear.is_empty() {
      <p class="hint muted">"The squares fill in as you type. Click one to change it."</p>
    } else {
      <p class="hint unclear warning">
        "Not understood: {@reading.unclear.map(clause => "“{clause}”").join(", ")}. Reword it, or set it below."
      </p>
    }
    <div class="fields">
      <label>"Said on" <input type="date" value={edit @said_on}/></label>
      <label>
        "Source"
        <select value={edit @source}>
          for source in Source.all {
            if source != :mailers_report { <option value={source.name}>{source.label}</option> }
          }
        </select>
      </label>
    </div>
    <Matrix label="Answers">
      view cell(permission) {
        <AnswerButton
          permission={permission}
          answer={@wishes.answer_to(permission)}
          held={standing.standing(person.statements, permission)}
          on.answer={@corrections.answers[permission] = value}
        />
      }
    </Matrix>
    <OtherWishes wishes={@wishes} ends_pause={@ends_pause} corrections={edit @corrections}/>
    if standing.quiet_until(person.statements) is some(until) and until > store.today {
      <label><input type="checkbox" checked={edit @ends_pause}/>"End their current pause"</label>
    }
    <Effect statement={@statement} earlier={person.statements}/>
  </FormDialog>
}

// Each click moves on from unchanged to yes, then to no, and then back.
view AnswerButton(permission: Permission, answer: Bool?, held: Standing, on.answer: Bool?) {
  live (text, next) = match answer {
    none => (
      match held {
        :granted(_) => "Stays yes"
        :refused(_) => "Stays no"
        :unasked => "Not asked"
      },
      some(true),
    )
    some(true) => ("Yes", some(false))
    some(false) => ("No", none)
  }

  <button
    type="button"
    class="plain tile"
    class.yes={answer == true}
    class.no={answer == false}
    class.unasked={answer is none}
    aria-label="{permission.topic.label} by {permission.channel.name}: {@text}"
    on.click={on.answer(@next)}
  >
    if answer is none { <small>{@text}</small> } else { <b>{@text}</b> }
  </button>
}

view OtherWishes(wishes: Wishes, ends_pause: Bool, edit corrections: Corrections) {
  <div class="fields">
    <label>
      "Nothing until"
      <input
        type="date"
        disabled={ends_pause}
        value={wishes.quiet_until}
        on.input={@corrections.quiet_until = some(value)}
      />
    </label>
    <label>
      "How often"
      <select value={wishes.pace} on.change={@corrections.pace = some(value)}>
        <option value="">"No change"</option>
        for pace in Pace.all { <option value={pace.name}>{pace.label}</option> }
      </select>
    </label>
    <label>
      "Household letters"
      <select value={wishes.envelope} on.change={@corrections.envelope = some(value)}>
        <option value="">"No change"</option>
        for envelope in Envelope.all { <option value={envelope.name}>{envelope.label}</option> }
      </select>
    </label>
  </div>
}

// Says what will be recorded, and warns of any part that won't take effect.
view Effect(statement: Statement, earlier: List<Statement>) {
  live lines = wording.wishes(statement)
  live outranked = outranked_parts(statement, earlier + [statement])

  if not @lines.is_empty() { <p class="effect" role="status">"{@lines.join(". ")}."</p> }
  if not @outranked.is_empty() {
    <p class="alert warning">
      "This won’t change {@outranked.join("; ")}. A newer statement stands, or a more cautious one from the same day."
    </p>
  }
}

fn outranked_parts(said: Statement, all: [Statement]) -> List<Text> {
  var parts = List<Text>()
  overruled = standing.overruled(said, all)
  if not overruled.is_empty() { parts.push(wording.permissions(overruled)) }
  if said.wishes.quiet_until is some(day) and standing.quiet_until(all) != day {
    parts.push("their pause")
  }

  if said.wishes.pace is some(pace) and standing.pace(all) != pace { parts.push("how often") }
  if said.wishes.envelope is some(envelope) and standing.envelope(all) != envelope {
    parts.push("household letters")
  }

  parts
}
