// Reads a sentence such as "newsletters by email, no appeals, nothing until spring". clauses.stet
// cuts it up, meanings.stet reads each clause, and this file settles what they add up to.
import time { Date }
import ./answers { Answer }
import ./clauses { clauses_in }
import ./dates { DateOrder }
import ./meanings { meaning_of, possible_refusal }
import ./permission { Permission }
import ./statement { Wishes }

// `doubtful` has the clauses whose yes was left out of `wishes`, for following a no. It `says_yes`
// if any other yes was read, even one that a no has beaten.
pub data Reading {
  wishes: Wishes = Wishes {},
  unclear: List<Text> = [],
  doubtful: List<Text> = [],
  says_yes: Bool = false,
}

// `on` is the day that it was said, from which "until spring" is counted. Of two limits of one
// kind, the more cautious stands, as it does between two statements from one day.
pub fn read(
  sentence: Str,
  on: Date,
  order: DateOrder = :day_first,
  is_from_list: Bool = false,
) -> Reading {
  var reading = Reading {}, wishes = Wishes {}, answers = List<Answer>()
  for clause in clauses_in(sentence) {
    meaning = meaning_of(clause, on, order, is_from_list)
    if meaning is :doubtful(_) | :unclear { withdraw_yeses(edit answers, possible_refusal(clause)) }
    match meaning {
      :empty => {}
      :pause(until) => if until >= (wishes.quiet_until else until) { wishes.quiet_until = until }
      :pace(pace) => if pace.days >= (wishes.pace else pace).days { wishes.pace = pace }
      :envelope(envelope) => if wishes.envelope != :separate { wishes.envelope = envelope }
      :answers(found) => add_answers(edit answers, found)
      :doubtful(refusals) => {
        reading.doubtful.push(clause.phrasing.written)
        add_answers(edit answers, refusals)
      }
      :unclear => reading.unclear.push(clause.phrasing.written)
    }
  }

  // Each yes that's left came after any no to it. It only stands if it's exact and the no is
  // sweeping, as in "nothing but newsletters by email".
  for answer in answers.sorted_by(answer => (answer.is_exact, not answer.is_yes)) {
    for permission in answer.permissions { wishes.answer(permission, answer.is_yes) }
  }

  Reading { ..reading, wishes, says_yes: answers.any(answer => answer.is_yes) }
}

// A no beats any yes that comes before it.
fn add_answers(edit answers: List<Answer>, found: [Answer]) {
  for answer in found {
    if not answer.is_yes { withdraw_yeses(edit answers, answer.permissions) }
    answers.push(answer)
  }
}

fn withdraw_yeses(edit answers: List<Answer>, refused: [Permission]) {
  for edit earlier in answers {
    if earlier.is_yes {
      earlier.permissions.retain(permission => not refused.has(permission))
    }
  }
}
