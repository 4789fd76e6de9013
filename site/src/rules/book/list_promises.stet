// What holds of any list that a book gives: first of opt-outs, then of who shares a letter, and
// then of the lines on letters.
part of book

// Nothing goes to an address that has opted out, unless its owner has said yes on a later day, or
// the officer has struck the opt-out from their history.
pub proof fn no_older_yes_overrides_an_opt_out(book: Book, campaign: Campaign, day: Date) {
  require honours_opt_outs(book.people, book.notices)

  claim every entry in book.list_for(campaign, day) {
    every notice in book.notices {
      if entry.outcome is :included(delivery)
          and is_remembered(notice)
          and inbox.key_of(delivery.channel, delivery.to) == notice.inbox.key {
        any said in book.people[entry.person].statements {
          (said.grants(campaign.by(delivery.channel)) and said.on > notice.on)
            or said == Statement { ..statement_of(notice), is_struck_out: true }
        }
      }
    }
  }

  prove every person in book.people {
    every notice in book.notices {
      if is_remembered(notice) and has_inbox(person.details, notice.inbox.key) {
        person.statements.has(statement_of(notice))
          or person.statements.has(Statement { ..statement_of(notice), is_struck_out: true })
      }
    }
  }
}

// This follows a letter all the way back to what the people on it said.
pub proof fn letters_name_only_those_who_agreed(book: Book, campaign: Campaign, day: Date) {
  claim every _, letter in letters.combine(book.list_for(campaign, day)) {
    every entry in letter.named {
      person = book.people[entry.person]
      person.closure is none
        and has_agreed(person.statements, Permission { topic: campaign.topic, channel: :post })
    }
  }
}

// There's one letter for each key, and the key is the household in the book. So housemates share a
// letter, unless one wants their own, and nobody is named on another household's.
pub proof fn letters_follow_households(book: Book, campaign: Campaign, day: Date) {
  claim every key, letter in letters.combine(book.list_for(campaign, day)) {
    every entry in letter.named {
      person = book.people[entry.person]
      person.details.address?.key == key.address
        and (key.owner is none) == (standing.envelope(person.statements) == :shared)
    }
  }
}

// A line may name anyone at its address, so each of them has agreed to the letter that carries it,
// and isn't closed, paused or resting. Nobody's own letter has a line.
pub proof fn lines_name_only_those_who_agreed(book: Book, campaign: Campaign, day: Date) {
  claim every key, letter in letters.combine(book.list_for(campaign, day)) {
    if letter.line() is some(line) {
      key.owner is none and book.lines.get(key.address) == line and every person in book.people {
        if person.details.address?.key == key.address {
          last_contact = recipients.last_contacts(book.sent).get(person.id)
          person.closure is none
            and has_agreed(person.statements, Permission { topic: campaign.topic, channel: :post })
            and not decision.is_paused(person, day)
            and decision.has_rested(person, Timing { day, last_contact, rest_days: book.rest_days })
        }
      }
    }
  }
}

// A line is left off a household's letter for no other reason.
pub proof fn letters_carry_their_lines(book: Book, campaign: Campaign, day: Date) {
  spec contacts = recipients.last_contacts(book.sent)
  claim every key, letter in letters.combine(book.list_for(campaign, day)) {
    if key.owner is none
        and not recipients.has_bar(
          key.address, book.people, campaign, day, contacts, book.rest_days,
        ) {
      letter.line() == book.lines.get(key.address)
    }
  }
}

// Whatever the lines are, each person has the same name and outcome, and the same letters go out.
pub proof fn lines_change_no_list(book: Book, lines: Lines, campaign: Campaign, day: Date) {
  spec one = book.list_for(campaign, day)
  spec other = Book { ..book, lines }.list_for(campaign, day)
  claim every entry in one {
    any same in other { same == Entry { ..entry, addressed_as: same.addressed_as } }
  }

  claim every key: EnvelopeKey {
    letters.combine(one).has(key) == letters.combine(other).has(key)
  }
}
