// What a change to the book has to leave as it was. Each of these compares before with after.
import ./campaign { Mailing }
import ./notices { Notice }
import ./person { Person }
import ./statement { Statement }

pub spec fn keeps_mailings(was: [Mailing], now: [Mailing]) -> Bool {
  now.size >= was.size and every at, mailing in was { identical(now[at], mailing) }
}

// Nobody is removed, and nothing that they said is lost or reworded, though it may be struck out.
pub spec fn keeps_statements(was: [Person], now: [Person]) -> Bool {
  now.size >= was.size and every id, person in was {
    now[id].statements.size >= person.statements.size and every at, said in person.statements {
      identical(said, Statement { ..now[id].statements[at], is_struck_out: said.is_struck_out })
    }
  }
}

// Nothing that they said is struck out or reinstated either.
pub spec fn keeps_strike_outs(was: [Person], now: [Person]) -> Bool {
  now.size >= was.size and every id, person in was {
    now[id].statements.size >= person.statements.size and every at, said in person.statements {
      now[id].statements[at].is_struck_out == said.is_struck_out
    }
  }
}

// No record is closed or reopened.
pub spec fn keeps_closures(was: [Person], now: [Person]) -> Bool {
  now.size >= was.size and every id, person in was { now[id].closure == person.closure }
}

// No opt-out or bounce is forgotten or altered, though it may be cleared.
pub spec fn keeps_notices(was: [Notice], now: [Notice]) -> Bool {
  now.size >= was.size and every at, notice in was {
    identical(notice, Notice { ..now[at], is_cleared: notice.is_cleared })
  }
}

// Nor is one cleared, or brought back.
pub spec fn keeps_clearances(was: [Notice], now: [Notice]) -> Bool {
  now.size >= was.size and every at, notice in was { now[at].is_cleared == notice.is_cleared }
}
