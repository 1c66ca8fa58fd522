// Taking someone off a film, which takes both of the other two. One of them asks, and the request
// waits for the other.
import calls
import server/backend { Tx }
import ./access
import ./leaving
import ./state { Request, State }

pub data RequestId { film_id: Text, person_id: Text, id: Text }

pub fn RequestId.key(self) -> (Text, Text) { (@film_id, @person_id) }

spec fn are_two_of_crew(db: State, film_id: Str, one: Str, other: Str) -> Bool {
  one != other and db.part_of(film_id, one) is not none and db.part_of(film_id, other) is not none
}

// Whether that very request is waiting for this person's answer.
spec fn waits_for(db: State, at: RequestId, user_id: Str) -> Bool {
  request = db.requests.row(at.key()) else return false
  request.id == at.id
    and are_two_of_crew(db, at.film_id, user_id, request.asker_id)
    and user_id != at.person_id
}

// If the other of the two has already asked, this agrees with them.
export mutation ask(edit db: State, edit tx: Tx, film_id: Text, person_id: Text) {
  spec caller_id = old tx.user_id
  spec earlier = (old db).requests.row((film_id, person_id))
  claim succeeds
    == (are_two_of_crew(old db, film_id, caller_id, person_id) and (old db).is_full(film_id))
  claim if succeeds {
    match earlier {
      none => db.requests.row((film_id, person_id))?.asker_id == caller_id
      some(request) if request.asker_id == caller_id => identical(db, old db)
      some(_) => db.part_of(film_id, person_id) is none
    }
  }

  crew = access.writer(db, tx, film_id)
  if person_id == crew.user_id { fail calls.invalid("To come off a film yourself, leave it.") }
  if db.part_of(film_id, person_id) is none { fail calls.invalid("They've already left.") }
  if not db.is_full(film_id) {
    fail calls.invalid(
      "Both of the others have to agree to take someone off, and only two people are on this film."
    )
  }

  match access.request_about(db, crew, person_id) {
    none =>
      db.requests.insert((film_id, person_id), Request { id: tx.new_id(), asker_id: crew.user_id })
    some(request) => if access.side_of(crew, person_id, request) is :third {
      leaving.vacate(edit db, film_id, person_id)
    }
  }
}

export mutation agree(edit db: State, edit tx: Tx, at: RequestId) {
  claim succeeds == waits_for(old db, at, old tx.user_id)
  claim if succeeds { db.part_of(at.film_id, at.person_id) is none }

  access.check_side(db, access.writer(db, tx, at.film_id), at, :third)
  leaving.vacate(edit db, at.film_id, at.person_id)
}

export mutation decline(edit db: State, edit tx: Tx, at: RequestId) {
  claim succeeds == waits_for(old db, at, old tx.user_id)
  claim if succeeds { ends_just(old db, db, at) }

  access.check_side(db, access.writer(db, tx, at.film_id), at, :third)
  db.requests.remove(at.key())
}

export mutation withdraw(edit db: State, edit tx: Tx, at: RequestId) {
  claim succeeds
    == ((old db).requests.row(at.key()) == Request { id: at.id, asker_id: old tx.user_id }
      and (old db).part_of(at.film_id, old tx.user_id) is not none)
  claim if succeeds { ends_just(old db, db, at) }

  access.check_side(db, access.writer(db, tx, at.film_id), at, :asker)
  db.requests.remove(at.key())
}

// Whether that request has gone, with no change to any other or to any crew.
spec fn ends_just(before: State, after: State, at: RequestId) -> Bool {
  after.requests.row(at.key()) is none
    and after.requests.differs_only_at(before.requests, at.key())
    and identical(after.seats, before.seats)
}
