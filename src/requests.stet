// Taking someone off a film, which takes both of the other two. One of them asks, and the request
// waits for the other.
import calls
import server/backend { Tx }
import ./access
import ./leaving
import ./state { Request, State }

pub data RequestId { film_id: Text, person_id: Text, id: Text }

pub fn RequestId.key(self) -> (Text, Text) { (@film_id, @person_id) }

// If the other of the two has already asked, this agrees with them.
export mutation ask(edit db: State, edit tx: Tx, film_id: Text, person_id: Text) {
  crew = access.writer(db, tx, film_id)
  if person_id == crew.user_id { fail calls.invalid("To come off a film yourself, leave it.") }
  if db.part_of(film_id, person_id) is none { fail calls.invalid("They've already left.") }
  if not db.is_full(film_id) {
    fail calls.invalid(
      "Both of the others have to agree to take someone off, and only two people are on this film."
    )
  }

  match access.request_about(db, crew, person_id) {
    none =>
      db.requests.insert((film_id, person_id), Request { id: tx.new_id(), asker_id: crew.user_id })
    some(request) => if access.side_of(crew, person_id, request) is :third {
      leaving.vacate(edit db, film_id, person_id)
    }
  }
}

export mutation agree(edit db: State, edit tx: Tx, at: RequestId) {
  access.check_side(db, access.writer(db, tx, at.film_id), at, :third)
  leaving.vacate(edit db, at.film_id, at.person_id)
}

export mutation decline(edit db: State, edit tx: Tx, at: RequestId) {
  access.check_side(db, access.writer(db, tx, at.film_id), at, :third)
  db.requests.remove(at.key())
}

export mutation withdraw(edit db: State, edit tx: Tx, at: RequestId) {
  access.check_side(db, access.writer(db, tx, at.film_id), at, :asker)
  db.requests.remove(at.key())
}
