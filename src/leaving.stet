// Coming off a film. Whatever someone has done stays, for the next person to have their part.
import calls
import server/backend { Tx }
import ./access
import ./state { Seat, State }

export mutation leave(edit db: State, edit tx: Tx, film_id: Text) {
  crew = access.writer(db, tx, film_id)
  if db.is_alone(film_id, tx.user_id) {
    fail calls.invalid("You're the only one left on this film, so delete it instead.")
  }

  vacate(edit db, crew.film_id, crew.user_id)
}

// Their invitations go too, or one to a second address would let them back in. So do all the film's
// requests, which were for this crew to decide.
pub fn vacate(edit db: State, film_id: Str, person_id: Str) {
  part = db.part_of(film_id, person_id) else panic("only someone on a film can come off it")
  db.seats.put((film_id, person_id), Seat { part, has_left: true })
  _ = db.requests.remove_range(:under(film_id))
  keys = db.invitations.all().under(film_id).keys()
  for done, key in keys {
    invariant every i in 0..done { db.invitations.row(keys[i])?.sender_id != person_id }
    invariant every other: (Text, Text) {
      db.invitations.row(other) is none
        or db.invitations.row(other) == (old db).invitations.row(other)
    }

    if db.invitations.get(key)?.sender_id == person_id { db.invitations.remove(key) }
  }
}

export mutation delete_film(edit db: State, edit tx: Tx, film_id: Text) {
  crew = access.writer(db, tx, film_id)
  if not db.is_alone(film_id, crew.user_id) {
    fail calls.forbidden("A film can't be deleted while anyone else is on it.")
  }

  remove_film(edit db, film_id)
}

fn remove_film(edit db: State, film_id: Str) {
  db.films.remove(film_id)
  _ = db.seats.remove_range(:under(film_id))
  _ = db.invitations.remove_range(:under(film_id))
  _ = db.requests.remove_range(:under(film_id))
  _ = db.scenes.remove_range(:under(film_id))
  _ = db.cuts.remove_range(:under(film_id))
  _ = db.marks.remove_range(:under(film_id))
  _ = db.cues.remove_range(:under(film_id))
  _ = db.history.remove_range(:under(film_id))
}
