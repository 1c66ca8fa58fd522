// Who may see and do what. Queries and mutations get their rows from these functions, and don't
// test the user themselves.
import calls
import server/backend { Tx, User }
import ../share/parts { Part }
import ./invitations { Offer }
import ./state { Film, Invitation, State }

// Someone who is on a film. Only this module can make one, so an export can't skip the check.
pub check Crew { pub readonly film_id: Text, pub readonly user_id: Text, pub readonly part: Part }

// A stranger is told the same whether or not the film exists.
fn crew_member(db: State, user_id: Str, film_id: Str) -> Crew {
  part = db.part_of(film_id, user_id)
    else fail calls.not_found("You aren't on this film, or it has been deleted.")
  Crew { film_id, user_id, part }
}

pub fn viewer(db: State, user: User, film_id: Str) -> Crew { crew_member(db, user.id, film_id) }

pub fn writer(db: State, tx: Tx, film_id: Str) -> Crew { crew_member(db, tx.user_id, film_id) }

// Gives the newest film first.
pub fn films_of(db: State, user: User) -> List<Crew> {
  keys = db.seats.all_with_key(it => it.person, user.id).keys()
  keys.reversed().map(key => viewer(db, user, key.0))
}

pub fn film(db: State, crew: Crew) -> Film {
  db.films.get(crew.film_id) else panic("a film's seats are removed with it")
}

pub fn may_dismiss(db: State, crew: Crew, person_id: Str) -> Bool {
  film(db, crew).starter_id == crew.user_id and person_id != crew.user_id
}

// ## Invitations

// The invitations that a film's crew have sent, by id.
pub fn invitations_from(db: State, crew: Crew) -> List<(Text, Invitation)> {
  db.invitations.all().under(crew.film_id).map(row => (row.key().1, row.value()))
}

pub fn offers_to(db: State, address: Str) -> List<Offer> {
  db.invitations.all_with_key(it => it.address, address).map(row => {
    ((film_id, id), invitation) = (row.key(), row.value())
    title = db.films.get(film_id)?.title else panic("a film's invitations are removed with it")
    sender = db.names.get(invitation.sender_id) else ""
    Offer { film_id, id, title, part: invitation.part, sender }
  })
}

pub fn own_invitation(db: State, tx: Tx, film_id: Str, id: Str) -> Invitation {
  address = state.address_of(tx.members, tx.user_id)
  if db.invitations.get((film_id, id)) is some(found) and found.address == address { return found }
  fail calls.not_found("That invitation has been withdrawn.")
}
