// Filling a film's parts. An invitation goes to an address, which needn't have an account yet, and
// nobody is told whether it has.
import calls
import email { Email }
import server/backend { Tx, User }
import ../share/parts { Part }
import ./access
import ./addresses
import ./films
import ./state { database, Invitation, max_invitations, Seat, State }

// All that someone may know of a film before they've accepted.
pub data Offer { film_id: Text, key id: Text, title: Text, part: Part, sender: Text }

export query mine(user: User) -> List<Offer> {
  access.offers_to(database.state(), state.address_of(database.members(), user.id))
}

export mutation send(edit db: State, edit tx: Tx, film_id: Text, part: Part, to: Email) {
  crew = access.writer(db, tx, film_id)
  match films.filling_of(db, crew, part) {
    :held(holder) => fail calls.invalid("{holder.person.name} is already the {part.name}.")
    :invited(other) =>
      fail calls.invalid("{other.address} has already been invited as {part.name}.")
    :open => {}
  }

  address = "{to}".lower_ascii()
  if address == state.address_of(tx.members, tx.user_id) {
    fail calls.invalid("You're the {crew.part.name}, and nobody can have two parts.", field: "to")
  }

  waiting = db.invitations.count_by(it => it.sender_and_address, (tx.user_id, address))
  if waiting >= max_invitations {
    fail calls.invalid("They have yet to answer {waiting} of your invitations.", field: "to")
  }

  db.invitations.insert((film_id, tx.new_id()), Invitation { part, address, sender_id: tx.user_id })
}

export mutation withdraw(edit db: State, edit tx: Tx, film_id: Text, id: Text) {
  crew = access.writer(db, tx, film_id)
  if not db.invitations.has((crew.film_id, id)) {
    fail calls.invalid("That invitation has already been answered or withdrawn.")
  }

  db.invitations.remove((crew.film_id, id))
}

export mutation accept(edit db: State, edit tx: Tx, film_id: Text, id: Text) {
  invitation = access.own_invitation(db, tx, film_id, id)
  if db.seats.get((film_id, tx.user_id)) is some(seat) and seat.part != invitation.part {
    fail calls.forbidden("You've been this film's {seat.part.name}, and nobody can have two parts.")
  }

  db.invitations.remove((film_id, id))
  db.seats.put((film_id, tx.user_id), Seat { part: invitation.part })
  addresses.note(edit db, tx.members, tx.user_id)
}

export mutation decline(edit db: State, edit tx: Tx, film_id: Text, id: Text) {
  _ = access.own_invitation(db, tx, film_id, id)
  db.invitations.remove((film_id, id))
}
