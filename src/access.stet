// Who may see and do what. Queries and mutations get their rows from these functions, and don't
// test the user themselves.
import calls
import server/backend { Tx, User }
import server/private_rows { Private, Reader }
import ../share/parts { Part }
import ../share/plan { Plan }
import ./account
import ./invitations { Offer }
import ./requests { RequestId }
import ./state { Entry, Film, Invitation, Request, Scene, State }

// Someone who is on a film. Only this module can make one, so an export can't skip the check.
pub check Crew {
  pub readonly film_id: Text,
  pub readonly user_id: Text,
  pub readonly part: Part,
  reader: Reader,
}

// A stranger is told the same whether or not the film exists.
pub fn viewer(db: State, user: User, film_id: Str) -> Crew {
  claim succeeds == (db.part_of(film_id, user.id) is not none)
  claim if succeeds { result.reader.owner == film_id }

  part = db.part_of(film_id, user.id) else fail not_on_film()
  Crew { film_id, user_id: user.id, part, reader: private_rows.read_as(film_id) }
}

// The same inside a change, where the rules go by `tx`.
pub fn writer(db: State, tx: Tx, film_id: Str) -> Crew {
  claim succeeds == (db.part_of(film_id, tx.user_id) is not none)
  claim if succeeds { result.reader.owner == film_id }

  part = db.part_of(film_id, tx.user_id) else fail not_on_film()
  Crew { film_id, user_id: tx.user_id, part, reader: private_rows.read_as(film_id) }
}

pub fn not_on_film() -> calls.CallError {
  calls.not_found("You aren't on this film, or it has been deleted.")
}

pub fn writer_of(db: State, tx: Tx, film_id: Str, part: Part) -> Crew {
  claim succeeds == (db.part_of(film_id, tx.user_id) == part)

  crew = writer(db, tx, film_id)
  if crew.part != part {
    fail calls.forbidden("Only the {part.name} can change the {part.work}.")
  }

  crew
}

// Gives the newest film first.
pub fn films_of(db: State, user: User) -> List<Crew> {
  keys = db.seats.all_with_key(it => it.person, user.id).keys()
  keys.reversed().map(key => viewer(db, user, key.0))
}

pub fn film(db: State, crew: Crew) -> Film {
  db.films.get(crew.film_id) else panic("a film's seats are removed with it")
}

// Someone who is or was on a film, as its crew see them. Two can have one name, but not one
// address.
pub data Person { name: Text, address: Text }

// Whether this is that very account, which is or was on that film.
pub spec fn Person.is_account(self, db: State, film_id: Str, user_id: Str) -> Bool {
  db.seats.row((film_id, user_id)) is not none
    and @name == (db.names.row(user_id) else "")
    and @address == db.addresses.row(user_id)
}

pub fn person(db: State, crew: Crew, user_id: Str) -> Person {
  claim result.is_account(db, crew.film_id, user_id)

  if not db.seats.has((crew.film_id, user_id)) { panic("a seat lasts as long as its film") }
  address = db.addresses.get(user_id) else panic("whoever has a seat has their address noted")
  Person { name: account.name_of(db, user_id), address }
}

// ## Requests to take someone off

// Where one of the crew stands on a request. Only the third person can agree to it.
pub type Side = asker | subject | third

pub fn request_about(db: State, crew: Crew, person_id: Str) -> Request? {
  request = try db.requests.get((crew.film_id, person_id))
  if request.asker_id == person_id or db.part_of(crew.film_id, request.asker_id) is none {
    panic("a request is by another of the crew, and ends when they leave")
  }

  request
}

pub fn side_of(crew: Crew, person_id: Str, request: Request) -> Side {
  if crew.user_id == request.asker_id { return :asker }
  if crew.user_id == person_id { :subject } else { :third }
}

// Fails unless that very request is still waiting, and they're on that side of it.
pub fn check_side(db: State, crew: Crew, at: RequestId, side: Side) {
  request = request_about(db, crew, at.person_id) else fail request_ended()
  if request.id != at.id { fail request_ended() }
  if side_of(crew, at.person_id, request) == side { return }
  fail calls.forbidden(
    if side is :asker {
      "Only the person who asked can withdraw a request."
    } else {
      "Only the third person can answer a request, and not its asker or the one that it's about."
    }
  )
}

fn request_ended() -> calls.CallError {
  calls.invalid("That request has ended, so nothing was changed.")
}

// ## Scenes

pub fn scene(db: State, crew: Crew, id: Str) -> Scene {
  crew.open(db.scenes.get((crew.film_id, id))) else fail calls.not_found("There's no such scene.")
}

pub fn plan(db: State, crew: Crew, scene_id: Str) -> Plan {
  // The plan that's scored and shown is the one that's saved, at its own film's rate.
  spec saved_at = (crew.film_id, Text(scene_id))
  claim if succeeds and crew.reader.owner == crew.film_id {
    result.shots == db.saved_shots(saved_at)
      and result.marks == db.saved_marks(saved_at)
      and result.cue == db.saved_cue(saved_at)
      and result.rate == db.films.row(crew.film_id)?.rate
  }

  _ = scene(db, crew, scene_id)
  key = (crew.film_id, Text(scene_id))
  Plan {
    rate: film(db, crew).rate,
    shots: crew.open(db.cuts.get(key)) else [],
    marks: crew.open(db.marks.get(key)) else [],
    cue: crew.open(db.cues.get(key)),
  }
}

pub fn entry(crew: Crew, stored: Private<Entry>) -> Entry? { stored.read(crew.reader) }

fn Crew.open<T: Copy + Owned>(self, stored: Private<T>?) -> T? { (try stored).read(@reader) }

// ## Invitations

// The invitations that a film's crew have sent, by id.
pub fn invitations_from(db: State, crew: Crew) -> List<(Text, Invitation)> {
  db.invitations.all().under(crew.film_id).map(row => (row.key().1, row.value()))
}

pub fn offers_to(db: State, address: Str) -> List<Offer> {
  claim every offer in result {
    db.invitations.row((offer.film_id, offer.id))?.address == address
  }

  claim result.size == db.invitations.count_by(it => it.address, address)

  db.invitations.all_with_key(it => it.address, address).map(row => {
    ((film_id, id), invitation) = (row.key(), row.value())
    title = db.films.get(film_id)?.title else panic("a film's invitations are removed with it")
    sender = db.names.get(invitation.sender_id) else ""
    Offer { film_id, id, title, part: invitation.part, sender }
  })
}

pub fn own_invitation(db: State, tx: Tx, film_id: Str, id: Str) -> Invitation {
  address = state.address_of(tx.members, tx.user_id)
  if db.invitations.get((film_id, id)) is some(found) and found.address == address { return found }
  fail calls.not_found("That invitation has been withdrawn.")
}
