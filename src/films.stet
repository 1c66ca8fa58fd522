// Starting a film, and finding your own.
import server/backend { Tx, User }
import ../share/frames { FrameRate }
import ../share/parts { Part }
import ../share/words { Title }
import ./access
import ./access { Crew, Person, Side }
import ./addresses
import ./state { Film, Seat, State }

// A request to take someone off the film.
pub data ShownRequest { id: Text, asker: Person, my_side: Side }

pub data Holder { id: Text, person: Person, request: ShownRequest? }
pub data Invited { id: Text, address: Text }
pub type Filling = held(Holder) | invited(Invited) | open
pub data CrewPart { part: Part, filling: Filling }

// A film as one of its crew sees it.
pub data ShownFilm {
  key id: Text,
  title: Title,
  rate: FrameRate,
  my_part: Part,
  crew: List<CrewPart>,
}

// Whether it shows who has that part, and the request about them exactly if there is one.
spec fn Holder.is_as_saved(self, db: State, film_id: Str, part: Part) -> Bool {
  is_request_true = match (@request, db.requests.row((film_id, @id))) {
    (none, none) => true
    (some(sent), some(saved)) =>
      sent.id == saved.id and sent.asker.is_account(db, film_id, saved.asker_id)
    else => false
  }

  db.part_of(film_id, @id) == part and @person.is_account(db, film_id, @id) and is_request_true
}

fn shown(db: State, crew: Crew) -> ShownFilm {
  film = access.film(db, crew)
  ShownFilm {
    id: crew.film_id,
    title: film.title,
    rate: film.rate,
    my_part: crew.part,
    crew: Part.all.map(part => CrewPart { part, filling: filling_of(db, crew, part) }),
  }
}

pub fn filling_of(db: State, crew: Crew, part: Part) -> Filling {
  if db.holder_of(crew.film_id, part) is some(id) {
    request = shown_request(db, crew, id)
    return :held(Holder { id, person: access.person(db, crew, id), request })
  }

  (id, invitation) =
    access.invitations_from(db, crew).first_where(it => it.1.part == part) else return :open
  :invited(Invited { id, address: invitation.address })
}

fn shown_request(db: State, crew: Crew, person_id: Str) -> ShownRequest? {
  request = try access.request_about(db, crew, person_id)
  ShownRequest {
    id: request.id,
    asker: access.person(db, crew, request.asker_id),
    my_side: access.side_of(crew, person_id, request),
  }
}

export query mine(user: User, db: State) -> List<ShownFilm> {
  claim if succeeds {
    every film in result { db.part_of(film.id, user.id) == film.my_part }
  }

  claim if succeeds { result.size == db.seats.count_by(it => it.person, user.id) }

  access.films_of(db, user).map(crew => shown(db, crew))
}

export query one(user: User, db: State, film_id: Text) -> ShownFilm {
  claim if succeeds {
    every entry in result.crew {
      if entry.filling is :held(holder) { holder.is_as_saved(db, film_id, entry.part) }
    }
  }

  shown(db, access.viewer(db, user, film_id))
}

export mutation start(
  edit db: State,
  edit tx: Tx,
  title: Title,
  rate: FrameRate,
  part: Part,
) -> Text {
  id = tx.new_id()
  db.films.insert(id, Film { title, rate, starter_id: tx.user_id })
  db.seats.insert((id, tx.user_id), Seat { part })
  addresses.note(edit db, tx.members, tx.user_id)
  id
}
