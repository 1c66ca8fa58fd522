// Starting a film, and finding your own.
import server/backend { Tx, User }
import ../share/frames { FrameRate }
import ../share/words { Title }
import ./access
import ./state { Film, State }

pub data ListedFilm { key id: Text, title: Text, rate: FrameRate }

// Gives the newest first.
export query mine(user: User, db: State) -> List<ListedFilm> {
  access.films_of(db, user)
    .reversed()
    .map(((id, film)) => { ListedFilm { id, title: film.title, rate: film.rate } })
}

export mutation start(edit db: State, edit tx: Tx, title: Title, rate: FrameRate) -> Text {
  id = tx.new_id()
  db.films.insert(id, Film { title, rate, starter_id: tx.user_id })
  id
}
