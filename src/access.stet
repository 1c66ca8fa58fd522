// Who may see and do what. Queries and mutations get their rows from these functions, and don't
// test the user themselves.
import server/backend { User }
import ./state { Film, State }

pub fn films_of(db: State, user: User) -> List<(Text, Film)> {
  db.films.all().to_list().filter(((_, film)) => film.starter_id == user.id)
}
