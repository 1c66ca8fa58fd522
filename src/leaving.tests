import server/scenarios { TestClient }
import ../share/parts { Part }
import ./account { joined }
import ./invitations { accept_first, invite, team }
import ./main { play }
import ./requests { take_off }
import ./state { sample_state }
import ./films { Holder }

with scenarios

pub fn holder(viewer: TestClient, film_id: Str, part: Part) -> Holder {
  :held(found) = viewer.send(Server.films.one(film_id)).crew[Int(part)].filling
    else panic("nobody has that part")
  found
}

pub fn holder_id(viewer: TestClient, film_id: Str, part: Part) -> Text {
  holder(viewer, film_id, part).id
}

test "someone who leaves can come back in their own part, and in no other" {
  play(() => {
    crew = team()
    crew.director.send(Server.leaving.leave(crew.film_id))
    crew.composer.send(Server.leaving.leave(crew.film_id))
    invite(crew.editor, crew.film_id, :composer, "dan")
    expect accept_first(crew.director) fails e and e.message.contains("been this film's director")

    offer = copy crew.director.send(Server.invitations.mine())[0]
    crew.director.send(Server.invitations.decline(offer.film_id, offer.id))
    invite(crew.editor, crew.film_id, :director, "dan")
    accept_first(crew.director)
    expect crew.director.send(Server.films.one(crew.film_id)).my_part == :director
  })
}

test "someone who is taken off a film can't get back on with the invitation that they used" {
  play(() => {
    (eve, dan, cora) = (joined("eve"), joined("dan"), joined("cora"))
    film_id = eve.send(Server.films.start("The Long Stair", :fps_24, :editor))
    invite(eve, film_id, :director, "dan")
    accept_first(dan)
    invite(eve, film_id, :composer, "cora")
    accepting = Server.invitations.accept(film_id, cora.send(Server.invitations.mine())[0].id)
    cora.send(accepting)
    take_off(eve, dan, film_id, :composer)
    expect cora.send(accepting) fails e and e.kind is :not_found
    expect cora.send(Server.films.mine()).is_empty()
  })
}

test "someone's invitations end when they leave" {
  play(() => {
    (crew, spare) = (team(), joined("spare"))
    crew.composer.send(Server.leaving.leave(crew.film_id))
    invite(crew.director, crew.film_id, :composer, "spare")
    expect spare.send(Server.invitations.mine()).size == 1
    crew.director.send(Server.leaving.leave(crew.film_id))
    expect spare.send(Server.invitations.mine()).is_empty()
  })
}

test "only the last person on a film can delete it, and they can't just leave" {
  play(() => {
    crew = team()
    (leaving, deleting) =
      (Server.leaving.leave(crew.film_id), Server.leaving.delete_film(crew.film_id))
    expect crew.editor.send(deleting) fails e and e.kind is :forbidden
    crew.editor.send(leaving)
    crew.director.send(leaving)
    expect crew.composer.send(leaving) fails e and e.message.contains("delete it instead")
    invite(crew.composer, crew.film_id, :editor, "eve")
    crew.composer.send(deleting)
    expect crew.composer.send(Server.films.mine()).is_empty()
    expect crew.editor.send(Server.invitations.mine()).is_empty()
  })
}

test "a deleted film leaves no rows, and takes none of another film's" {
  var db = sample_state()
  rows = row_counts(db)
  remove_film(edit db, "fil")
  expect row_counts(db) == rows and not rows.has(0)
  remove_film(edit db, "film")
  expect row_counts(db).sum() == 0
}

fn row_counts(db: State) -> List<Int> {
  [
    db.films.size(), db.seats.size(), db.invitations.size(), db.requests.size(), db.scenes.size(),
    db.cuts.size(), db.marks.size(), db.cues.size(), db.history.size(),
  ]
}
