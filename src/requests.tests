import server/scenarios { TestClient }
import ../share/parts { Part }
import ./account { joined, signed_in }
import ./films
import ./invitations { accept_first, invite, team, Team }
import ./leaving { holder_id }
import ./main { play }
import ./music { scored_scene }
import ./people

with scenarios

pub fn ask_about(asker: TestClient, film_id: Str, part: Part) {
  asker.send(Server.requests.ask(film_id, holder_id(asker, film_id, part)))
}

pub fn take_off(first: TestClient, second: TestClient, film_id: Str, part: Part) {
  ask_about(first, film_id, part)
  ask_about(second, film_id, part)
}

fn is_on(person: TestClient, film_id: Str) -> Bool {
  person.send(Server.films.mine()).any(film => film.id == film_id)
}

test "a starter can't take the others off a film alone, and then delete their work" {
  play(() => {
    session = scored_scene()
    (eve, film_id) = (copy session.editor, copy session.at.film_id)
    for part in [Part.director, :composer] { ask_about(eve, film_id, part) }
    expect eve.send(Server.leaving.delete_film(film_id)) fails e and e.kind is :forbidden
    expect is_on(session.director, film_id) and is_on(session.composer, film_id)
    expect session.plan().marks.size == 4 and session.plan().cue?.tempo == 120
  })
}

test "both of the others asking takes someone off a film, which then shuts them out" {
  play(() => {
    Team { film_id, editor: eve, director: dan, composer: cora } = team()
    asking = Server.requests.ask(film_id, holder_id(eve, film_id, :composer))
    eve.send(asking)
    eve.send(asking)
    expect cora.send(asking) fails e and e.message.contains("leave it")
    expect is_on(cora, film_id)
    dan.send(asking)
    expect cora.send(Server.films.one(film_id)) fails e and e.kind is :not_found
    expect not is_on(cora, film_id)
    expect eve.send(asking) fails e and e.message == "They've already left."

    invite(dan, film_id, :composer, "cora")
    accept_first(cora)
    expect is_on(cora, film_id)
  })
}

test "the starter can be taken off, and nobody can ask again until there are three" {
  play(() => {
    Team { film_id, editor: eve, director: dan, composer: cora } = team()
    take_off(cora, dan, film_id, :editor)
    expect not is_on(eve, film_id)
    expect ask_about(dan, film_id, :composer) fails e and e.message.contains("only two people")
    ivy = joined("Ivy")
    invite(dan, film_id, :editor, "ivy")
    expect ask_about(dan, film_id, :composer) fails e and e.message.contains("only two people")
    accept_first(ivy)
    ask_about(dan, film_id, :composer)
    expect is_on(cora, film_id)
  })
}

test "someone who is disabled stays on their film, until both of the others take them off" {
  play(() => {
    Team { film_id, editor: eve, director: dan, composer: cora } = team()
    asking = Server.requests.ask(film_id, holder_id(eve, film_id, :composer))
    signed_in("admin").send(Server.people.set_disabled(holder_id(eve, film_id, :editor), true))
    expect eve.send(asking) fails e and e.kind is :signed_out
    expect cora.send(Server.films.one(film_id)).crew.all(it => it.filling is :held(_))
    take_off(dan, cora, film_id, :editor)
    expect cora.send(Server.films.one(film_id)).crew[0].filling is :open
  })
}
