import server/scenarios { kill, start, TestClient }
import ../share/parts { Part }
import ./account { joined, signed_in }
import ./films { Holder }
import ./invitations { accept_first, invite, team, Team }
import ./leaving { holder, holder_id }
import ./main { play }
import ./people
import ./samples { scored_scene }
import ./sessions { set_tempo }

with scenarios

pub fn ask_about(asker: TestClient, film_id: Str, part: Part) {
  asker.send(Server.requests.ask(film_id, holder_id(asker, film_id, part)))
}

// The request about whoever has this part, as a screen that's opened now would name it.
pub fn seen_request(viewer: TestClient, film_id: Str, part: Part) -> RequestId {
  Holder { id, request, .. } = holder(viewer, film_id, part)
  RequestId { film_id, person_id: id, id: request?.id else panic("nobody has asked") }
}

pub fn take_off(asker: TestClient, third: TestClient, film_id: Str, part: Part) {
  ask_about(asker, film_id, part)
  third.send(Server.requests.agree(seen_request(third, film_id, part)))
}

fn waiting(viewer: TestClient, film_id: Str) -> List<Text> {
  viewer.send(Server.films.one(film_id)).crew.filter_map(entry => {
    :held(about) = entry.filling else return none
    some(Text("{(try about.request).asker.name} about {about.person.name}"))
  })
}

fn is_on(person: TestClient, film_id: Str) -> Bool {
  person.send(Server.films.mine()).any(film => film.id == film_id)
}

test "a starter can't take the others off a film alone, and then delete their work" {
  play(() => {
    session = scored_scene()
    (eve, film_id) = (copy session.editor, copy session.at.film_id)
    for part in [Part.director, :composer] { ask_about(eve, film_id, part) }
    expect eve.send(Server.leaving.delete_film(film_id)) fails e and e.kind is :forbidden
    expect is_on(session.director, film_id) and is_on(session.composer, film_id)
    expect session.plan().marks.size == 4 and session.plan().cue?.tempo == 120
  })
}

test "a request waits through a restart, and only the third person can agree to it" {
  play(() => {
    session = scored_scene()
    (eve, dan, cora) = (copy session.editor, copy session.director, copy session.composer)
    film_id = copy session.at.film_id
    set_tempo(session, 90)
    ask_about(eve, film_id, :composer)
    request = seen_request(eve, film_id, :composer)
    ask_about(eve, film_id, :composer)
    set_tempo(session, 92)
    (agreeing, declining, withdrawing) = (
      Server.requests.agree(request),
      Server.requests.decline(request),
      Server.requests.withdraw(request),
    )

    for call in [copy agreeing, copy declining] {
      expect eve.send(call) fails e and e.kind is :forbidden
      expect cora.send(call) fails e and e.kind is :forbidden
    }

    expect cora.send(withdrawing) fails e and e.kind is :forbidden
    expect dan.send(withdrawing) fails e and e.kind is :forbidden
    expect eve.send(Server.leaving.delete_film(film_id)) fails e and e.kind is :forbidden
    kill()
    start([])
    for person in [copy eve, copy dan, copy cora] {
      expect waiting(person, film_id) == ["Eve about Cora"]
    }

    dan.send(agreeing)
    expect cora.send(Server.films.one(film_id)) fails e and e.kind is :not_found
    expect dan.send(Server.films.one(film_id)).crew[2].filling is :open
    expect session.plan().cue?.tempo == 92
  })
}

test "a request that has been declined or withdrawn can't be agreed to" {
  play(() => {
    Team { film_id, editor: eve, director: dan, composer: cora } = team()
    ask_about(eve, film_id, :composer)
    dan.send(Server.requests.decline(seen_request(dan, film_id, :composer)))
    expect waiting(cora, film_id).is_empty()

    ask_about(eve, film_id, :composer)
    seen = seen_request(dan, film_id, :composer)
    eve.send(Server.requests.withdraw(seen))
    expect dan.send(Server.requests.agree(seen)) fails e and e.message.contains("has ended")
    expect waiting(cora, film_id).is_empty()

    // Nor does an answer to it count for the next one.
    ask_about(eve, film_id, :composer)
    expect dan.send(Server.requests.agree(seen)) fails e and e.message.contains("has ended")
    expect dan.send(Server.requests.decline(seen)) fails e and e.message.contains("has ended")
    expect waiting(cora, film_id) == ["Eve about Cora"]
  })
}

test "someone's asking doesn't count once they've left and come back" {
  play(() => {
    Team { film_id, editor: eve, director: dan, composer: cora } = team()
    ask_about(eve, film_id, :composer)
    eve.send(Server.leaving.leave(film_id))
    invite(dan, film_id, :editor, "eve")
    accept_first(eve)
    expect waiting(cora, film_id).is_empty()
    ask_about(dan, film_id, :composer)
    expect waiting(cora, film_id) == ["Dan about Cora"]
    eve.send(Server.requests.agree(seen_request(eve, film_id, :composer)))
    expect not is_on(cora, film_id)
  })
}

test "when two ask about each other, the third decides, and the other request ends" {
  play(() => {
    Team { film_id, editor: eve, director: dan, composer: cora } = team()
    ask_about(eve, film_id, :composer)
    ask_about(cora, film_id, :editor)
    expect waiting(dan, film_id) == ["Cora about Eve", "Eve about Cora"]
    dan.send(Server.requests.agree(seen_request(dan, film_id, :editor)))
    expect not is_on(eve, film_id) and waiting(cora, film_id).is_empty()
  })
}

test "a stranger is refused just as they are for a film that doesn't exist" {
  play(() => {
    (crew, mal) = (team(), joined("Mal"))
    ask_about(crew.editor, crew.film_id, :composer)
    real = seen_request(crew.editor, crew.film_id, :composer)
    for at in [RequestId { ..real, film_id: "nowhere" }, copy real] {
      for call in [
        Server.requests.ask(at.film_id, at.person_id),
        Server.requests.agree(at),
        Server.requests.decline(at),
        Server.requests.withdraw(at),
      ] {
        expect mal.send(call) fails e
          and e.kind is :not_found
          and e.message == "You aren't on this film, or it has been deleted."
      }
    }

    expect waiting(crew.composer, crew.film_id) == ["Eve about Cora"]
  })
}

test "both of the others asking takes someone off a film, which then shuts them out" {
  play(() => {
    Team { film_id, editor: eve, director: dan, composer: cora } = team()
    asking = Server.requests.ask(film_id, holder_id(eve, film_id, :composer))
    eve.send(asking)
    eve.send(asking)
    expect cora.send(asking) fails e and e.message.contains("leave it")
    expect is_on(cora, film_id)
    dan.send(asking)
    expect cora.send(Server.films.one(film_id)) fails e and e.kind is :not_found
    expect not is_on(cora, film_id)
    expect eve.send(asking) fails e and e.message == "They've already left."

    invite(dan, film_id, :composer, "cora")
    accept_first(cora)
    expect is_on(cora, film_id)
  })
}

test "the starter can be taken off, and nobody can ask again until there are three" {
  play(() => {
    Team { film_id, editor: eve, director: dan, composer: cora } = team()
    take_off(cora, dan, film_id, :editor)
    expect not is_on(eve, film_id)
    expect ask_about(dan, film_id, :composer) fails e and e.message.contains("only two people")
    ivy = joined("Ivy")
    invite(dan, film_id, :editor, "ivy")
    expect ask_about(dan, film_id, :composer) fails e and e.message.contains("only two people")
    accept_first(ivy)
    ask_about(dan, film_id, :composer)
    expect is_on(cora, film_id)
  })
}

test "someone who is disabled stays on their film, until both of the others take them off" {
  play(() => {
    Team { film_id, editor: eve, director: dan, composer: cora } = team()
    asking = Server.requests.ask(film_id, holder_id(eve, film_id, :composer))
    signed_in("admin").send(Server.people.set_disabled(holder_id(eve, film_id, :editor), true))
    expect eve.send(asking) fails e and e.kind is :signed_out
    expect cora.send(Server.films.one(film_id)).crew.all(it => it.filling is :held(_))
    take_off(dan, cora, film_id, :editor)
    expect cora.send(Server.films.one(film_id)).crew[0].filling is :open
  })
}

test "a request still counts once its asker is disabled, and the third person can decline it" {
  play(() => {
    Team { film_id, editor: eve, director: dan, composer: cora } = team()
    ask_about(eve, film_id, :composer)
    signed_in("admin").send(Server.people.set_disabled(holder_id(eve, film_id, :editor), true))
    (request, agrees) = (seen_request(dan, film_id, :composer), each(true, false))
    if agrees {
      dan.send(Server.requests.agree(request))
    } else {
      dan.send(Server.requests.decline(request))
    }

    expect is_on(cora, film_id) != agrees and waiting(dan, film_id).is_empty()
  })
}
