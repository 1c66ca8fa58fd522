import email { Email }
import tasks
import server/scenarios { TestClient }
import ../share/frames { FrameRate }
import ./account { joined, signed_in }
import ./main { play, play_with_admin }

with scenarios

// A film with all three of its parts filled. The editor started it.
pub data Team { film_id: Text, editor: TestClient, director: TestClient, composer: TestClient }

pub fn team(rate: FrameRate = :fps_24) -> Team {
  (editor, director, composer) = (joined("Eve"), joined("Dan"), joined("Cora"))
  film_id = editor.send(Server.films.start("The Long Stair", rate, :editor))
  invite(editor, film_id, :director, "dan")
  invite(editor, film_id, :composer, "cora")
  accept_first(director)
  accept_first(composer)
  Team { film_id, editor, director, composer }
}

pub fn address(name: Str) -> Email {
  Email.read("{name}@example.com") else panic("that's an address")
}

pub fn invite(sender: TestClient, film_id: Str, part: Part, name: Str) {
  sender.send(Server.invitations.send(film_id, part, address(name)))
}

pub fn accept_first(invitee: TestClient) {
  offer = copy invitee.send(Server.invitations.mine())[0]
  invitee.send(Server.invitations.accept(offer.film_id, offer.id))
}

fn start_film(editor: TestClient) -> Text {
  editor.send(Server.films.start("The Long Stair", :fps_24, :editor))
}

test "an invitation waits for whoever joins with its address, in any case" {
  play(() => {
    eve = joined("eve")
    film_id = start_film(eve)
    invite(eve, film_id, :composer, "CORA")
    cora = joined("cora")
    expect cora.send(Server.invitations.mine()).map(it => "{it.sender}: {it.title}")
      == ["eve: The Long Stair"]
    expect cora.send(Server.films.one(film_id)) fails e and e.kind is :not_found
    accept_first(cora)
    expect cora.send(Server.films.one(film_id)).my_part == :composer
    expect cora.send(Server.invitations.mine()).is_empty()
  })
}

// The Kelvin sign's lower case is a plain k, but it's another mailbox and another account.
test "an address that only looks like the invitee's doesn't get their invitation" {
  play_with_admin("\u{212A}im", () => {
    (eve, invitee, other) = (joined("eve"), joined("Kim"), signed_in("\u{212A}im"))
    film_id = start_film(eve)
    invite(eve, film_id, :composer, "kim")
    id = copy invitee.send(Server.invitations.mine())[0].id
    expect other.send(Server.invitations.mine()).is_empty()
    expect other.send(Server.invitations.accept(film_id, id)) fails e and e.kind is :not_found
    invitee.send(Server.invitations.accept(film_id, id))
  })
}

test "a stranger can't use someone else's invitation, or invite themselves" {
  play(() => {
    (eve, cora, mal) = (joined("eve"), joined("cora"), joined("mal"))
    film_id = start_film(eve)
    invite(eve, film_id, :composer, "cora")
    id = copy cora.send(Server.invitations.mine())[0].id
    expect mal.send(Server.invitations.mine()).is_empty()
    expect mal.send(Server.invitations.accept(film_id, id)) fails e and e.kind is :not_found
    expect mal.send(Server.invitations.decline(film_id, id)) fails e and e.kind is :not_found
    expect mal.send(Server.invitations.withdraw(film_id, id)) fails e and e.kind is :not_found
    expect invite(mal, film_id, :director, "mal") fails _
  })
}

test "an invitation that has been withdrawn can't be accepted" {
  play(() => {
    (eve, cora) = (joined("eve"), joined("cora"))
    film_id = start_film(eve)
    invite(eve, film_id, :composer, "cora")
    id = copy cora.send(Server.invitations.mine())[0].id
    eve.send(Server.invitations.withdraw(film_id, id))
    expect cora.send(Server.invitations.accept(film_id, id)) fails e
      and e.message == "That invitation has been withdrawn."
  })
}

test "nobody gets a second part, or one that's taken" {
  play(() => {
    (eve, cora) = (joined("eve"), joined("cora"))
    film_id = start_film(eve)
    expect invite(eve, film_id, :director, "eve") fails e and e.message.contains("two parts")
    expect invite(eve, film_id, :editor, "cora") fails e
      and e.message == "eve is already the editor."
    invite(eve, film_id, :composer, "cora")
    invite(eve, film_id, :director, "cora")
    accept_first(cora)
    expect accept_first(cora) fails e and e.message.contains("two parts")
  })
}

test "a stranger can't bury someone's first screen in invitations" {
  play(() => {
    (mal, eve, cora) = (joined("mal"), joined("eve"), joined("cora"))
    for _ in 0..40 {
      _ = mal.post_call(Server.invitations.send(start_film(mal), :composer, address("cora")))
    }

    expect cora.send(Server.invitations.mine()).size == 30

    // That holds up no other sender and no other address, and an answer makes room for one more.
    invite(eve, start_film(eve), :composer, "cora")
    invite(mal, start_film(mal), :composer, "dan")
    accept_first(cora)
    invite(mal, start_film(mal), :composer, "cora")
    expect invite(mal, start_film(mal), :director, "CORA") fails e and e.field == "to"
  })
}

test "of several invitations to one part that are sent at once, exactly one is kept" {
  play(() => {
    simulate(only: [], () => {
      eve = joined("eve")
      film_id = start_film(eve)
      replies = tasks.map_index(4, i => {
        eve.post_call(Server.invitations.send(film_id, :composer, address("cora{i}")))
      })

      expect replies.count(reply => reply.status() == 200) == 1
    })
  })
}
