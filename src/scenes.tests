import server/scenarios { TestClient, anonymous }
import ./account { joined, signed_in }
import ./main { play }
import ./films
import ./samples { empty_scene }

with scenarios

test "anyone on a film can rename a scene, but not over someone else's new name" {
  play(() => {
    session = empty_scene()
    _ = session.composer.send(Server.scenes.rename(session.at, Edit.of("The cellar", "1M4")))
    expect session.editor.send(
      Server.scenes.rename(session.at, Edit.of("The cellar", "Cellar"))
    ) fails _
    expect session.editor.send(Server.scenes.list(session.at.film_id)).map(it => it.title)
      == ["1M4"]
  })
}

test "a scene is hidden from strangers and staff, even by way of a film of their own" {
  play(() => {
    at = empty_scene().at
    expect anonymous().send(Server.scenes.one(at)) fails e and e.kind is :signed_out
    for outsider in [joined("mal"), signed_in("admin")] {
      own_film = outsider.send(Server.films.start("Mine", :fps_24, :editor))
      expect outsider.send(Server.scenes.one(at)) fails e and e.kind is :not_found
      expect outsider.send(Server.scenes.list(at.film_id)) fails e and e.kind is :not_found
      expect outsider.send(Server.scenes.set_aside(at, true)) fails e and e.kind is :not_found
      expect outsider.send(Server.scenes.one(SceneId { ..at, film_id: own_film })) fails e
        and e.kind is :not_found
    }
  })
}
