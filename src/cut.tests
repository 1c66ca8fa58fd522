import tasks
import server/scenarios { kill, start }
import ./main { play }
import ./scenes { empty_scene, Session }

with scenarios

// The shots start at frames 0, 100 and 160, and the scene is 240 frames long.
pub fn cut_scene() -> Session {
  session = empty_scene()
  session.editor.send(Server.cut.add(session.at, [
    Footage { name: "Hall", length: 100 },
    Footage { name: "Door", length: 60 },
    Footage { name: "Stairs", length: 80 },
  ]))
  session
}

pub fn shot_named(session: Session, name: Str) -> Shot {
  session.plan().shots.first_where(shot => shot.footage.name == name) else panic("no such shot")
}

pub fn trim_shot(session: Session, name: Str, head: Int = 0, tail: Int = 0) {
  shot = shot_named(session, name)
  change = Edit.of(shot.footage, Footage { ..shot.footage, head, tail })
  _ = session.editor.send(Server.cut.trim(session.at, shot.id, change))
}

fn listed(session: Session) -> List<Text> {
  session.plan().shots.map(shot => "{shot.footage.name} {shot.kept()}")
}

test "the editor trims, moves, drops and deletes shots" {
  play(() => {
    session = cut_scene()
    (editor, at) = (copy session.editor, copy session.at)
    (hall, door, stairs) =
      (shot_named(session, "Hall"), shot_named(session, "Door"), shot_named(session, "Stairs"))
    trim_shot(session, "Hall", head: 4, tail: 6)
    editor.send(Server.cut.move(at, hall.id, stairs.id))
    expect listed(session) == ["Door 60", "Hall 90", "Stairs 80"]
    editor.send(Server.cut.move(at, door.id, none))
    editor.send(Server.cut.set_dropped(at, hall.id, true))
    expect listed(session) == ["Hall 0", "Stairs 80", "Door 60"]
    editor.send(Server.cut.set_dropped(at, hall.id, false))
    editor.send(Server.cut.delete(at, Seen.of(stairs)))
    expect listed(session) == ["Hall 90", "Door 60"]
    expect editor.send(Server.cut.move(at, hall.id, stairs.id)) fails e
      and e.message == "That shot has been deleted."
  })
}

test "the director and the composer are refused every change to the shots" {
  play(() => {
    session = cut_scene()
    (at, hall) = (copy session.at, shot_named(session, "Hall"))
    shorter = Edit.of(hall.footage, Footage { ..hall.footage, tail: 9 })
    for other in [copy session.director, copy session.composer] {
      replies = [
        other.post_call(Server.cut.add(at, [hall.footage])),
        other.post_call(Server.cut.trim(at, hall.id, shorter)),
        other.post_call(Server.cut.move(at, hall.id, none)),
        other.post_call(Server.cut.set_dropped(at, hall.id, true)),
        other.post_call(Server.cut.delete(at, Seen.of(hall))),
      ]
      expect replies.all(reply => reply.contains("Only the editor can change the shots."))
    }

    expect listed(session) == ["Hall 100", "Door 60", "Stairs 80"]
  })
}

test "a screen that's out of date can't undo a trim, or delete the shot unseen" {
  play(() => {
    session = cut_scene()
    stale = shot_named(session, "Hall")
    trim_shot(session, "Hall", tail: 6)
    late = Edit.of(stale.footage, Footage { ..stale.footage, tail: 2 })
    expect session.editor.send(Server.cut.trim(session.at, stale.id, late)) fails _
    expect session.editor.send(Server.cut.delete(session.at, Seen.of(stale))) fails e
      and e.code == "changed_elsewhere"
    expect listed(session)[0] == "Hall 94"
  })
}

test "a shot is added once, even if it's sent again after the server is killed" {
  play(() => {
    session = empty_scene()
    same_call = session.editor.with_header("idempotency-key", "k1")
    adding = Server.cut.add(session.at, [Footage { name: "Hall", length: 100 }])
    same_call.send(adding)
    kill()
    start([])
    same_call.send(adding)
    expect listed(session) == ["Hall 100"]
  })
}

test "calls that race for a scene's last places fill it and no more" {
  play(() => {
    session = empty_scene()
    footage = Footage { name: "Flash", length: 1 }
    session.editor.send(Server.cut.add(session.at, List.filled(max_shots - 2, footage)))
    replies =
      tasks.map_index(4, _ => session.editor.post_call(Server.cut.add(session.at, [footage])))
    expect replies.count(reply => reply.contains("at most 300 shots")) == 2
    expect session.plan().shots.size == max_shots
  })
}

test "a change to a shot is described by what it did" {
  was = Footage { name: "Hall", length: 50, head: 5, tail: 5 }
  expect describe_trim(was, Footage { ..was, length: 60 })
    == "lengthened “Hall” from 40 to 50 frames"
  expect describe_trim(was, Footage { ..was, head: 8, tail: 2 })
    == "slipped “Hall” to begin at its frame 8"
  expect describe_trim(was, Footage { ..was, name: "Lobby" }) == "renamed “Hall” to “Lobby”"
}
