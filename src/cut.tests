import tasks
import server/scenarios { kill, start }
import ./main { play }
import ./samples { bell_scene, cut_scene, empty_scene }
import ./sessions {
  add_shots, add_to_start, frames, latest, losses, save_trim, Session, shot_named, trim_shot,
}

with scenarios

fn listed(session: Session) -> List<Text> {
  session.plan().shots.map(shot => "{shot.footage.name} {shot.kept()}")
}

test "the editor trims, moves, drops and deletes shots" {
  play(() => {
    session = cut_scene()
    (editor, at) = (copy session.editor, copy session.at)
    (hall, door, stairs) =
      (shot_named(session, "Hall"), shot_named(session, "Door"), shot_named(session, "Stairs"))
    trim_shot(session, "Hall", head: 4, tail: 6)
    editor.send(Server.cut.move(at, hall.id, stairs.id))
    expect listed(session) == ["Door 60", "Hall 90", "Stairs 80"]
    editor.send(Server.cut.move(at, door.id, none))
    editor.send(Server.cut.set_dropped(at, hall.id, true, []))
    expect listed(session) == ["Hall 0", "Stairs 80", "Door 60"]
    editor.send(Server.cut.set_dropped(at, hall.id, false, []))
    editor.send(Server.cut.delete(at, Seen.of(stairs)))
    expect listed(session) == ["Hall 90", "Door 60"]
    expect editor.send(Server.cut.move(at, hall.id, stairs.id)) fails e
      and e.message == "That shot has been deleted."
  })
}

test "the director and the composer are refused every change to the shots" {
  play(() => {
    session = cut_scene()
    (at, hall) = (copy session.at, shot_named(session, "Hall"))
    shorter = Edit.of(hall.trim(), Trim { ..hall.trim(), tail: 9 })
    longer = Edit.of(hall.trim(), Trim { ..hall.trim(), add_to_start: 9 })
    for other in [copy session.director, copy session.composer] {
      replies = [
        other.post_call(Server.cut.add(at, [hall.footage])),
        other.post_call(Server.cut.trim(at, hall.id, shorter, [])),
        other.post_call(Server.cut.trim(at, hall.id, longer, [])),
        other.post_call(Server.cut.move(at, hall.id, none)),
        other.post_call(Server.cut.set_dropped(at, hall.id, true, [])),
        other.post_call(Server.cut.delete(at, Seen.of(hall))),
      ]
      expect replies.all(reply => reply.contains("Only the editor can change the shots."))
    }

    expect listed(session) == ["Hall 100", "Door 60", "Stairs 80"]
  })
}

test "a screen that's out of date can't undo a trim, or delete the shot unseen" {
  play(() => {
    session = cut_scene()
    stale = shot_named(session, "Hall")
    trim_shot(session, "Hall", tail: 6)
    late = Edit.of(stale.trim(), Trim { ..stale.trim(), tail: 2 })
    expect session.editor.send(Server.cut.trim(session.at, stale.id, late, [])) fails _
    expect session.editor.send(Server.cut.delete(session.at, Seen.of(stale))) fails e
      and e.code == "changed_elsewhere"
    expect listed(session)[0] == "Hall 94"
  })
}

test "a shot is added once, even if it's sent again after the server is killed" {
  play(() => {
    session = empty_scene()
    same_call = session.editor.with_header("idempotency-key", "k1")
    adding = Server.cut.add(session.at, [Footage { name: "Hall", length: 100 }])
    same_call.send(adding)
    kill()
    start([])
    same_call.send(adding)
    expect listed(session) == ["Hall 100"]
  })
}

test "calls that race for a scene's last places fill it and no more" {
  play(() => {
    session = empty_scene()
    footage = Footage { name: "Flash", length: 1 }
    add_shots(session, List.filled(max_shots - 2, footage))
    replies =
      tasks.map_index(4, _ => session.editor.post_call(Server.cut.add(session.at, [footage])))
    expect replies.count(reply => reply.contains("at most 300 shots")) == 2
    expect session.plan().shots.size == max_shots
  })
}

// ## Adding to a shot's start

test "both trims keep their numbers when frames are added" {
  play(() => {
    session = bell_scene()
    trim_shot(session, "Door", head: 10, tail: 2)
    add_to_start(session, "Door", 12)
    expect shot_named(session, "Door").footage
      == Footage { name: "Door", length: 112, head: 10, tail: 2 }
    expect listed(session) == ["Hall 100", "Door 100", "Stairs 200"]
    expect frames(session) == [48, 204, 246]
  })
}

test "the history says what was added, even if the same save trims it off the end" {
  play(() => {
    session = bell_scene()
    door = shot_named(session, "Door")
    save_trim(session, door, Trim { ..door.trim(), add_to_start: 12, tail: 12 })
    expect shot_named(session, "Door").footage.length == 112 and listed(session)[1] == "Door 100"
    line = latest(session)
    expect line.summary
      == "added 12 frames to the start of “Door”; trimmed “Door” to 100 frames; left 12 off the end"
    expect line.lost.is_empty() and line.gained.is_empty()
  })
}

test "a shot's own moments keep their pictures and their flags when frames are added" {
  play(() => {
    session = bell_scene()
    marks = copy session.plan().marks
    add_to_start(session, "Stairs", 3)
    expect frames(session) == [48, 207, 249] and losses(session) == ["Bulb"]
    add_to_start(session, "Stairs", 3)
    expect losses(session) == ["Bulb"] and latest(session).gained == ["Bell"]
    trim_shot(session, "Stairs", head: 11)
    add_to_start(session, "Stairs", 1)
    expect frames(session) == [48, 200, 242] and session.plan().marks == marks
  })
}

// No page would send the bad ones, so each is made from the text of a save that's valid.
test "the server refuses a bad number of frames to add, and takes the most that fit" {
  play(() => {
    session = bell_scene()
    door = shot_named(session, "Door")
    most = Edit.of(door.trim(), Trim { ..door.trim(), add_to_start: 99_900 })
    call = session.editor.new_call(Server.cut.trim(session.at, door.id, most, []))
    faults: List<(Str, Str)> = [
      ("-1", "from 0 to 100,000"), ("1.5", "whole number"), ("99901", "can't pass 100,000"),
    ]
    for (wrong, reason) in faults {
      body = call.body.utf8_lossy().replace(`"add_to_start":99900`, `"add_to_start":` + wrong)
      reply = session.editor.post(call.path, body)
      expect reply.status() == 400 and reply.contains(reason)
    }

    expect shot_named(session, "Door") == door
    add_to_start(session, "Door", 99_900)
    expect listed(session) == ["Hall 100", "Door 100000", "Stairs 200"]
  })
}

test "frames are added once, even if the save is sent again after a crash or a bad disk" {
  play(() => {
    session = bell_scene()
    door = shot_named(session, "Door")
    longer = Edit.of(door.trim(), Trim { ..door.trim(), add_to_start: 12 })
    (same_call, adding) = (
      session.editor.with_header("idempotency-key", "k1"),
      Server.cut.trim(session.at, door.id, longer, []),
    )

    _ = simulate(() => same_call.post_call(adding))
    _ = same_call.send(adding)
    expect listed(session)[1] == "Door 112"
  })
}

test "an addition is refused from a screen that hasn't heard of another, or of a new full length" {
  play(() => {
    session = bell_scene()
    stale = shot_named(session, "Door")

    // The last leaves every field of the form as it was.
    (length, added) = each((100, 12), (112, 0), (88, 12))
    save_trim(session, stale, Trim { ..stale.trim(), length, add_to_start: added })
    saved = session.plan()
    expect save_trim(session, stale, Trim {
      ..stale.trim(),
      add_to_start: 6,
    }) fails calls.CallError(e) and e.code == "changed_elsewhere"

    expect session.plan() == saved
  })
}

test "of several screens that add to a shot at once, only one does" {
  play(() => {
    session = bell_scene()
    door = shot_named(session, "Door")
    longer = Edit.of(door.trim(), Trim { ..door.trim(), add_to_start: 12 })
    replies = simulate(only: [], () => {
      tasks.map_index(
        3,
        _ => session.editor.post_call(Server.cut.trim(session.at, door.id, longer, [])),
      )
    })

    expect replies.count(reply => reply.status() == 200) == 1 and listed(session)[1] == "Door 112"
  })
}

test "a save can't renumber a shot's frames without adding any" {
  play(() => {
    session = bell_scene()
    stairs = shot_named(session, "Stairs")
    save_trim(session, stairs, Trim { ..stairs.trim(), added: 7 })
    expect shot_named(session, "Stairs") == stairs
  })
}
