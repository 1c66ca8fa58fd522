import tasks
import server/scenarios { kill, start }
import ./main { play }
import ./samples { bell_scene, cut_scene, empty_scene }
import ./sessions {
  add_shots, add_to_start, frames, latest, losses, save_trim, Session, shot_named, trim_shot,
}

with scenarios

fn listed(session: Session) -> List<Text> {
  session.plan().shots.map(shot => "{shot.footage.name} {shot.kept()}")
}

test "the editor trims, moves, drops and deletes shots" {
  play(() => {
    session = cut_scene()
    (editor, at) = (copy session.editor, copy session.at)
    (hall, door, stairs) =
      (shot_named(session, "Hall"), shot_named(session, "Door"), shot_named(session, "Stairs"))
    trim_shot(session, "Hall", head: 4, tail: 6)
    editor.send(Server.cut.move(at, hall.id, stairs.id))
    expect listed(session) == ["Door 60", "Hall 90", "Stairs 80"]
    editor.send(Server.cut.move(at, door.id, none))
    editor.send(Server.cut.set_dropped(at, hall.id, true, []))
    expect listed(session) == ["Hall 0", "Stairs 80", "Door 60"]
    editor.send(Server.cut.set_dropped(at, hall.id, false, []))
    editor.send(Server.cut.delete(at, Seen.of(stairs)))
    expect listed(session) == ["Hall 90", "Door 60"]
    expect editor.send(Server.cut.move(at, hall.id, stairs.id)) fails e
      and e.message == "That shot has been deleted."
  })
}

test "the director and the composer are refused every change to the shots" {
  play(() => {
    session = cut_scene()
    (at, hall) = (copy session.at, shot_named(session, "Hall"))
    shorter = Edit.of(hall.trim(), Trim { ..hall.trim(), tail: 9 })
    longer = Edit.of(hall.trim(), Trim { ..hall.trim(), add_to_start: 9 })
    for other in [copy session.director, copy session.composer] {
      replies = [
        other.post_call(Server.cut.add(at, [hall.footage])),
        other.post_call(Server.cut.trim(at, hall.id, shorter, [])),
        other.post_call(Server.cut.trim(at, hall.id, longer, [])),
        other.post_call(Server.cut.move(at, hall.id, none)),
        other.post_call(Server.cut.set_dropped(at, hall.id, true, [])),
        other.post_call(Server.cut.delete(at, Seen.of(hall))),
      ]
      expect replies.all(reply => reply.contains("Only the editor can change the shots."))
    }

    expect listed(session) == ["Hall 100", "Door 60", "Stairs 80"]
  })
}

test "a screen that's out of date can't undo a trim, or delete the shot unseen" {
  play(() => {
    session = cut_scene()
    stale = shot_named(session, "Hall")
    trim_shot(session, "Hall", tail: 6)
    late = Edit.of(stale.trim(), Trim { ..stale.trim(), tail: 2 })
    expect session.editor.send(Server.cut.trim(session.at, stale.id, late, [])) fails _
    expect session.editor.send(Server.cut.delete(session.at, Seen.of(stale))) fails e
      and e.code == "changed_elsewhere"
    expect listed(session)[0] == "Hall 94"
  })
}

test "a shot is added once, even if it's sent again after the server is killed" {
  play(() => {
    session = empty_scene()
    same_call = session.editor.with_header("idempotency-key", "k1")
    adding = Server.cut.add(session.at, [Footage { name: "Hall", length: 100 }])
    same_call.send(adding)
    kill()
    start([])
    same_call.send(adding)
    expect listed(session) == ["Hall 100"]
  })
}

test "calls that race for a scene's last places fill it and no more" {
  play(() => {
    session = empty_scene()
    footage = Footage { name: "Flash", length: 1 }
    add_shots(session, List.filled(max_shots - 2, footage))
    replies =
      tasks.map_index(4, _ => session.editor.post_call(Server.cut.add(session.at, [footage])))
    expect replies.count(reply => reply.contains("at most 300 shots")) == 2
    expect session.plan().shots.size == max_shots
  })
}

test "a change to a shot is described by what it did" {
  hall = Shot { id: "1", footage: Footage { name: "Hall", length: 50, head: 5, tail: 5 }, added: 3 }
  was = hall.trim()
  saves: List<(Trim, Str)> = [
    (
      Trim { ..was, length: 60 },
      "lengthened “Hall” from 40 to 50 frames; changed the full length of “Hall” from 50 to 60 frames",
    ),
    (
      Trim { ..was, head: 8, tail: 2 },
      "slipped “Hall” to begin at its frame 8; left 8 off the start and 2 off the end",
    ),
    (Trim { ..was, head: 8 }, "trimmed “Hall” from 40 to 37 frames; left 8 off the start"),
    (Trim { ..was, name: "Lobby" }, "renamed “Hall” to “Lobby”"),
    (
      Trim { ..was, length: 51, tail: 6 },
      "changed the full length of “Hall” from 50 to 51 frames; left 6 off the end",
    ),
    (Trim { ..was, add_to_start: 1 }, "added 1 frame to the start of “Hall”"),
    (
      Trim { ..was, add_to_start: 6, length: 60 },
      "added 6 frames to the start of “Hall”; lengthened “Hall” to 56 frames; changed the full length of “Hall” from 50 to 66 frames",
    ),
    (
      Trim { ..was, add_to_start: 6, name: "Lobby" },
      "added 6 frames to the start of “Lobby”; renamed “Hall” to “Lobby”",
    ),
  ]

  for (trim, summary) in saves { expect describe(hall, hall.with_trim(trim)) == summary }
}

// Each number stays, falls or rises by the same amount, so that they often cancel out.
fn every_save(was: Trim) -> List<Trim> {
  var saves = List<Trim>()
  for name in [copy was.name, "Lobby"] {
    for i in 0..81 {
      (length, head, tail) = (i % 3 - 1, i / 3 % 3 - 1, i / 9 % 3 - 1)
      saves.push(Trim {
        ..was,
        name,
        length: was.length + 1000 * length,
        head: was.head + 1000 * head,
        tail: was.tail + 1000 * tail,
        add_to_start: 1000 * (i / 27),
      })
    }
  }

  saves.filter(trim => trim != was)
}

test "no two saves of a shot get the same line, which has its old name and only its real lengths" {
  footage = Footage { name: "Hall", length: 9000, head: 1000, tail: 1000 }
  hall = Shot { id: "1", footage, added: each(0, 500) }
  var lines = Set<Text>()
  for trim in every_save(hall.trim()) {
    now = hall.with_trim(trim)
    line = describe(hall, now)
    expect not lines.has(line) and line.contains("“Hall”") and line.contains("“{trim.name}”")
    lines.add(line)

    real = [footage.length, footage.kept(), now.footage.length, now.footage.kept()]
    words = line.words().list()
    for i in 1..words.size {
      if words[i - 1] is "from" | "to" | "at" and words[i][0].is_digit() {
        expect real.any(length => length.with_commas() == words[i])
      }
    }
  }
}

// ## Adding to a shot's start

test "both trims keep their numbers when frames are added" {
  play(() => {
    session = bell_scene()
    trim_shot(session, "Door", head: 10, tail: 2)
    add_to_start(session, "Door", 12)
    expect shot_named(session, "Door").footage
      == Footage { name: "Door", length: 112, head: 10, tail: 2 }
    expect listed(session) == ["Hall 100", "Door 100", "Stairs 200"]
    expect frames(session) == [48, 204, 246]
  })
}

test "the history says what was added, even if the same save trims it off the end" {
  play(() => {
    session = bell_scene()
    door = shot_named(session, "Door")
    save_trim(session, door, Trim { ..door.trim(), add_to_start: 12, tail: 12 })
    expect shot_named(session, "Door").footage.length == 112 and listed(session)[1] == "Door 100"
    line = latest(session)
    expect line.summary
      == "added 12 frames to the start of “Door”; trimmed “Door” to 100 frames; left 12 off the end"
    expect line.lost.is_empty() and line.gained.is_empty()
  })
}

test "a shot's own moments keep their pictures and their flags when frames are added" {
  play(() => {
    session = bell_scene()
    marks = copy session.plan().marks
    add_to_start(session, "Stairs", 3)
    expect frames(session) == [48, 207, 249] and losses(session) == ["Bulb"]
    add_to_start(session, "Stairs", 3)
    expect losses(session) == ["Bulb"] and latest(session).gained == ["Bell"]
    trim_shot(session, "Stairs", head: 11)
    add_to_start(session, "Stairs", 1)
    expect frames(session) == [48, 200, 242] and session.plan().marks == marks
  })
}

// No page would send the bad ones, so each is made from the text of a save that's valid.
test "the server refuses a bad number of frames to add, and takes the most that fit" {
  play(() => {
    session = bell_scene()
    door = shot_named(session, "Door")
    most = Edit.of(door.trim(), Trim { ..door.trim(), add_to_start: 99_900 })
    call = session.editor.new_call(Server.cut.trim(session.at, door.id, most, []))
    faults: List<(Str, Str)> = [
      ("-1", "from 0 to 100,000"), ("1.5", "whole number"), ("99901", "can't pass 100,000"),
    ]
    for (wrong, reason) in faults {
      body = call.body.utf8_lossy().replace(`"add_to_start":99900`, `"add_to_start":` + wrong)
      reply = session.editor.post(call.path, body)
      expect reply.status() == 400 and reply.contains(reason)
    }

    expect shot_named(session, "Door") == door
    add_to_start(session, "Door", 99_900)
    expect listed(session) == ["Hall 100", "Door 100000", "Stairs 200"]
  })
}

test "frames are added once, even if the save is sent again after a crash or a bad disk" {
  play(() => {
    session = bell_scene()
    door = shot_named(session, "Door")
    longer = Edit.of(door.trim(), Trim { ..door.trim(), add_to_start: 12 })
    (same_call, adding) = (
      session.editor.with_header("idempotency-key", "k1"),
      Server.cut.trim(session.at, door.id, longer, []),
    )

    _ = simulate(() => same_call.post_call(adding))
    _ = same_call.send(adding)
    expect listed(session)[1] == "Door 112"
  })
}

test "an addition is refused from a screen that hasn't heard of another, or of a new full length" {
  play(() => {
    session = bell_scene()
    stale = shot_named(session, "Door")

    // The last leaves every field of the form as it was.
    (length, added) = each((100, 12), (112, 0), (88, 12))
    save_trim(session, stale, Trim { ..stale.trim(), length, add_to_start: added })
    saved = session.plan()
    expect save_trim(session, stale, Trim {
      ..stale.trim(),
      add_to_start: 6,
    }) fails calls.CallError(e) and e.code == "changed_elsewhere"

    expect session.plan() == saved
  })
}

test "of several screens that add to a shot at once, only one does" {
  play(() => {
    session = bell_scene()
    door = shot_named(session, "Door")
    longer = Edit.of(door.trim(), Trim { ..door.trim(), add_to_start: 12 })
    replies = simulate(only: [], () => {
      tasks.map_index(
        3,
        _ => session.editor.post_call(Server.cut.trim(session.at, door.id, longer, [])),
      )
    })

    expect replies.count(reply => reply.status() == 200) == 1 and listed(session)[1] == "Door 112"
  })
}

test "a save can't renumber a shot's frames without adding any" {
  play(() => {
    session = bell_scene()
    stairs = shot_named(session, "Stairs")
    save_trim(session, stairs, Trim { ..stairs.trim(), added: 7 })
    expect shot_named(session, "Stairs") == stairs
  })
}
