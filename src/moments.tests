import tasks
import server/scenarios
import ./cut
import ./main { play }
import ./samples { cut_scene, marked_scene }
import ./sessions {
  add_mark, frames, mark_named, move_mark, save_mark, set_dropped, shot_named, trim_shot,
}

with scenarios

test "moments follow their shots through trims and moves, and come back with their frames" {
  play(() => {
    session = marked_scene()
    marks = copy session.plan().marks
    expect frames(session) == [24, 95, 121, 186]
    trim_shot(session, "Hall", head: 4, tail: 5)
    expect frames(session) == [20, -1, 112, 177]
    session.editor.send(Server.cut.move(session.at, shot_named(session, "Hall").id, none))
    expect frames(session) == [160, -1, 21, 86]
    trim_shot(session, "Hall", head: 4, tail: 4)
    set_dropped(session, "Door", true)
    expect frames(session) == [100, 171, -1, 26]
    expect session.plan().marks == marks
  })
}

test "a moment can't be put on a frame that's cut, but one that's there can be renamed" {
  play(() => {
    session = marked_scene()
    trim_shot(session, "Hall", head: 4, tail: 5)
    for frame in [3, 95, 100] {
      expect add_mark(session, "Late", "Hall", frame) fails calls.CallError(e)
        and e.message == "Only frames 4 to 94 of “Hall” are in the cut."
    }

    expect move_mark(session, "She looks", "Hall", 96) fails _
    looks = mark_named(session, "She looks")
    save_mark(session, looks, Spotting { ..looks.spotting, label: "She stares" })
    expect mark_named(session, "She stares").spotting.original_frame == 95
  })
}

test "the editor and the composer are refused every change to the moments" {
  play(() => {
    session = marked_scene()
    slam = mark_named(session, "Door slams")
    moving = Edit.of(slam.spotting, Spotting { ..slam.spotting, original_frame: 20 })
    for other in [copy session.editor, copy session.composer] {
      replies = [
        other.post_call(Server.moments.add(session.at, slam.spotting)),
        other.post_call(Server.moments.change(session.at, slam.id, moving)),
        other.post_call(Server.moments.delete(session.at, Seen.of(slam))),
      ]
      expect replies.all(reply => reply.contains("Only the director can change the moments."))
    }
  })
}

test "if a shot is marked and deleted at once, only one of the two happens" {
  play(() => {
    session = cut_scene()
    door = shot_named(session, "Door")
    spotting = Spotting { label: "Slam", shot_id: door.id, original_frame: 5 }
    simulate(only: [], () => {
      replies = tasks.map_index(2, i => if i == 0 {
        session.director.post_call(Server.moments.add(session.at, spotting))
      } else {
        session.editor.post_call(Server.cut.delete(session.at, Seen.of(door)))
      })

      expect replies.count(reply => reply.status() == 200) == 1
      expect replies.any(
        it => it.contains("has deleted that shot") or it.contains("but not deleted")
      )
    })
  })
}
