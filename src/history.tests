import calls { Edit, Seen }
import server/scenarios { kill, start }
import ../share/beats { Cue }
import ../share/plan { Spotting }
import ./cut { shot_named, trim_shot }
import ./main { play }
import ./moments { mark_named }
import ./music { scored_scene, set_tempo }
import ./scenes { Session }

with scenarios

fn latest(session: Session) -> Change {
  copy session.composer.send(Server.history.page(session.at, "")).newest_first[0]
}

fn losses(session: Session) -> List<Text> {
  scene = session.composer.send(Server.scenes.one(session.at))
  scene.losses.map(loss => scene.plan.mark(loss.mark_id)?.spotting.label else "?")
}

test "a trim's lost and gained hits are recorded, and last through a restart" {
  play(() => {
    session = scored_scene()
    trim_shot(session, "Hall", tail: 6)
    kill()
    start([])
    change = latest(session)
    expect "{change.name} {change.summary}" == "Eve trimmed “Hall” from 100 to 94 frames"
    expect change.lost == ["She looks", "Door slams"] and change.gained == ["Bulb bursts"]
    expect losses(session) == ["She looks", "Door slams"]
  })
}

test "losses add up over trims, and each ends when its hit comes back" {
  play(() => {
    session = scored_scene()
    trim_shot(session, "Door", head: 4)
    expect losses(session) == ["Door slams"]
    trim_shot(session, "Stairs", head: 1, tail: 60)
    expect losses(session) == ["Door slams", "Bulb bursts"]
    trim_shot(session, "Door", head: 1)
    expect losses(session) == ["Bulb bursts"]
  })
}

test "a loss is answered by moving or deleting its moment, or by retiming the music" {
  play(() => {
    session = scored_scene()
    trim_shot(session, "Hall", head: 5)
    (turns, looks) = (mark_named(session, "Key turns"), mark_named(session, "She looks"))
    renaming = Edit.of(turns.spotting, Spotting { ..turns.spotting, label: "Key" })
    renamed = session.director.send(Server.moments.change(session.at, turns.id, renaming))
    _ = session.composer.send(Server.music.set(session.at, Edit.of(Cue {}, Cue { slowest: 60 })))
    expect losses(session) == ["Key", "She looks", "Door slams"]

    moving = Edit.of(renamed, Spotting { ..renamed, frame: 23 })
    _ = session.director.send(Server.moments.change(session.at, turns.id, moving))
    session.director.send(Server.moments.delete(session.at, Seen.of(looks)))
    expect losses(session) == ["Door slams"]
    set_tempo(session, 121)
    expect losses(session).is_empty()
  })
}

test "saving a shot as it was isn't a change" {
  play(() => {
    session = scored_scene()
    trim_shot(session, "Hall")
    expect latest(session).part == :composer
  })
}

test "the second page starts where the first one ends" {
  play(() => {
    session = scored_scene()
    for tail in 1..=21 { trim_shot(session, "Stairs", tail: tail) }
    first = session.editor.send(Server.history.page(session.at, ""))
    second = session.editor.send(Server.history.page(session.at, first.older else ""))
    expect first.newest_first[19].summary == "trimmed “Stairs” from 79 to 78 frames"
    expect second.newest_first[0].summary == "trimmed “Stairs” from 80 to 79 frames"
    expect second.older is none
  })
}
