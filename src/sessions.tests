// What tests do to a scene and read of it, by calling the server. Shots and moments go by their
// names, and a frame of a shot by the number that people see.
import calls { Edit }
import server/scenarios { TestClient }
import ../share/beats { Cue, Tempo }
import ../share/plan { Mark, Plan, Spotting }
import ../share/shots { Footage, Shot, Trim }
import ./cut
import ./history { Line }
import ./moments
import ./music
import ./scenes { SceneId }

// A scene, and the three people who are working on it.
pub data Session { at: SceneId, editor: TestClient, director: TestClient, composer: TestClient }

// ## What's saved

pub fn Session.plan(self) -> Plan { @director.send(Server.scenes.one(@at)).plan }

pub fn shot_named(session: Session, name: Str) -> Shot {
  session.plan().shots.first_where(shot => shot.footage.name == name) else panic("no such shot")
}

pub fn mark_named(session: Session, label: Str) -> Mark {
  session.plan().marks.first_where(mark => mark.spotting.label == label)
    else panic("no such moment")
}

// Each moment's frame in the scene, or -1 if it has been trimmed away.
pub fn frames(session: Session) -> List<Int> {
  plan = session.plan()
  plan.marks.map(mark => plan.frame_of(mark) else -1)
}

// The newest line of history.
pub fn latest(session: Session) -> Line {
  copy session.composer.send(Server.history.page(session.at, "")).newest_first[0]
}

// The moments that are flagged as lost.
pub fn losses(session: Session) -> List<Text> {
  scene = session.composer.send(Server.scenes.one(session.at))
  scene.losses.map(loss => scene.plan.mark(loss.mark_id)?.spotting.label else "?")
}

// ## The editor

pub fn add_shots(session: Session, footage: List<Footage>) {
  session.editor.send(Server.cut.add(session.at, footage))
}

pub fn trim_shot(session: Session, name: Str, head: Int = 0, tail: Int = 0) {
  shot = shot_named(session, name)
  save_trim(session, shot, Trim { ..shot.trim(), head, tail })
}

pub fn add_to_start(session: Session, name: Str, count: Int) {
  shot = shot_named(session, name)
  save_trim(session, shot, Trim { ..shot.trim(), add_to_start: count })
}

// `seen` is the shot as the editor's screen has it.
pub fn save_trim(session: Session, seen: Shot, trim: Trim) {
  change = Edit.of(seen.trim(), trim)
  _ = session.editor.send(Server.cut.trim(session.at, seen.id, change, every_moment(session)))
}

pub fn set_dropped(session: Session, name: Str, is_dropped: Bool) {
  id = shot_named(session, name).id
  session.editor.send(Server.cut.set_dropped(session.at, id, is_dropped, every_moment(session)))
}

// For an editor who has been warned of whatever their change will lose.
pub fn every_moment(session: Session) -> List<Text> { session.plan().marks.map(mark => mark.id) }

// ## The director

pub fn add_mark(session: Session, label: Str, shot: Str, frame: Int, is_must_hit: Bool = false) {
  chosen = shot_named(session, shot)
  original_frame = chosen.original_frame(frame)
  spotting = Spotting { label, shot_id: chosen.id, original_frame, is_must_hit }
  session.director.send(Server.moments.add(session.at, spotting))
}

pub fn move_mark(session: Session, label: Str, shot: Str, frame: Int, new_label: Text? = none) {
  (mark, chosen) = (mark_named(session, label), shot_named(session, shot))
  save_mark(session, mark, Spotting {
    ..mark.spotting,
    label: new_label else Text(label),
    shot_id: chosen.id,
    original_frame: chosen.original_frame(frame),
  })
}

// `seen` is the moment as the director's screen has it.
pub fn save_mark(session: Session, seen: Mark, spotting: Spotting) {
  change = Edit.of(seen.spotting, spotting)
  _ = session.director.send(Server.moments.change(session.at, seen.id, change))
}

// ## The composer

pub fn set_music(session: Session, cue: Cue) {
  saved: Cue = session.plan().cue else Cue {}
  _ = session.composer.send(Server.music.set(session.at, Edit.of(saved, cue)))
}

pub fn set_tempo(session: Session, tempo: Tempo) {
  saved: Cue = session.plan().cue else Cue {}
  set_music(session, Cue { ..saved, tempo })
}
