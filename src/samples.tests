// The scenes that tests begin from. All but the empty one are at 24 frames a second.
import ../share/beats { Cue, Tempo, TempoChange }
import ../share/frames { FrameRate }
import ../share/shots { Footage }
import ./invitations { team }
import ./scenes { SceneId }
import ./sessions { add_mark, add_shots, Session, set_music, set_tempo }

pub fn empty_scene(rate: FrameRate = :fps_24) -> Session {
  crew = team(rate)
  scene_id = crew.director.send(Server.scenes.add(crew.film_id, "The cellar"))
  at = SceneId { film_id: crew.film_id, scene_id }
  Session { at, editor: crew.editor, director: crew.director, composer: crew.composer }
}

fn three_shots(hall: Int, door: Int, stairs: Int) -> Session {
  session = empty_scene()
  add_shots(session, [
    Footage { name: "Hall", length: hall },
    Footage { name: "Door", length: door },
    Footage { name: "Stairs", length: stairs },
  ])
  session
}

// ## A scene of 240 frames, as each of the three leaves it

// The shots start at frames 0, 100 and 160.
pub fn cut_scene() -> Session { three_shots(100, 60, 80) }

// The moments are at frames 24, 95, 121 and 186.
pub fn marked_scene() -> Session {
  session = cut_scene()
  add_mark(session, "Key turns", "Hall", 24)
  add_mark(session, "She looks", "Hall", 95)
  add_mark(session, "Door slams", "Door", 21, is_must_hit: true)
  add_mark(session, "Bulb bursts", "Stairs", 26)
  session
}

// A beat is 12 frames, so the moments are 0, -1, +1 and -6 from theirs, and the last is a miss.
pub fn scored_scene() -> Session {
  session = marked_scene()
  set_tempo(session, 120)
  session
}

// ## Two scenes of 400 frames, which have the same shots and music

// The shots start at frames 0, 100 and 200.
fn long_cut() -> Session { three_shots(100, 100, 200) }

// The moments are at 48, 204 and 246. A beat is 12 frames, so Bell is the only miss.
pub fn bell_scene() -> Session {
  session = long_cut()
  add_mark(session, "Key", "Hall", 48)
  add_mark(session, "Bulb", "Stairs", 4)
  add_mark(session, "Bell", "Stairs", 46)
  set_music(session, Cue {})
  session
}

// The moments are at 48, 141 and 201. A beat is 12 frames, so Key is on one, and the others are 3
// frames before theirs.
pub fn stair_scene() -> Session {
  session = long_cut()
  add_mark(session, "Key", "Hall", 48)
  add_mark(session, "Slam", "Door", 41, is_must_hit: true)
  add_mark(session, "Bulb", "Stairs", 1)
  set_music(session, Cue {})
  session
}

// Slowing to 96 at bar 3, beat 1 catches all three of `stair_scene`'s moments.
pub fn slowed() -> Cue { Cue { changes: [change(8, 96)] } }

pub fn change(beat: Int, tempo: Tempo) -> TempoChange { TempoChange { beat, tempo } }
