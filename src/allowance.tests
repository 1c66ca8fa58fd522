import server/scenarios
import ../share/plan { max_marks, Spotting }
import ../share/shots { Footage }
import ./cut { shot_named }
import ./main { play }
import ./moments
import ./music { set_tempo }
import ./scenes { empty_scene, Session }

with scenarios

// Dropping the leader, or putting it back, loses or gains every hit. Their labels come to 64 KB.
fn wordiest_scene() -> Session {
  session = empty_scene()
  session.editor.send(Server.cut.add(session.at, [
    Footage { name: "Leader", length: 6 },
    Footage { name: "Hall", length: 100 },
  ]))
  spotting = Spotting { label: "🎬".repeat(80), shot_id: shot_named(session, "Hall").id, frame: 6 }
  for _ in 0..max_marks {
    session.director.send(Server.moments.add(session.at, spotting))
  }

  set_tempo(session, 120)
  session
}

test "one account can't go on filling the server with lines of history" {
  set_time_limit(3m)
  play(() => {
    session = wordiest_scene()
    leader = shot_named(session, "Leader")
    var saved = 0
    while saved < 200 {
      dropping = Server.cut.set_dropped(session.at, leader.id, saved % 2 == 0)
      if session.editor.post_call(dropping).status() != 200 { break }
      saved += 1
    }

    // That's 10 MB, less what each line takes besides its labels.
    expect 120 <= saved <= 156
  })
}
