import server/scenarios
import ../share/beats { Tempo }
import ./main { play }
import ./moments { marked_scene }
import ./scenes { Session }

with scenarios

// A beat is 12 frames, so the moments are 0, -1, +1 and -6 from theirs, and the last is a miss.
pub fn scored_scene() -> Session {
  session = marked_scene()
  set_tempo(session, 120)
  session
}

pub fn set_tempo(session: Session, tempo: Tempo) {
  cue = session.plan().cue else Cue {}
  _ = session.composer.send(Server.music.set(session.at, Edit.of(cue, Cue { ..cue, tempo })))
}

test "only the composer sets the music, and not over a change from their other screen" {
  play(() => {
    session = marked_scene()
    setting = Server.music.set(session.at, Edit.of(Cue {}, Cue { tolerance: 6 }))
    for other in [copy session.editor, copy session.director] {
      expect other.send(setting) fails e and e.message == "Only the composer can change the music."
    }

    expect session.plan().cue is none
    set_tempo(session, 96.5)
    expect session.composer.send(setting) fails _
    expect session.plan().cue == Cue { tempo: 96.5 }
  })
}

test "a change that's cut short by a crash or a bad disk is saved once it's sent again" {
  play(() => {
    session = marked_scene()
    same_call = session.composer.with_header("idempotency-key", "k1")
    setting = Server.music.set(session.at, Edit.of(Cue {}, Cue { tempo: 90 }))
    _ = simulate(() => same_call.post_call(setting))
    _ = same_call.send(setting)
    expect session.plan().cue == Cue { tempo: 90 }
  })
}
