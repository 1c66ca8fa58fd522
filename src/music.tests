import server/scenarios { kill, start }
import ../share/beats { Tempo, TempoChange }
import ./main { play }
import ./samples { change, marked_scene, slowed, stair_scene }
import ./sessions { latest, losses, set_music, set_tempo }

with scenarios

test "only the composer sets the music, and not over a change from their other screen" {
  play(() => {
    session = marked_scene()
    setting = Server.music.set(session.at, Edit.of(Cue {}, Cue { tolerance: 6 }))
    for other in [copy session.editor, copy session.director] {
      expect other.send(setting) fails e and e.message == "Only the composer can change the music."
    }

    expect session.plan().cue is none
    set_tempo(session, 96.5)
    expect session.composer.send(setting) fails _
    expect session.plan().cue == Cue { tempo: 96.5 }
  })
}

test "a change that's cut short by a crash or a bad disk is saved once it's sent again" {
  play(() => {
    session = marked_scene()
    same_call = session.composer.with_header("idempotency-key", "k1")
    setting = Server.music.set(session.at, Edit.of(Cue {}, Cue { tempo: 90 }))
    _ = simulate(() => same_call.post_call(setting))
    _ = same_call.send(setting)
    expect session.plan().cue == Cue { tempo: 90 }
  })
}

// ## Tempo changes and the end

test "a change and an end are saved with the hits that they gain and lose, through a restart" {
  play(() => {
    session = stair_scene()
    set_music(session, slowed())
    kill()
    start([])
    expect session.plan().cue == slowed() and latest(session).gained == ["Slam", "Bulb"]
    set_music(session, Cue { ..slowed(), last_beat: 11 })
    kill()
    start([])
    expect session.plan().cue?.last_beat == 11 and latest(session).lost == ["Bulb"]
    expect losses(session).is_empty()
  })
}

test "the history says which changes were added, altered and removed, and what became of the end" {
  play(() => {
    session = stair_scene()
    two = Cue { changes: [change(4, 110), change(8, 100.8)] }
    saves: List<(Cue, Str)> = [
      (slowed(), "added a change to 96 BPM at bar 3, beat 1"),
      (Cue { ..slowed(), last_beat: 11 }, "ended the music at bar 3, beat 4"),
      (Cue { ..slowed(), last_beat: 12 }, "moved the end from bar 3, beat 4 to bar 4, beat 1"),
      (slowed(), "removed the end at bar 4, beat 1"),
      (
        two,
        "added a change to 110 BPM at bar 2, beat 1; altered the change at bar 3, beat 1 from 96 to 100.8 BPM",
      ),
      (Cue { ..two, tempo: 90 }, "set the music to begin at 90 BPM from frame 0, within 2 frames"),
      (
        Cue { tempo: 90, beats_per_bar: 3, changes: [change(4, 110)] },
        "set the meter to 3 beats in a bar; removed the change to 100.8 BPM at bar 3, beat 3",
      ),
    ]

    for (cue, summary) in saves {
      set_music(session, cue)
      expect latest(session).summary == summary
    }
  })
}

test "only the composer sets a change or an end, and not over one from their other screen" {
  play(() => {
    session = stair_scene()
    for other in [copy session.editor, copy session.director] {
      for cue in [slowed(), Cue { last_beat: 11 }] {
        expect other.send(Server.music.set(session.at, Edit.of(Cue {}, cue))) fails e
          and e.message == "Only the composer can change the music."
      }
    }

    set_music(session, slowed())
    stale = Edit.of(Cue {}, Cue { changes: [change(4, 100)] })
    expect session.composer.send(Server.music.set(session.at, stale)) fails _
    expect session.plan().cue == slowed()
  })
}

// No page would send these, so each is made from the text of a save that's valid.
test "the server refuses a change on the first beat, on another's, or at or after the end" {
  play(() => {
    session = stair_scene()
    valid = Cue { changes: [change(1111, 96), change(2222, 90)], last_beat: 3333 }
    call = session.composer.new_call(Server.music.set(session.at, Edit.of(Cue {}, valid)))
    extra = List.filled_by(29, i => `{"beat":` + "{i + 1}" + `,"tempo":"96.00"},`).join("")
    faults: List<(Str, Str, Str)> = [
      ("1111", "0", "can't be on the first beat"),
      ("1111", "2222", "can't be on one beat"),
      ("1111", "2223", "out of order"),
      ("3333", "2222", "later than every tempo change"),
      ("3333", "10000001", "later than any scene can reach"),
      (`{"beat":1111`, extra + `{"beat":1111`, "at most 30 tempo changes"),
    ]

    for (right, wrong, reason) in faults {
      reply = session.composer.post(call.path, call.body.utf8_lossy().replace(right, wrong))
      expect reply.status() == 400 and reply.contains(reason)
    }

    expect session.plan().cue == Cue {}
  })
}
