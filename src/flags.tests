// scene_model.tests also compares the flags with a plain model.
import calls { Seen }
import server/scenarios
import ../share/plan { Spotting }
import ./main { play }
import ./moments
import ./samples { bell_scene, change, scored_scene, slowed, stair_scene }
import ./sessions {
  add_to_start, latest, losses, mark_named, move_mark, save_mark, set_music, set_tempo, trim_shot,
}

with scenarios

test "losses add up over trims, and each ends when its hit comes back" {
  play(() => {
    session = scored_scene()
    trim_shot(session, "Door", head: 4)
    expect losses(session) == ["Door slams"]
    trim_shot(session, "Stairs", head: 1, tail: 60)
    expect losses(session) == ["Door slams", "Bulb bursts"]
    trim_shot(session, "Door", head: 1)
    expect losses(session) == ["Bulb bursts"]
  })
}

test "a loss is answered by moving or deleting its moment, or by retiming the music" {
  play(() => {
    session = scored_scene()
    trim_shot(session, "Hall", head: 5)
    (turns, looks) = (mark_named(session, "Key turns"), mark_named(session, "She looks"))
    save_mark(session, turns, Spotting { ..turns.spotting, label: "Key" })
    set_music(session, Cue { slowest: 60 })
    expect losses(session) == ["Key", "She looks", "Door slams"]

    move_mark(session, "Key", "Hall", 23)
    session.director.send(Server.moments.delete(session.at, Seen.of(looks)))
    expect losses(session) == ["Door slams"]
    set_tempo(session, 121)
    expect losses(session).is_empty()
  })
}

test "a new range to rank leaves a hit flagged, and so does making it a must-hit or undoing that" {
  play(() => {
    session = bell_scene()
    add_to_start(session, "Door", 6)
    set_music(session, Cue { slowest: 100, fastest: 130 })
    expect latest(session).summary == "set the tempos to rank from 100 to 130 BPM"
    expect losses(session) == ["Bulb"]
    saves: List<(Bool, Str)> = [
      (true, "made “Bulb” a must-hit"),
      (false, "made “Bulb” no longer a must-hit"),
    ]
    for (is_must_hit, summary) in saves {
      bulb = mark_named(session, "Bulb")
      save_mark(session, bulb, Spotting { ..bulb.spotting, is_must_hit })
      expect latest(session).summary == summary and losses(session) == ["Bulb"]
    }
  })
}

test "moving a moment to the same frame of another shot answers its loss" {
  play(() => {
    session = scored_scene()
    trim_shot(session, "Door", head: 4)
    move_mark(session, "Door slams", "Hall", 21)
    expect latest(session).summary == "moved “Door slams” to frame 21 of “Hall”"
      and losses(session).is_empty()
  })
}

test "a save that touches a change or the end clears only the flags of hits that it wins back" {
  play(() => {
    session = stair_scene()
    set_music(session, slowed())
    trim_shot(session, "Hall", tail: 5)
    expect losses(session) == ["Slam", "Bulb"] and session.plan().cue == slowed()
    set_music(session, Cue { ..slowed(), last_beat: 40, tolerance: 1 })
    expect losses(session) == ["Slam", "Bulb"]
    bent = Cue { changes: [change(8, 100.8), change(15, 96)] }
    set_music(session, bent)
    expect losses(session) == ["Slam"]

    // One that touches neither answers them all, as it does with no changes.
    set_music(session, Cue { ..bent, tolerance: 1 })
    expect losses(session).is_empty()
  })
}

test "where there's a change or an end, a new first tempo clears only the flags that it wins back" {
  play(() => {
    session = stair_scene()
    cue = each(Cue { start: -3, changes: [change(40, 96)] }, Cue { start: -3, last_beat: 40 })
    set_music(session, cue)
    trim_shot(session, "Hall", tail: 5)
    expect losses(session) == ["Slam", "Bulb"]
    set_music(session, Cue { ..cue, tempo: 120.5, tolerance: 1 })
    expect losses(session) == ["Slam", "Bulb"]

    // Bulb is at 196, and its beat is now at 196.17. Slam is at 136, and its beat at 137.59.
    set_music(session, Cue { ..cue, tempo: 122.91, tolerance: 1 })
    expect losses(session) == ["Slam"]
    set_music(session, Cue { ..cue, tempo: 122.91, tolerance: 1, start: -2 })
    expect losses(session).is_empty()
  })
}
