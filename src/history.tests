import calls { Seen }
import server/scenarios { kill, start }
import ../share/beats { Cue }
import ../share/plan { Spotting }
import ../share/shots { Trim }
import ./main { play }
import ./moments
import ./samples { bell_scene, scored_scene }
import ./sessions {
  add_mark, latest, losses, mark_named, move_mark, save_mark, save_trim, set_music, shot_named,
  trim_shot,
}

with scenarios

test "a trim's lost and gained hits are recorded, and last through a restart" {
  play(() => {
    session = scored_scene()
    trim_shot(session, "Hall", tail: 6)
    kill()
    start([])
    line = latest(session)
    expect "{line.writer.name} {line.summary}" == "Eve trimmed “Hall” from 100 to 94 frames"
    expect line.lost == ["She looks", "Door slams"] and line.gained == ["Bulb bursts"]
    expect losses(session) == ["She looks", "Door slams"]
  })
}

test "the director's move loses or gains its hit in the history, and flags nothing" {
  play(() => {
    session = scored_scene()
    move_mark(session, "Door slams", "Door", 26)
    expect latest(session).lost == ["Door slams"] and latest(session).gained.is_empty()
    expect losses(session).is_empty()
    move_mark(session, "Bulb bursts", "Stairs", 32)
    expect latest(session).lost.is_empty() and latest(session).gained == ["Bulb bursts"]
    move_mark(session, "Key turns", "Hall", 36)
    expect latest(session).lost.is_empty() and latest(session).gained.is_empty()
  })
}

test "a moment that's moved and renamed at once is listed by its new name" {
  play(() => {
    session = scored_scene()
    move_mark(session, "Door slams", "Door", 26, new_label: "Slam")
    expect latest(session).summary
      == "moved “Slam” to frame 26 of “Door”; renamed “Door slams” to “Slam”"
    expect latest(session).lost == ["Slam"]
    move_mark(session, "Slam", "Door", 20, new_label: "Bang")
    expect latest(session).gained == ["Bang"]
  })
}

test "marking a moment on a beat gains no hit, and deleting it loses none" {
  play(() => {
    session = scored_scene()
    add_mark(session, "Step", "Hall", 48)
    expect latest(session).summary == "marked “Step”" and latest(session).gained.is_empty()
    session.director.send(Server.moments.delete(session.at, Seen.of(mark_named(session, "Step"))))
    expect latest(session).summary == "deleted “Step”" and latest(session).lost.is_empty()
  })
}

test "saving a shot as it was isn't a change" {
  play(() => {
    session = scored_scene()
    trim_shot(session, "Hall")
    expect latest(session).part == :composer
  })
}

test "the second page starts where the first one ends" {
  play(() => {
    session = scored_scene()
    for tail in 1..=21 { trim_shot(session, "Stairs", tail: tail) }
    first = session.editor.send(Server.history.page(session.at, ""))
    second = session.editor.send(Server.history.page(session.at, first.older else ""))
    expect first.newest_first[19].summary == "trimmed “Stairs” from 79 to 78 frames"
    expect second.newest_first[0].summary == "trimmed “Stairs” from 80 to 79 frames"
    expect second.older is none
  })
}

// ## Saves that change several things

test "a shot's line has its old name, and only lengths that it had" {
  play(() => {
    session = bell_scene()
    (door, stairs) = (shot_named(session, "Door"), shot_named(session, "Stairs"))
    save_trim(session, door, Trim { ..door.trim(), name: "Gate", add_to_start: 12, tail: 12 })
    expect latest(session).summary.split_text("; ").list() == [
      "added 12 frames to the start of “Gate”",
      "trimmed “Gate” to 100 frames",
      "left 12 off the end",
      "renamed “Door” to “Gate”",
    ]

    save_trim(session, stairs, Trim { ..stairs.trim(), length: 100, add_to_start: 99_900 })
    expect latest(session).summary.split_text("; ").list() == [
      "added 99,900 frames to the start of “Stairs”",
      "trimmed “Stairs” to 100,000 frames",
      "changed the full length of “Stairs” from 200 to 100,000 frames",
    ]
  })
}

test "the music's line has both a new tempo and a new meter" {
  play(() => {
    session = bell_scene()
    set_music(session, Cue { tempo: 121, beats_per_bar: 3 })
    expect latest(session).summary
      == "set the music to 121 BPM from frame 0, within 2 frames; set the meter to 3 beats in a bar"
  })
}

test "a moment's line has its new place, its old name, and that it's a must-hit" {
  play(() => {
    session = bell_scene()
    key = mark_named(session, "Key")
    latch = Spotting { ..key.spotting, label: "Latch", original_frame: 36, is_must_hit: true }
    save_mark(session, key, latch)
    expect latest(session).summary
      == "moved “Latch” to frame 36 of “Hall”; renamed “Key” to “Latch”; made “Latch” a must-hit"
  })
}

test "no two saves of a moment get the same line, which has its old name" {
  play(() => {
    session = bell_scene()
    key = mark_named(session, "Key")
    var saves: List<Spotting> = [key.spotting]
    saves += saves.map(it => Spotting { ..it, label: "Latch" })
    saves += saves.map(it => Spotting { ..it, shot_id: shot_named(session, "Door").id })
    saves += saves.map(it => Spotting { ..it, original_frame: 36 })
    saves += saves.map(it => Spotting { ..it, is_must_hit: true })
    var lines = Set<Text>()
    for saved in saves[1..] {
      save_mark(session, key, saved)
      line = latest(session).summary
      expect not lines.has(line) and line.contains("“Key”")
      lines.add(line)
      save_mark(session, Mark { ..key, spotting: saved }, key.spotting)
    }
  })
}
